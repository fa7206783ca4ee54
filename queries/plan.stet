// Chooses which indexes to read for a filter.
//
// A plan only gathers candidates, and each is then tested against the whole filter. So the one
// thing that a plan mustn't do is leave out a file that matches.
import sorted/numbers
import ../files/index { Index, Run }
import ../files/range { Range }
import ../files/ranges { Ranges }
import ../files/record { AttributeId, Record }
import ../files/schema { Schema }
import ../storage/disk { Disk, Reader }
import ../storage/table { Table }
import ./costs
import ./filter { Filter }

// It offers at most `files` candidates.
pub type Plan { internal readonly source: Source, pub readonly files: Int }

// An intersection's parts are in order, most selective first.
internal type Source =
  | lookup(AttributeId, Index, Ranges)
  | known(List<Int>)
  | union(List<Plan>)
  | intersection(List<Plan>)

// Whether the file has to be among its candidates, whichever parts are worth reading.
pub spec fn Plan.offers(self, store: Disk, id: Int, file: Record) -> Bool {
  match @source {
    :lookup(attribute, found, allowed) => file.value(attribute) is some(value)
      and allowed.holds(value)
      and found.lists(store, value, id)
    :known(ids) => ids.has(id)
    :union(parts) => parts.any(part => part.offers(store, id, file))
    :intersection(parts) => parts.all(part => part.offers(store, id, file))
  }
}

// Whether it offers every match that's in the indexes.
pub spec fn Plan.covers(self, wanted: Filter, attributes: Schema, store: Disk) -> Bool {
  every id: Size {
    every file: Record {
      if wanted.accepts(file) and attributes.indexes(store, id, file) { @offers(store, id, file) }
    }
  }
}

// Whether the ids have every file that it offers.
pub spec fn Plan.is_among(self, ids: [Int], store: Disk) -> Bool {
  every id: Size {
    every file: Record {
      if @offers(store, id, file) { ids.has(id) }
    }
  }
}

// How many files a condition on one attribute has in that attribute's index.
spec fn indexed_files(condition: Filter, attributes: Schema, store: Disk) -> Int? {
  :within(attribute, allowed) = condition else return none
  if attribute >= attributes.size() { return none }
  (try attributes.at(attribute).index).files_with(store, allowed)
}

// The attribute of the index that it starts from.
spec fn Plan.first_index(self) -> AttributeId? {
  match @source {
    :lookup(attribute, _, _) => attribute
    :known(_) | :union(_) => none
    :intersection(parts) => if parts.size > 0 { parts[0].first_index() } else { none }
  }
}

// Returns none if the indexes can't find every match. If there's a `rival`, which is how many files
// another plan has, it may also give up on a plan that has more.
pub fn choose(
  wanted: Filter,
  attributes: Schema,
  edit reader: Reader,
  rival: Int? = none,
) -> Plan? {
  spec store = old reader.disk
  claim if result is some(chosen) { chosen.covers(wanted, attributes, store) }

  // A condition is counted rightly, and is only given up if it has more files than its rival.
  claim if indexed_files(wanted, attributes, store) is some(files) {
    if result is some(chosen) {
      chosen.files == files
    } else {
      rival is some(fewer) and fewer < files
    }
  }

  // No indexed condition of an `and` has fewer files than the part that comes first.
  claim if wanted is :all_of(parts) {
    every part in parts {
      if indexed_files(part, attributes, store) is some(files) {
        result is some(chosen) and chosen.source is :intersection(_) and chosen.files <= files
      }
    }
  }

  claim if result is some(chosen) and chosen.source is :intersection(parts) {
    parts.size > 0
      and chosen.files == parts[0].files
      and parts.all(part => chosen.files <= part.files)
  }

  claim terminates

  match wanted {
    :within(attribute, allowed) => look_up(attribute, allowed, attributes, edit reader, rival)
    :contains(attribute, _) =>
      look_up(attribute, Ranges([Range {}]), attributes, edit reader, rival)
    :all_of(parts) => {
      var plans = List<Plan>(), fewest: Int? = none
      for done, part in parts {
        // A match meets every part, so any one part's plan offers it.
        invariant every plan in plans { plan.covers(wanted, attributes, store) }
        invariant if fewest is some(files) {
          any plan in plans { plan.files == files }
        }

        invariant every earlier in parts[..done] {
          if indexed_files(earlier, attributes, store) is some(files) {
            fewest is some(best) and best <= files
          }
        }

        chosen = choose(part, attributes, edit reader, fewest) else continue
        fewest = min(fewest else chosen.files, chosen.files)
        plans.push(chosen)
      }

      plans.sort_by(plan => plan.files)
      files = (try plans.first()).files
      Plan { source: :intersection(plans), files }
    }
    :any_of(parts) => {
      var plans = List<Plan>()
      for done, part in parts {
        invariant plans.size == done
        invariant every at in 0..done { plans[at].covers(parts[at], attributes, store) }

        plans.push(try choose(part, attributes, edit reader))
      }

      files = plans.sum(plan => plan.files)
      Plan { source: :union(plans), files }
    }
    // A file that lacks the attribute matches, and isn't in its index.
    :not_within(_, _) | :not_contains(_, _) => none
  }
}

fn look_up(
  attribute: AttributeId,
  allowed: Ranges,
  attributes: Schema,
  edit reader: Reader,
  rival: Int?,
) -> Plan? {
  found = try attributes.at(attribute).index

  // Each range may cost a block to count, so with this many it's cheaper to test the rival's files.
  limit = if rival is some(files) and allowed.parts.size > files { rival } else { none }
  Plan {
    source: :lookup(attribute, found, allowed),
    files: try found.count(edit reader, allowed, limit),
  }
}

// If an earlier plan's candidates are known, they take the place of every index but the one that a
// search has narrowed since.
pub fn narrow(take planned: Plan?, known: [Int]?, kept: AttributeId) -> Plan? {
  claim every store: Disk {
    every id: Size {
      every file: Record {
        if result is some(narrowed)
            and not (old planned is some(chosen) and not chosen.offers(store, id, file))
            and not (known is some(ids) and not ids.has(id)) {
          narrowed.offers(store, id, file)
        }
      }
    }
  }

  ids = known else return planned
  var parts: List<Plan> = [Plan { source: :known(ids), files: ids.size }]
  if planned is some(chosen) {
    parts.append(
      chosen.parts().filter(part => part.source is :lookup(attribute, _, _) and attribute == kept)
    )
  }

  parts.sort_by(part => part.files)
  files = parts[0].files
  Plan { source: :intersection(parts), files }
}

// Returns the ids of the candidates among the records, in order and with no repeats. Each index
// that's read is added to `used`. In an `or`, `others` is how many files the other sides offer.
pub fn Plan.candidates(
  self,
  records: Table,
  edit reader: Reader,
  edit used: List<AttributeId>,
  others: Int = 0,
) -> List<Int> {
  spec store = old reader.disk
  claim @is_among(result, store)
  claim are_rising(result)
  claim (old used).is_prefix_of(used)
  claim if (old used).is_empty() and @first_index() is some(attribute) { used.first() == attribute }
  claim terminates

  var ids = List<Int>()
  match @source {
    :lookup(attribute, found, allowed) => {
      used.push_unique(attribute)
      found.add_ids(edit reader, allowed, edit ids)
    }
    :known(listed) => ids = listed
    :union(parts) => for done, part in parts {
      invariant every earlier in parts[..done] { earlier.is_among(ids, store) }

      ids.append(part.candidates(records, edit reader, edit used, others + @files - part.files))
    }
    :intersection(parts) => {
      ids = parts[0].candidates(records, edit reader, edit used, others)
      for part in parts[1..] {
        invariant @is_among(ids, store) and are_rising(ids)

        weight = F64(@files) / F64(@files + others)
        if not costs.is_worth_reading(part, ids.size, weight, records, edit reader) { continue }
        keep_shared(edit ids, part.candidates(records, edit reader, edit used))
      }
    }
  }

  prove @is_among(ids, store)
  if not ids.is_sorted() { numbers.sort_ints(edit ids) }
  ids.dedup()
  ids
}

// The parts that every candidate meets.
internal fn Plan.parts(self) -> List<Plan> {
  if @source is :intersection(parts) { parts } else { [self] }
}

internal fn Plan.is_one_value(self) -> Bool {
  @source is :lookup(_, _, allowed) and allowed.is_single()
}

// Whether it only asks for exact values, so that its runs offer just its candidates.
pub fn Plan.is_all_runs(self) -> Bool { @parts().all(part => part.is_one_value()) }

// Returns a run for each exact value that it asks for. Every candidate is in all of them.
pub fn Plan.runs(self, edit reader: Reader, edit used: List<AttributeId>) -> List<Run> {
  from reader

  spec store = old reader.disk
  claim every id: Size {
    every file: Record {
      if @offers(store, id, file) { result.all(run => run.has(store, id)) }
    }
  }

  var runs = List<Run>()
  for part in @parts() {
    if part.source is :lookup(attribute, found, allowed) and allowed.is_single() {
      used.push_unique(attribute)
      runs.push(found.run(edit reader, allowed.parts[0].low))
    }
  }

  runs
}

// Keeps the ids that are also among the others. Both are in order.
fn keep_shared(edit ids: List<Int>, others: [Int]) {
  proved require are_rising(ids), are_rising(others)

  claim ids == (old ids).filter(id => others.has(id))

  var at = 0, kept = 0
  for next in 0..ids.size {
    invariant ids.size == old ids.size and 0 <= kept <= next and ids[next..] == (old ids)[next..]
    invariant ids[..kept] == (old ids)[..next].filter(id => others.has(id))
    invariant every other in others[..at] {
      every id in (old ids)[next..] { other < id }
    }

    id = ids[next]
    while at < others.size and others[at] < id { at += 1 }
    if at < others.size and others[at] == id {
      ids[kept] = id
      kept += 1
    }
  }

  ids.truncate(kept)
}

pub spec fn are_rising(ids: [Int]) -> Bool {
  every later in 0..ids.size {
    every earlier in 0..later { ids[earlier] < ids[later] }
  }
}
