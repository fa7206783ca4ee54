// Chooses which indexes to read for a filter.
//
// A plan only offers candidates, and each is then tested against the whole filter. So the one
// thing that a plan mustn't do is leave out a file that matches.
import ../files/index { Index }
import ../files/ranges { Ranges }
import ../files/record { AttributeId, Record }
import ../files/schema { Schema }
import ../storage/disk { Disk, Reader }
import ./filter { Filter, Need }

// It offers at most `files` candidates.
pub type Plan { internal readonly source: Source, pub readonly files: Int }

// An intersection's parts are in order, most selective first. Ids that are `listed` were gathered
// earlier in the same search.
internal type Source =
  | lookup(AttributeId, Index, Ranges)
  | listed(List<Int>)
  | union(List<Plan>)
  | intersection(List<Plan>)

// Whether the file has to be among its candidates, whichever parts are worth reading.
pub spec fn Plan.offers(self, store: Disk, id: Int, file: Record) -> Bool {
  match @source {
    :lookup(attribute, found, allowed) => file.value(attribute) is some(value)
      and allowed.holds(value)
      and found.lists(store, value, id)
    :listed(ids) => ids.has(id)
    :union(parts) => parts.any(part => part.offers(store, id, file))
    :intersection(parts) => parts.all(part => part.offers(store, id, file))
  }
}

// Whether it offers every match that's in the indexes.
pub spec fn Plan.covers(self, wanted: Filter, attributes: Schema, store: Disk) -> Bool {
  every id: Size {
    every file: Record {
      if wanted.accepts(file) and attributes.indexes(store, id, file) { @offers(store, id, file) }
    }
  }
}

// Whether the ids have every file that it offers.
pub spec fn Plan.is_among(self, ids: [Int], store: Disk) -> Bool {
  every id: Size {
    every file: Record {
      if @offers(store, id, file) { ids.has(id) }
    }
  }
}

// How many files a condition on one attribute has in that attribute's index.
spec fn indexed_files(condition: Filter, attributes: Schema, store: Disk) -> Int? {
  :within(attribute, allowed) = condition else return none
  if attribute >= attributes.size() { return none }
  (try attributes.at(attribute).index).files_with(store, allowed)
}

// The attribute of the index that it starts from.
internal spec fn Plan.first_index(self) -> AttributeId? {
  match @source {
    :lookup(attribute, _, _) => attribute
    :listed(_) | :union(_) => none
    :intersection(parts) => if parts.size > 0 { parts[0].first_index() } else { none }
  }
}

// Returns none if the indexes can't find every match. If there's a `rival`, which is how many files
// another plan has, it may also give up on a plan that has more.
pub fn choose(
  wanted: Filter,
  attributes: Schema,
  edit reader: Reader,
  rival: Int? = none,
) -> Plan? {
  spec store = old reader.disk
  claim if result is some(chosen) { chosen.covers(wanted, attributes, store) }

  // A condition is counted rightly, and is only given up if it has more files than its rival.
  claim if indexed_files(wanted, attributes, store) is some(files) {
    if result is some(chosen) {
      chosen.files == files
    } else {
      rival is some(fewer) and fewer < files
    }
  }

  // No indexed condition of an `and` has fewer files than the part that comes first.
  claim if wanted is :all_of(parts) {
    every part in parts {
      if indexed_files(part, attributes, store) is some(files) {
        result is some(chosen) and chosen.source is :intersection(_) and chosen.files <= files
      }
    }
  }

  claim if result is some(chosen) and chosen.source is :intersection(parts) {
    parts.size > 0
      and chosen.files == parts[0].files
      and parts.all(part => chosen.files <= part.files)
  }

  claim terminates

  match wanted {
    :all_of(parts) => {
      var plans = List<Plan>(), fewest: Int? = none
      for done, part in parts {
        // A match meets every part, so any one part's plan offers it.
        invariant every plan in plans { plan.covers(wanted, attributes, store) }
        invariant if fewest is some(files) {
          any plan in plans { plan.files == files }
        }

        invariant every earlier in parts[..done] {
          if indexed_files(earlier, attributes, store) is some(files) {
            fewest is some(best) and best <= files
          }
        }

        chosen = choose(part, attributes, edit reader, fewest) else continue
        fewest = min(fewest else chosen.files, chosen.files)
        plans.push(chosen)
      }

      plans.sort_by(plan => plan.files)
      files = (try plans.first()).files
      Plan { source: :intersection(plans), files }
    }
    :any_of(parts) => {
      var plans = List<Plan>()
      for done, part in parts {
        invariant plans.size == done
        invariant every at in 0..done { plans[at].covers(parts[at], attributes, store) }

        plans.push(try choose(part, attributes, edit reader))
      }

      files = plans.sum(plan => plan.files)
      Plan { source: :union(plans), files }
    }
    :within(_, _) | :not_within(_, _) | :contains(_, _) | :not_contains(_, _) =>
      look_up(try wanted.need(), attributes, edit reader, rival)
  }
}

fn look_up(take need: Need, attributes: Schema, edit reader: Reader, rival: Int?) -> Plan? {
  Need { attribute, allowed } = take need
  found = try attributes.at(attribute).index

  // Each range may cost a block to count, so with this many it's cheaper to test the rival's files.
  limit = if rival is some(most) and allowed.parts.size > most { rival } else { none }
  files = try found.count(edit reader, allowed, limit)
  Plan { source: :lookup(attribute, found, allowed), files }
}

// If an earlier plan's candidates have been listed, they take the place of every index but the one
// that a search has narrowed since.
pub fn narrow(take planned: Plan?, listed: [Int]?, kept: AttributeId) -> Plan? {
  claim every store: Disk {
    every id: Size {
      every file: Record {
        if result is some(narrowed)
            and not (old planned is some(chosen) and not chosen.offers(store, id, file))
            and not (listed is some(ids) and not ids.has(id)) {
          narrowed.offers(store, id, file)
        }
      }
    }
  }

  ids = listed else return planned
  var parts: List<Plan> = [Plan { source: :listed(ids), files: ids.size }]
  if planned is some(chosen) {
    parts.append(
      chosen.parts().filter(part => part.source is :lookup(attribute, _, _) and attribute == kept)
    )
  }

  parts.sort_by(part => part.files)
  files = parts[0].files
  Plan { source: :intersection(parts), files }
}

// The parts that every candidate meets.
internal fn Plan.parts(self) -> List<Plan> {
  if @source is :intersection(parts) { parts } else { [self] }
}

internal fn Plan.is_one_value(self) -> Bool {
  @source is :lookup(_, _, allowed) and allowed.is_single()
}

// Whether it only asks for exact values, so that its runs offer just its candidates.
pub fn Plan.is_all_runs(self) -> Bool { @parts().all(part => part.is_one_value()) }
