// Reads a plan's indexes, for the ids of its candidates.
import sorted/numbers
import ../files/index { Run }
import ../files/record { AttributeId, Record }
import ../storage/disk { Reader }
import ../storage/table { Table }
import ./costs
import ./plan { Plan }

pub spec fn are_rising(ids: [Int]) -> Bool {
  every later in 0..ids.size {
    every earlier in 0..later { ids[earlier] < ids[later] }
  }
}

// Returns the ids of a plan's candidates, in order and with no repeats. Each index that's read is
// added to `used`. In an `or`, `others` is how many files the other sides offer.
pub fn candidates(
  planned: Plan,
  records: Table,
  edit reader: Reader,
  edit used: List<AttributeId>,
  others: Int = 0,
) -> List<Int> {
  spec store = old reader.disk
  claim planned.is_among(result, store)
  claim are_rising(result)
  claim (old used).is_prefix_of(used)
  claim if (old used).is_empty() and planned.first_index() is some(attribute) {
    used.first() == attribute
  }

  claim terminates

  var ids = List<Int>()
  match planned.source {
    :lookup(attribute, found, allowed) => {
      used.push_unique(attribute)
      found.add_ids(edit reader, allowed, edit ids)
    }
    :listed(listed) => ids = listed
    :union(parts) => for done, part in parts {
      invariant every earlier in parts[..done] { earlier.is_among(ids, store) }

      ids.append(
        candidates(part, records, edit reader, edit used, others + planned.files - part.files)
      )
    }
    :intersection(parts) => {
      ids = candidates(parts[0], records, edit reader, edit used, others)
      for part in parts[1..] {
        invariant planned.is_among(ids, store) and are_rising(ids)

        weight = F64(planned.files) / F64(planned.files + others)
        if not costs.is_worth_reading(part, ids.size, weight, records, edit reader) { continue }
        keep_shared(edit ids, candidates(part, records, edit reader, edit used))
      }
    }
  }

  prove planned.is_among(ids, store)
  if not ids.is_sorted() { numbers.sort_ints(edit ids) }
  ids.dedup()
  ids
}

// Keeps the ids that are also among the others. Both are in order.
fn keep_shared(edit ids: List<Int>, others: [Int]) {
  proved require are_rising(ids), are_rising(others)

  claim ids == (old ids).filter(id => others.has(id))

  var at = 0, kept = 0
  for next in 0..ids.size {
    invariant ids.size == old ids.size and 0 <= kept <= next and ids[next..] == (old ids)[next..]
    invariant ids[..kept] == (old ids)[..next].filter(id => others.has(id))
    invariant every other in others[..at] {
      every id in (old ids)[next..] { other < id }
    }

    id = ids[next]
    while at < others.size and others[at] < id { at += 1 }
    if at < others.size and others[at] == id {
      ids[kept] = id
      kept += 1
    }
  }

  ids.truncate(kept)
}

// Returns a run for each exact value that a plan asks for. Every candidate is in all of them.
pub fn runs(planned: Plan, edit reader: Reader, edit used: List<AttributeId>) -> List<Run> {
  from reader

  spec store = old reader.disk
  claim every id: Size {
    every file: Record {
      if planned.offers(store, id, file) { result.all(run => run.has(store, id)) }
    }
  }

  var found_runs = List<Run>()
  for part in planned.parts() {
    if part.source is :lookup(attribute, found, allowed) and allowed.is_single() {
      used.push_unique(attribute)
      found_runs.push(found.run(edit reader, allowed.parts[0].low))
    }
  }

  found_runs
}
