// Chooses which indexes to read for a filter.
//
// A plan only gathers candidates, and each is then tested against the whole filter. So the one
// thing that a plan mustn't do is leave out a file that matches.
import sorted/numbers
import ../files/index { Index }
import ../files/range { Range }
import ../files/record { AttributeId }
import ../files/schema { Schema }
import ../storage/disk { Reader }
import ../storage/table { Table }
import ./filter { Filter }

// It offers at most `files` candidates.
pub type Plan { source: Source, pub readonly files: Int }

// An intersection's parts are in order, most selective first.
type Source = lookup(AttributeId, Index, Range) | union(List<Plan>) | intersection(List<Plan>)

// Returns none if the indexes can't find every match.
pub fn choose(wanted: Filter, attributes: Schema, edit reader: Reader) -> Plan? {
  match wanted {
    :within(attribute, allowed) => look_up(attribute, allowed, attributes, edit reader)
    :contains(attribute, _) => look_up(attribute, Range {}, attributes, edit reader)
    :all_of(parts) => {
      plans = parts
        .filter_map(part => choose(part, attributes, edit reader))
        .sorted_by(plan => plan.files)
      files = (try plans.first()).files
      Plan { source: :intersection(plans), files }
    }
    :any_of(parts) => {
      var plans = List<Plan>()
      for part in parts { plans.push(try choose(part, attributes, edit reader)) }
      files = plans.sum(plan => plan.files)
      Plan { source: :union(plans), files }
    }
    // A file with no attributes at all may match, and no index has it.
    :none_of(_) => none
  }
}

fn look_up(
  attribute: AttributeId,
  allowed: Range,
  attributes: Schema,
  edit reader: Reader,
) -> Plan? {
  found = try attributes.at(attribute).index
  Plan { source: :lookup(attribute, found, allowed), files: found.count(edit reader, allowed) }
}

// Returns the ids of the candidates among the records, in order and with no repeats. Each index
// that's read is added to `used`.
pub fn Plan.candidates(
  self,
  records: Table,
  edit reader: Reader,
  edit used: List<AttributeId>,
) -> List<Int> {
  var ids = List<Int>()
  match @source {
    :lookup(attribute, found, allowed) => {
      used.push_unique(attribute)
      found.add_ids(edit reader, allowed, edit ids)
    }
    :union(parts) => for part in parts {
      ids.append(part.candidates(records, edit reader, edit used))
    }
    :intersection(parts) => {
      ids = parts[0].candidates(records, edit reader, edit used)
      for part in parts[1..] {
        if not part.is_worth_reading(ids.size, records, edit reader) { continue }
        keep_shared(edit ids, part.candidates(records, edit reader, edit used))
      }
    }
  }

  if not ids.is_sorted() { numbers.sort_ints(edit ids) }
  ids.dedup()
  ids
}

// With no more candidates than this, weighing another index takes about as many reads as they do.
const few_candidates = 8

// A block of an index covers hundreds of files, and each candidate may cost a block of its own. So
// reading a second index often saves more than it costs. This guesses whether it will, supposing
// that the attributes are unrelated.
fn Plan.is_worth_reading(self, candidates: Int, records: Table, edit reader: Reader) -> Bool {
  if candidates <= few_candidates { return false }
  all_files = F64(records.size(edit reader))
  record_blocks = all_files / F64(records.rows_per_block(edit reader))
  remaining = F64(candidates) * F64(@files) / all_files
  saved = blocks_hit(F64(candidates), record_blocks) - blocks_hit(remaining, record_blocks)
  @blocks(edit reader) < saved
}

// How many of the blocks some files that are chosen at random are likely to be in.
fn blocks_hit(files: F64, blocks: F64) -> F64 { blocks * (1.0 - (-files / blocks).exp()) }

// Guesses how many blocks of indexes it reads.
fn Plan.blocks(self, edit reader: Reader) -> F64 {
  match @source {
    :lookup(_, found, allowed) =>
      1.0 + F64(@files) / F64(found.files_per_block(edit reader, allowed))
    :union(parts) => parts.sum(part => part.blocks(edit reader))
    :intersection(parts) => parts[0].blocks(edit reader)
  }
}

// Keeps the ids that are also among the others. Both are in order.
fn keep_shared(edit ids: List<Int>, others: [Int]) {
  var at = 0
  ids.retain(id => {
    while at < others.size and others[at] < id { at += 1 }
    at < others.size and others[at] == id
  })
}
