// Chooses which indexes to read for a filter.
//
// A plan only gathers candidates, and each is then tested against the whole filter. So the one
// thing that a plan mustn't do is leave out a file that matches.
import sorted/numbers
import ../files/index { Index }
import ../files/range { Range }
import ../files/record { AttributeId }
import ../files/schema { Schema }
import ../storage/disk { Reader }
import ./filter { Filter }

// It offers at most `files` candidates.
pub type Plan { source: Source, pub readonly files: Int }

// An intersection's parts are in order, most selective first.
type Source = lookup(AttributeId, Index, Range) | union(List<Plan>) | intersection(List<Plan>)

// Returns none if the indexes can't find every match.
pub fn choose(wanted: Filter, attributes: Schema, edit reader: Reader) -> Plan? {
  claim terminates

  match wanted {
    :within(attribute, allowed) => look_up(attribute, allowed, attributes, edit reader)
    :contains(attribute, _) => look_up(attribute, Range {}, attributes, edit reader)
    :all_of(parts) => {
      plans = parts
        .filter_map(part => choose(part, attributes, edit reader))
        .sorted_by(plan => plan.files)
      files = (try plans.first()).files
      Plan { source: :intersection(plans), files }
    }
    :any_of(parts) => {
      var plans = List<Plan>()
      for part in parts { plans.push(try choose(part, attributes, edit reader)) }
      files = plans.sum(plan => plan.files)
      Plan { source: :union(plans), files }
    }
    // A file with no attributes at all may match, and no index has it.
    :none_of(_) => none
  }
}

fn look_up(
  attribute: AttributeId,
  allowed: Range,
  attributes: Schema,
  edit reader: Reader,
) -> Plan? {
  found = try attributes.at(attribute).index
  Plan { source: :lookup(attribute, found, allowed), files: found.count(edit reader, allowed) }
}

// Returns the candidates' ids, in order and with no repeats. Each index that's read is added to
// `used`.
pub fn Plan.candidates(self, edit reader: Reader, edit used: List<AttributeId>) -> List<Int> {
  claim terminates

  var ids = List<Int>()
  match @source {
    :lookup(attribute, found, allowed) => {
      used.push_unique(attribute)
      found.add_ids(edit reader, allowed, edit ids)
    }
    :union(parts) => for part in parts { ids.append(part.candidates(edit reader, edit used)) }
    :intersection(parts) => return parts[0].candidates(edit reader, edit used)
  }

  if not ids.is_sorted() { numbers.sort_ints(edit ids) }
  ids.dedup()
  ids
}
