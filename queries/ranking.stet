// A whole query that's been checked against a volume's attributes: its condition, order and limit.
// Like a filter, an order compares stored records without decoding them.
import ../files/problem { Problem }
import ../files/record { AttributeId, Record, Stored }
import ../files/schema { Schema }
import ./filter { Filter }
import ./query { Direction, Query }

pub data SortKey { attribute: AttributeId, direction: Direction }

pub type Limit = Int where it >= 1

pub data Selection { wanted: Filter, order: List<SortKey> = [], limit: Limit? = none }

pub fn Selection.new(question: Query, attributes: Schema) -> Selection fails Problem {
  :ranked(condition, named, most) = question
    else return Selection { wanted: Filter(question, attributes) }
  wanted = Filter(condition, attributes)
  var order = List<SortKey>()
  for (name, direction) in named {
    attribute = attributes.id_of(name)
    if order.any(key => key.attribute == attribute) { fail Problem.ordered_twice(name) }
    order.push(SortKey { attribute, direction })
  }

  limit = most.map(given => Limit.of(given) else fail Problem.bad_limit(given))
  Selection { wanted, order, limit }
}

// Whether it asks for every match, oldest first.
pub fn Selection.is_plain(self) -> Bool { @order.is_empty() and @limit is none }

// Whether the first value comes before the second. A missing one is last in either direction.
fn SortKey.is_ahead(self, value: [u8]?, other: [u8]?) -> Bool {
  first = value else return false
  second = other else return true
  if @direction == :ascending { first.less(second) } else { second.less(first) }
}

// Ties go to the next key, and in the end to the older file.
pub fn is_before(order: [SortKey], file: Stored, other: Stored) -> Bool {
  for key in order {
    (value, rival) = (file.record().get(key.attribute), other.record().get(key.attribute))
    if value != rival { return key.is_ahead(value, rival) }
  }

  file.id < other.id
}

// Puts the files in order, and cuts them off at the limit.
pub fn first_of(take files: List<Stored>, order: [SortKey], limit: Limit?) -> List<Stored> {
  files.sort_with((file, other) => is_before(order, file, other))
  if limit is some(most) { files.truncate(most) }
  files
}
