// A query's order, once it's been checked against a volume's attributes. Like a filter, it compares
// stored records without decoding them.
import ../files/problem { Problem }
import ../files/record { AttributeId, Record, Stored }
import ../files/schema { Schema }
import ./query { Direction, Query }

pub data SortKey { attribute: AttributeId, direction: Direction }

pub data Ranking { order: List<SortKey> = [] }

pub fn Ranking.new(question: Query, attributes: Schema) -> Ranking fails Problem {
  :ranked(_, named) = question else return Ranking {}
  var order = List<SortKey>()
  for (name, direction) in named {
    attribute = attributes.id_of(name)
    if order.any(key => key.attribute == attribute) { fail Problem.ordered_twice(name) }
    order.push(SortKey { attribute, direction })
  }

  Ranking { order }
}

// Whether it asks for every match, oldest first.
pub fn Ranking.is_plain(self) -> Bool { @order.is_empty() }

// Whether the first value comes before the second. A missing one is last in either direction.
fn SortKey.is_ahead(self, value: [u8]?, other: [u8]?) -> Bool {
  first = value else return false
  second = other else return true
  if @direction == :ascending { first.less(second) } else { second.less(first) }
}

// Ties go to the next key, and in the end to the older file.
pub fn is_before(order: [SortKey], file: Stored, other: Stored) -> Bool {
  for key in order {
    (value, rival) = (file.record().get(key.attribute), other.record().get(key.attribute))
    if value != rival { return key.is_ahead(value, rival) }
  }

  file.id < other.id
}

pub fn sorted(take files: List<Stored>, order: [SortKey]) -> List<Stored> {
  files.sort_with((file, other) => is_before(order, file, other))
  files
}
