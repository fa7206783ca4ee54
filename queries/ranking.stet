// A whole query that's been checked against a volume's attributes: its condition, order and limit.
// Like a filter, an order compares stored records without decoding them.

part proofs/ranking

import ../files/problem { Problem }
import ../files/record { AttributeId, Record, Stored }
import ../files/schema { Schema }
import ../files/values { Value }
import ./filter { Filter }
import ./query { Direction, Query }

pub data SortKey { attribute: AttributeId, direction: Direction }

pub type Limit = Int where it >= 1

pub data Selection { wanted: Filter, order: List<SortKey> = [], limit: Limit? = none }

// Whether the first value comes before the second. A missing one is last in either direction.
pub spec fn SortKey.puts_first(self, value: [u8]?, other: [u8]?) -> Bool {
  match (value, other) {
    (some(a), some(b)) => if @direction == :ascending { a.less(b) } else { b.less(a) }
    (some(_), none) => true
    (none, _) => false
  }
}

pub spec fn SortKey.of(self, file: Stored) -> [u8]? { file.record().value(@attribute) }

pub spec fn precedes(order: [SortKey], file: Stored, other: Stored) -> Bool {
  key = order.first() else return file.id < other.id
  if key.of(file) == key.of(other) { return precedes(order[1..], file, other) }
  key.puts_first(key.of(file), key.of(other))
}

pub spec fn sorted(files: [Stored], order: [SortKey]) -> [Stored] {
  last = files.last() else return []
  rest = sorted(files[..files.size - 1], order)
  rest.filter(file => precedes(order, file, last))
    + [last]
    + rest.filter(file => precedes(order, last, file))
}

// The files, put in order and cut off at the limit.
pub spec fn top(files: [Stored], order: [SortKey], limit: Limit?) -> [Stored] {
  opaque
  if limit is some(most) { sorted(files, order).first_items(most) } else { sorted(files, order) }
}

// Whether it has the query's condition and limit, and orders stored files as the query does.
pub spec fn Selection.means(self, question: Query, attributes: Schema) -> Bool {
  @wanted.means(question, attributes) and match question {
    :ranked(_, named, most) => @limit == most and means_order(@order, named, attributes)
    else => @is_plain()
  }
}

pub fn Selection.new(question: Query, attributes: Schema) -> Selection fails Problem {
  claim if succeeds { result.means(question, attributes) }

  :ranked(condition, named, most) = question
    else return Selection { wanted: Filter(question, attributes) }
  wanted = Filter(condition, attributes)
  var order = List<SortKey>()
  for (name, direction) in named {
    attribute = attributes.id_of(name)
    if order.any(key => key.attribute == attribute) { fail Problem.ordered_twice(name) }
    order.push(SortKey { attribute, direction })
  }

  limit = most.map(given => Limit.of(given) else fail Problem.bad_limit(given))
  proof keys_mean_their_order(order, named, attributes)
  Selection { wanted, order, limit }
}

// Whether it asks for every match, oldest first.
pub fn Selection.is_plain(self) -> Bool { @order.is_empty() and @limit is none }

fn SortKey.is_ahead(self, value: [u8]?, other: [u8]?) -> Bool {
  first = value else return false
  second = other else return true
  if @direction == :ascending { first.less(second) } else { second.less(first) }
}

// Ties go to the next key, and in the end to the older file.
pub fn is_before(order: [SortKey], file: Stored, other: Stored) -> Bool {
  claim result == precedes(order, file, other)

  for key in order {
    (value, rival) = (file.record().get(key.attribute), other.record().get(key.attribute))
    if value != rival { return key.is_ahead(value, rival) }
  }

  file.id < other.id
}

// Puts the files in order, and cuts them off at the limit.
pub fn first_of(take files: List<Stored>, order: [SortKey], limit: Limit?) -> List<Stored> {
  claim if have_own_ids(old files) { is_top(result, old files, order, limit) }

  proof is_total_order(order)
  files.sort_with((file, other) => is_before(order, file, other))
  if limit is some(most) {
    files.truncate(most)
    files.shrink_to_fit()  // A folder keeps this list, which had room for every match.
  }

  files
}
