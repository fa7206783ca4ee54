// Why an order is a total one, and how to tell a list's first files without sorting it.
part of ranking

spec fn means_order(order: [SortKey], named: [(Text, Direction)], attributes: Schema) -> Bool {
  every file: Stored {
    every other: Stored {
      every mine: Map<Text, Value> {
        every theirs: Map<Text, Value> {
          if attributes.stores(file.record(), mine) and attributes.stores(other.record(), theirs) {
            precedes(order, file, other)
              == query.puts_first(named, mine, theirs, file.id < other.id)
          }
        }
      }
    }
  }
}

spec fn are_keys_of(order: [SortKey], named: [(Text, Direction)], attributes: Schema) -> Bool {
  order.size == named.size and every at in 0..order.size {
    order[at].direction == named[at].1 and is_id_of(order[at].attribute, named[at].0, attributes)
  }
}

spec fn is_id_of(attribute: AttributeId, name: Text, attributes: Schema) -> Bool {
  every file: Record {
    every values: Map<Text, Value> {
      if attributes.stores(file, values) {
        attributes.stores_one(file, attribute, values.get(name))
      }
    }
  }
}

proof fn keys_mean_their_order(order: [SortKey], named: [(Text, Direction)], attributes: Schema) {
  require are_keys_of(order, named, attributes)

  claim means_order(order, named, attributes)

  prove every file: Stored {
    every other: Stored {
      every mine: Map<Text, Value> {
        every theirs: Map<Text, Value> {
          if attributes.stores(file.record(), mine) and attributes.stores(other.record(), theirs) {
            precedes(order, file, other)
              == query.puts_first(named, mine, theirs, file.id < other.id)
          }
        }
      }
    }
  } by {
    keys_order_a_pair(order, named, attributes, file, other, mine, theirs)
  }
}

proof fn keys_order_a_pair(
  order: [SortKey],
  named: [(Text, Direction)],
  attributes: Schema,
  file: Stored,
  other: Stored,
  mine: Map<Text, Value>,
  theirs: Map<Text, Value>,
) {
  require are_keys_of(order, named, attributes)
  require attributes.stores(file.record(), mine), attributes.stores(other.record(), theirs)

  claim precedes(order, file, other) == query.puts_first(named, mine, theirs, file.id < other.id)

  if order.size > 0 {
    keys_order_a_pair(order[1..], named[1..], attributes, file, other, mine, theirs)
    prove attributes.stores_one(file.record(), order[0].attribute, mine.get(named[0].0))
    if mine.get(named[0].0) is some(a) and theirs.get(named[0].0) is some(b) {
      values.stored_order(a, b, a.kind())
    }
  }
}

proof fn orders_three(order: [SortKey], a: Stored, b: Stored, c: Stored) {
  claim not (precedes(order, a, b) and precedes(order, b, a))
  claim a.id == b.id or precedes(order, a, b) or precedes(order, b, a)
  claim if precedes(order, a, c) { precedes(order, a, b) or precedes(order, b, c) }

  if order.size > 0 { orders_three(order[1..], a, b, c) }
}

pub proof fn is_total_order(order: [SortKey]) {
  claim every a: Stored {
    every b: Stored {
      not (precedes(order, a, b) and precedes(order, b, a))
        and (a.id == b.id or precedes(order, a, b) or precedes(order, b, a))
    }
  } by {
    orders_three(order, a, b, b)
  }

  claim every a: Stored {
    every b: Stored {
      every c: Stored {
        if precedes(order, a, c) { precedes(order, a, b) or precedes(order, b, c) }
      }
    }
  } by {
    orders_three(order, a, b, c)
  }
}

pub spec fn have_own_ids(files: [Stored]) -> Bool { files.all_distinct(file => file.id) }

pub spec fn are_in_order(files: [Stored], order: [SortKey]) -> Bool {
  every later in 0..files.size {
    every earlier in 0..later { precedes(order, files[earlier], files[later]) }
  }
}

// Whether they're some of all the files, in order, and ahead of each one that's left out.
pub spec fn are_first(files: [Stored], all: [Stored], order: [SortKey]) -> Bool {
  are_in_order(files, order) and (every file in files { all.has(file) }) and every other in all {
    files.has(other) or every file in files { precedes(order, file, other) }
  }
}

// Whether they're the first, and are as many as the limit unless they're all that there are.
pub spec fn is_top(files: [Stored], all: [Stored], order: [SortKey], limit: Limit?) -> Bool {
  are_first(files, all, order)
    and not (limit is some(most) and files.size > most)
    and ((limit is some(most) and files.size == most) or every file in all { files.has(file) })
}

proof fn sorted_has_all(all: [Stored], order: [SortKey]) {
  require have_own_ids(all)

  claim are_in_order(sorted(all, order), order)
  claim every file in sorted(all, order) { all.has(file) }
  claim every file in all { sorted(all, order).has(file) }

  if all.size > 0 {
    sorted_has_all(all[..all.size - 1], order)
    is_total_order(order)
  }
}

pub proof fn top_is_top(all: [Stored], order: [SortKey], limit: Limit?) {
  require have_own_ids(all)

  claim is_top(top(all, order, limit), all, order, limit)

  sorted_has_all(all, order)
}

proof fn firsts_agree(a: [Stored], b: [Stored], all: [Stored], order: [SortKey], count: Int) {
  require are_first(a, all, order), are_first(b, all, order), 0 <= count <= min(a.size, b.size)
  decreases count

  claim a[..count] == b[..count]

  if count > 0 {
    firsts_agree(a, b, all, order, count - 1)
    is_total_order(order)
  }
}

// Only one list is the top, however it was found.
pub proof fn only_top(files: [Stored], all: [Stored], order: [SortKey], limit: Limit?) {
  require have_own_ids(all), is_top(files, all, order, limit)

  claim files == top(all, order, limit)

  other = top(all, order, limit)
  top_is_top(all, order, limit)
  shared = min(files.size, other.size)
  firsts_agree(files, other, all, order, shared)
  is_total_order(order)
}

pub spec fn are_all_before(files: [Stored], others: [Stored], order: [SortKey]) -> Bool {
  every file in files {
    every other in others { precedes(order, file, other) }
  }
}

// Whether they're the top of all the files, for however much room there is.
pub spec fn fills(files: [Stored], all: [Stored], order: [SortKey], room: Int) -> Bool {
  if Limit.of(room) is some(limit) { is_top(files, all, order, limit) } else { files.is_empty() }
}

// The top of some files goes on with the top of those that come after them, if it has room.
pub proof fn tops_join(
  found: [Stored],
  more: [Stored],
  done: [Stored],
  next: [Stored],
  order: [SortKey],
  limit: Limit,
) {
  require is_top(found, done, order, limit), are_all_before(done, next, order)
  require fills(more, next, order, limit - found.size)

  claim is_top(found + more, done + next, order, limit)
}

// The first of some files go on with the top of those that are behind the last of them.
pub proof fn first_go_on(
  known: [Stored],
  more: [Stored],
  all: [Stored],
  rest: [Stored],
  order: [SortKey],
  room: Limit,
) {
  require have_own_ids(all), are_first(known, all, order), is_top(more, rest, order, room)
  require known.last() is some(last) and rest == all.filter(file => precedes(order, last, file))

  claim are_first(known + more, all, order)
  claim more.size == room or every file in all { (known + more).has(file) }

  is_total_order(order)
}
