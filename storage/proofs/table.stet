// How a row is put together from its pieces, as the claims see it.
part of table

// Joins pieces up to the first that isn't full.
spec fn joined(pieces: [Cell], full: Int) -> [u8] {
  first = pieces.first() else return []
  if first.value.size < full { first.value } else { first.value + joined(pieces[1..], full) }
}

spec fn Table.rest_of_row(self, store: Disk, id: Int) -> [u8] {
  start = Key { label: (u64.of(id) else 0).be_bytes(), number: 1 }
  joined(tree.from_key(@tails.entries(store), start), piece_size(store.block_size))
}

spec fn Table.whole_row(self, store: Disk, id: Int, head: [u8]) -> [u8] {
  if head.size < piece_size(store.block_size) { head } else { head + @rest_of_row(store, id) }
}

proof fn Table.row_starts_with(self, store: Disk, head: Cell) {
  require @is_sound(store), @heads.entries(store).has(head)

  claim @ids(store).has(head.key.number)
  claim @row(store, head.key.number) == @whole_row(store, head.key.number, head.value)

  @heads.is_in_order(store)
}

pub proof fn Table.ids_rise(self, store: Disk) {
  require @is_sound(store)

  spec ids = @ids(store)
  claim every later in 0..ids.size {
    Size.of(ids[later]) is not none and every earlier in 0..later { ids[earlier] < ids[later] }
  }

  @heads.is_in_order(store)
}
