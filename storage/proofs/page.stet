// The layout of a page, as the claims see it. Unlike the code, it has an answer for any bytes.
part of page

spec fn word_at(bytes: [u8], at: Int) -> Int {
  claim 0 <= result < 65_536

  if 0 <= at <= bytes.size - 2 { bytes[at] + 256 * bytes[at + 1] } else { 0 }
}

spec fn part_of(bytes: [u8], start: Int, end: Int) -> [u8] {
  if 0 <= start <= end <= bytes.size { bytes[start..end] } else { [] }
}

spec fn count_of(bytes: [u8]) -> Int { word_at(bytes, count_at) }

// Slot -1 starts at the block's end, so that each cell ends where the slot before it starts.
spec fn start_of(bytes: [u8], slot: Int) -> Int {
  if slot == -1 { bytes.size } else { word_at(bytes, header_size + offset_size * slot) }
}

// These three take where a cell starts.
spec fn number_start(bytes: [u8], at: Int) -> Int { at + tag_size + word_at(bytes, at) / 8 }

spec fn value_start(bytes: [u8], at: Int) -> Int {
  number_start(bytes, at) + word_at(bytes, at) % 8 + 1
}

spec fn key_at(bytes: [u8], at: Int) -> Key {
  Key {
    label: part_of(bytes, at + tag_size, number_start(bytes, at)),
    number: Int.wrap(number_in(part_of(bytes, number_start(bytes, at), value_start(bytes, at)))),
  }
}

spec fn number_in(bytes: [u8]) -> u64 {
  opaque
  number = little_endian(bytes)
  if number < 1 << 64 { u64(number) } else { 0 }
}

spec fn cell_of(bytes: [u8], slot: Int) -> Cell {
  at = start_of(bytes, slot)
  Cell {
    key: key_at(bytes, at),
    value: part_of(bytes, value_start(bytes, at), start_of(bytes, slot - 1)),
  }
}

spec fn is_whole_at(bytes: [u8], slot: Int) -> Bool {
  header_size + offset_size * count_of(bytes) <= start_of(bytes, slot)
    and value_start(bytes, start_of(bytes, slot)) <= start_of(bytes, slot - 1)
}

// The top bytes of a load are the number that ends there.
proof fn number_is_loaded(bytes: [u8], start: Int, end: Int) {
  require 8 <= end <= bytes.size, 1 <= end - start <= 8

  claim bytes.load_le64(end - 8) >> (64 - 8 * (end - start)) == number_in(bytes[start..end])
}

proof fn number_is_stored(number: u64, width: Int) {
  require width == (Int((number | 1).bit_width()) + 7) / 8

  claim 1 <= width <= 8 and number_in(number.le_bytes()[..width]) == number
}

// In a whole page, a later cell is lower down than an earlier one.
proof fn starts_fall(bytes: [u8]) {
  require Page { bytes }.is_whole()

  claim every later in -1..count_of(bytes) {
    every earlier in -1..=later { start_of(bytes, later) <= start_of(bytes, earlier) }
  }
}

// A cell is the same wherever its bytes are moved to.
proof fn moved_cell(before: [u8], slot: Int, after: [u8], new_slot: Int) {
  spec (start, end) = (start_of(before, slot), start_of(before, slot - 1))
  spec (new_start, new_end) = (start_of(after, new_slot), start_of(after, new_slot - 1))

  require 0 <= start, value_start(before, start) <= end <= before.size
  require 0 <= new_start <= new_end <= after.size, before[start..end] == after[new_start..new_end]

  claim value_start(after, new_start) <= new_end
  claim cell_of(after, new_slot) == cell_of(before, slot)
}

spec fn fits_gap(bytes: [u8], slot: Int, size: Int) -> Bool {
  count = count_of(bytes)
  Page { bytes }.is_whole()
    and 0 <= slot <= count
    and 0 < size <= start_of(bytes, count - 1) - header_size - offset_size * (count + 1)
}

// Whether `wide` is `narrow` with one more slot, whose cell has `size` bytes.
spec fn has_gap(wide: [u8], narrow: [u8], slot: Int, size: Int) -> Bool {
  count = count_of(narrow)
  (bottom, top) = (start_of(narrow, count - 1), start_of(narrow, slot - 1))
  wide.size == narrow.size
    and word_at(wide, 0) == word_at(narrow, 0)
    and count_of(wide) == count + 1
    and 0 <= slot <= count
    and 0 < size <= bottom <= top <= narrow.size
    and wide[top..] == narrow[top..]
    and wide[bottom - size..top - size] == narrow[bottom..top]
    and (every each in -1..slot { start_of(wide, each) == start_of(narrow, each) })
    and (every each in slot..=count { start_of(wide, each) == start_of(narrow, each - 1) - size })
}

proof fn cell_is_inserted(wide: [u8], narrow: [u8], slot: Int, size: Int, added: Cell) {
  spec written = part_of(wide, start_of(wide, slot), start_of(wide, slot - 1))

  require fits_gap(narrow, slot, size), has_gap(wide, narrow, slot, size)
  require value_start(written, 0) <= written.size
  require key_at(written, 0) == added.key and written[value_start(written, 0)..] == added.value

  spec cells = Page { bytes: narrow }.cells()
  claim Page { bytes: wide }.has_become(
    Page { bytes: narrow },
    cells[..slot] + [added] + cells[slot..],
  )

  starts_fall(narrow)
  prove every each in 0..slot {
    is_whole_at(wide, each) and cell_of(wide, each) == cell_of(narrow, each)
  } by {
    moved_cell(narrow, each, wide, each)
  }

  prove every each in slot + 1..=cells.size {
    is_whole_at(wide, each) and cell_of(wide, each) == cell_of(narrow, each - 1)
  } by {
    moved_cell(narrow, each - 1, wide, each)
  }

  prove word_at(written, 0) == word_at(wide, start_of(wide, slot))
  prove is_whole_at(wide, slot) and cell_of(wide, slot) == added
}

proof fn cell_is_removed(wide: [u8], narrow: [u8], slot: Int, size: Int) {
  require Page { bytes: wide }.is_whole(), has_gap(wide, narrow, slot, size)

  spec before = Page { bytes: wide }
  claim Page { bytes: narrow }.has_become(before, before.cells().without(slot))

  starts_fall(wide)
  prove every each in 0..slot {
    is_whole_at(narrow, each) and cell_of(narrow, each) == cell_of(wide, each)
  }

  prove every each in slot..count_of(narrow) {
    is_whole_at(narrow, each) and cell_of(narrow, each) == cell_of(wide, each + 1)
  } by {
    moved_cell(wide, each + 1, narrow, each)
  }
}

proof fn value_is_replaced(after: [u8], before: [u8], slot: Int, value: [u8]) {
  spec (start, end) = (value_start(before, start_of(before, slot)), start_of(before, slot - 1))

  require Page { bytes: before }.is_whole(), 0 <= slot < count_of(before)
  require 0 <= start <= end <= before.size,
    value.size == end - start,
    after == before[..start] + value + before[end..]

  spec cells = Page { bytes: before }.cells()
  claim Page { bytes: after }.has_become(Page { bytes: before }, cells.with_item_at(slot, Cell {
    key: cells[slot].key,
    value,
  }))

  starts_fall(before)
  prove count_of(after) == count_of(before)
  prove every each in -1..cells.size { start_of(after, each) == start_of(before, each) }
  prove every each in 0..cells.size {
    each == slot or (is_whole_at(after, each) and cell_of(after, each) == cell_of(before, each))
  } by {
    moved_cell(before, each, after, each)
  }

  prove word_at(after, start_of(before, slot)) == word_at(before, start_of(before, slot))
  prove is_whole_at(after, slot) and cell_of(after, slot) == Cell { key: cells[slot].key, value }
}
