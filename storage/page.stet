// The layout of one node of a B+ tree, which fills one block.
//
//   level, count | offset 0, offset 1, … | zeros | …, cell 1, cell 0
//
// Cells are packed in key order from the end of the block, so each ends where the one before it
// starts, and adding one after the last moves nothing. A block of zeros is an empty leaf.
//
// A cell is a 16-bit tag, its key's label, its key's number and then its value. The number takes
// only the bytes that it needs, and the tag has the sizes of both.

part proofs/page

const count_at = 2
const header_size = 4
const offset_size = 2
const tag_size = 2

// A tag's low bits are the number's size less one, and the rest are the label's size.
const width_bits = 3

// Keys are ordered by label, and then by number. An index uses a value and a file's id.
pub data Key { label: [u8], number: Int }

pub data Cell { key: Key, value: [u8] }

pub fn Key.is_before(self, other: Key) -> Bool {
  if @label == other.label { @number < other.number } else { @label.less(other.label) }
}

fn number_size(number: Int) -> Int { (Int((u64.wrap(number) | 1).bit_width()) + 7) / 8 }

pub fn Key.size(self) -> Int { @label.size + number_size(@number) }

// The bytes that a cell takes from its page, with its offset.
pub fn Cell.size(self) -> Int { offset_size + tag_size + @key.size() + @value.size }

// A block that's being read as a page.
pub data Page { bytes: [u8] }

// What the page holds. The claims below say how each call reads or changes this list.
pub spec fn Page.cells(self) -> [Cell] {
  opaque

  claim result.size == count_of(@bytes)
  claim every slot in 0..result.size { result[slot] == cell_of(@bytes, slot) }

  range_list(0, count_of(@bytes)).map(slot => cell_of(@bytes, slot))
}

pub spec fn Page.height(self) -> Int { word_at(@bytes, 0) }

// Whether every cell is whole and in its place.
pub spec fn Page.is_whole(self) -> Bool {
  header_size <= @bytes.size <= 32_768
    and every slot in 0..count_of(@bytes) { is_whole_at(@bytes, slot) }
}

// A leaf has level 0, and a branch is one level above its children.
pub fn Page.level(self) -> u16 {
  claim result == @height()

  @bytes.load_le16(0)
}

pub fn Page.is_leaf(self) -> Bool { @level() == 0 }

pub fn Page.count(self) -> Int {
  claim result == @cells().size

  @bytes.load_le16(count_at)
}

pub fn Page.room(self) -> Int { @end(@count()) - offset_at(@count()) }

pub fn Page.used(self) -> Int { @bytes.size - header_size - @room() }

fn offset_at(slot: Int) -> Int { header_size + offset_size * slot }

fn Page.start(self, slot: Int) -> Int { @bytes.load_le16(offset_at(slot)) }

fn Page.end(self, slot: Int) -> Int {
  if slot == 0 { @bytes.size } else { @start(slot - 1) }
}

// Returns where a cell's label, its number and its value start.
inline fn Page.layout(self, slot: Int) -> (Int, Int, Int) {
  at = @start(slot)
  tag = Int(@bytes.load_le16(at))
  number_at = at + tag_size + (tag >> width_bits)
  (at + tag_size, number_at, number_at + (tag & ((1 << width_bits) - 1)) + 1)
}

fn Page.value_start(self, slot: Int) -> Int { @layout(slot).2 }

pub inline fn Page.key(self, slot: Int) -> Key {
  claim if 0 <= slot < @cells().size { result == @cells()[slot].key }

  (label_at, number_at, value_at) = @layout(slot)

  // The header, an offset and the tag come before any number, so there are always 8 bytes to load.
  number = @bytes.load_le64(value_at - 8) >> (64 - 8 * (value_at - number_at))
  proof number_is_loaded(@bytes, number_at, value_at)
  Key { label: @bytes[label_at..number_at], number: Int.wrap(number) }
}

pub fn Page.value(self, slot: Int) -> [u8] {
  claim if 0 <= slot < @cells().size { result == @cells()[slot].value }

  @bytes[@value_start(slot)..@end(slot)]
}

pub inline fn Page.cell(self, slot: Int) -> Cell { Cell { key: @key(slot), value: @value(slot) } }

// Returns the first slot whose key isn't before `wanted`, or the count if there's none.
pub fn Page.find(self, wanted: Key) -> Int {
  claim 0 <= result <= @cells().size
  claim result == 0 or @cells()[result - 1].key.is_before(wanted)
  claim result == @cells().size or not @cells()[result].key.is_before(wanted)

  @first_slot(0, key => not key.is_before(wanted))
}

// Returns the last slot whose key isn't after `wanted`. Slot 0 counts as before every key.
pub fn Page.find_child(self, wanted: Key) -> Int {
  claim result == 0 or (0 < result < @cells().size and not wanted.is_before(@cells()[result].key))
  claim result + 1 >= @cells().size or wanted.is_before(@cells()[result + 1].key)

  @first_slot(1, key => wanted.is_before(key)) - 1
}

inline fn Page.first_slot(self, lowest: Int, is_reached: fn(Key) -> Bool) -> Int {
  proved require lowest >= 0

  var low = lowest, high = @count()
  while low < high {
    invariant lowest <= low and high <= @cells().size and (low <= high or low == lowest)
    invariant low == lowest or not is_reached(@cells()[low - 1].key)
    invariant high == @cells().size or (high >= 0 and is_reached(@cells()[high].key))

    middle = (low + high) >> 1
    if is_reached(@key(middle)) { high = middle } else { low = middle + 1 }
  }

  low
}

// Whether every cell is whole and in its place, so that the methods above can't go out of range.
pub fn Page.is_well_formed(self) -> Bool {
  claim if @bytes.size <= 32_768 { result == @is_whole() }

  offsets_end = offset_at(@count())
  if offsets_end > @bytes.size { return false }
  for slot in 0..@count() {
    if not offsets_end <= @start(slot) <= @end(slot) - tag_size { return false }
    if @value_start(slot) > @end(slot) { return false }
  }

  true
}

// The functions below change a page, so they take its block.

// Whether the page is still whole and on its level, and now has just these cells.
pub spec fn Page.has_become(self, before: Page, cells: [Cell]) -> Bool {
  @is_whole() and @height() == before.height() and @cells() == cells
}

pub fn clear(edit bytes: [u8], level: u16) {
  claim Page { bytes }.cells().is_empty() or bytes.size < header_size
  claim Page { bytes }.height() == level
  claim if header_size <= bytes.size <= 32_768 { Page { bytes }.is_whole() }

  bytes.fill(0)
  bytes.store_le16(0, level)
}

pub fn insert(edit bytes: [u8], slot: Int, added: Cell) {
  require 0 <= slot <= Page { bytes }.count(), added.size() <= Page { bytes }.room()

  spec before = Page { bytes: old bytes }
  claim if before.is_whole() {
    Page { bytes }.has_become(before, before.cells()[..slot] + [added] + before.cells()[slot..])
  }

  size = added.size() - offset_size
  at = Page { bytes }.end(slot) - size
  open_gap(edit bytes, slot, size)
  write_cell(edit bytes[at..at + size], added)
  proof if before.is_whole() {
    prove has_gap(bytes, old bytes, slot, size)
    cell_is_inserted(bytes, old bytes, slot, size, added)
  }
}

// Adds a slot for a cell of `size` bytes, and moves the cells from there on out of its way.
inline fn open_gap(edit bytes: [u8], slot: Int, size: Int) {
  claim if fits_gap(old bytes, slot, size) { has_gap(bytes, old bytes, slot, size) }

  page = Page { bytes }
  count = page.count()
  bottom = page.end(count)
  at = page.end(slot) - size
  proof if fits_gap(bytes, slot, size) { starts_fall(bytes) }
  bytes.copy_items(bottom, bottom - size, at + size - bottom)
  bytes.copy_items(offset_at(slot), offset_at(slot + 1), offset_size * (count - slot))
  shift_offsets(edit bytes[offset_at(slot + 1)..offset_at(count + 1)], -size)
  spec shifted = bytes
  bytes.store_le16(offset_at(slot), u16(at))
  bytes.store_le16(count_at, u16(count + 1))
  proof if fits_gap(old bytes, slot, size) {
    prove every each in slot..count {
      start_of(bytes, each + 1) == start_of(old bytes, each) - size
    } by {
      prove word_at(shifted[offset_at(slot + 1)..offset_at(count + 1)], 2 * (each - slot))
        == start_of(old bytes, each) - size
    }
  }
}

inline fn write_cell(edit bytes: [u8], added: Cell) {
  claim value_start(bytes, 0) <= bytes.size
  claim key_at(bytes, 0) == added.key and bytes[value_start(bytes, 0)..] == added.value

  Key { label, number } = added.key
  width = number_size(number)
  number_at = tag_size + label.size
  proof number_is_stored(u64.wrap(number), width)
  bytes.store_le16(0, u16((label.size << width_bits) | (width - 1)))
  bytes[tag_size..number_at].copy_from(label)
  bytes[number_at..number_at + width].copy_from(u64.wrap(number).le_bytes()[..width])
  bytes[number_at + width..].copy_from(added.value)
  prove word_at(bytes, 0) == 8 * label.size + width - 1
}

pub fn push(edit bytes: [u8], added: Cell) {
  spec before = Page { bytes: old bytes }
  claim if before.is_whole() { Page { bytes }.has_become(before, before.cells() + [added]) }

  count = Page { bytes }.count()
  insert(edit bytes, count, added)
}

// Replaces a value with another of the same size.
pub fn overwrite(edit bytes: [u8], slot: Int, value: [u8]) {
  spec before = Page { bytes: old bytes }
  claim if before.is_whole() and 0 <= slot < before.cells().size {
    Page { bytes }.has_become(before, before.cells()
      .with_item_at(slot, Cell { key: before.cells()[slot].key, value }))
  }

  page = Page { bytes }
  (start, end) = (page.value_start(slot), page.end(slot))
  bytes[start..end].copy_from(value)
  proof if before.is_whole() and 0 <= slot < before.cells().size {
    value_is_replaced(bytes, old bytes, slot, value)
  }
}

pub fn remove(edit bytes: [u8], slot: Int) {
  require 0 <= slot < Page { bytes }.count()

  spec before = Page { bytes: old bytes }
  claim if before.is_whole() {
    Page { bytes }.has_become(before, before.cells().without(slot))
  }

  page = Page { bytes }
  count = page.count()
  at = page.start(slot)
  size = page.end(slot) - at
  bottom = page.end(count)
  proof if before.is_whole() { starts_fall(bytes) }
  bytes.copy_items(bottom, bottom + size, at - bottom)
  bytes[bottom..bottom + size].fill(0)
  bytes.copy_items(offset_at(slot + 1), offset_at(slot), offset_size * (count - slot - 1))
  shift_offsets(edit bytes[offset_at(slot)..offset_at(count - 1)], size)
  spec shifted = bytes
  bytes.store_le16(offset_at(count - 1), 0)
  bytes.store_le16(count_at, u16(count - 1))
  proof if before.is_whole() {
    prove every each in slot..count - 1 {
      start_of(bytes, each) == start_of(old bytes, each + 1) + size
    } by {
      prove word_at(shifted[offset_at(slot)..offset_at(count - 1)], 2 * (each - slot))
        == start_of(old bytes, each + 1) + size
    }

    prove every each in 0..slot { start_of(bytes, each) == start_of(old bytes, each) }
    prove has_gap(old bytes, bytes, slot, size)
    cell_is_removed(old bytes, bytes, slot, size)
  }
}

// A negative distance is added in two's complement.
fn shift_offsets(edit offsets: [u8], distance: Int) {
  claim every slot in 0..offsets.size / 2 {
    word_at(offsets, 2 * slot) == (word_at(old offsets, 2 * slot) + distance).floor_mod(65_536)
  }

  step = u16.wrap(distance)
  for slot in 0..offsets.size / offset_size {
    at = slot * offset_size
    offsets.store_le16(at, offsets.load_le16(at) +% step)
  }
}
