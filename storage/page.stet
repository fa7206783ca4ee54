// The layout of one node of a B+ tree, which fills one block.
//
//   level, count | offset 0, offset 1, … | zeros | …, cell 1, cell 0
//
// Cells are packed in key order from the end of the block, so each ends where the one before it
// starts, and adding one after the last moves nothing. A block of zeros is an empty leaf.
//
// A cell is a 16-bit tag, its key's label, its key's number and then its value. The number takes
// only the bytes that it needs, and the tag has the sizes of both.

const count_at = 2
const header_size = 4
const offset_size = 2
const tag_size = 2

// A tag's low bits are the number's size less one, and the rest are the label's size.
const width_bits = 3

// Keys are ordered by label, and then by number. An index uses a value and a file's id.
pub data Key { label: [u8], number: Int }

pub data Cell { key: Key, value: [u8] }

pub fn Key.is_before(self, other: Key) -> Bool {
  if @label == other.label { @number < other.number } else { @label.less(other.label) }
}

fn number_size(number: Int) -> Int { (Int((u64.wrap(number) | 1).bit_width()) + 7) / 8 }

pub fn Key.size(self) -> Int { @label.size + number_size(@number) }

// The bytes that a cell takes from its page, with its offset.
pub fn Cell.size(self) -> Int { offset_size + tag_size + @key.size() + @value.size }

// A block that's being read as a page.
pub data Page { bytes: [u8] }

// A leaf has level 0, and a branch is one level above its children.
pub fn Page.level(self) -> u16 { @bytes.load_le16(0) }

pub fn Page.is_leaf(self) -> Bool { @level() == 0 }

pub fn Page.count(self) -> Int { @bytes.load_le16(count_at) }

pub fn Page.room(self) -> Int { @end(@count()) - offset_at(@count()) }

pub fn Page.used(self) -> Int { @bytes.size - header_size - @room() }

fn offset_at(slot: Int) -> Int { header_size + offset_size * slot }

fn Page.start(self, slot: Int) -> Int { @bytes.load_le16(offset_at(slot)) }

fn Page.end(self, slot: Int) -> Int {
  if slot == 0 { @bytes.size } else { @start(slot - 1) }
}

// Returns where a cell's label, its number and its value start.
inline fn Page.layout(self, slot: Int) -> (Int, Int, Int) {
  at = @start(slot)
  tag = Int(@bytes.load_le16(at))
  number_at = at + tag_size + (tag >> width_bits)
  (at + tag_size, number_at, number_at + (tag & ((1 << width_bits) - 1)) + 1)
}

fn Page.value_start(self, slot: Int) -> Int { @layout(slot).2 }

pub inline fn Page.key(self, slot: Int) -> Key {
  (label_at, number_at, value_at) = @layout(slot)

  // The header, an offset and the tag come before any number, so there are always 8 bytes to load.
  number = @bytes.load_le64(value_at - 8) >> (64 - 8 * (value_at - number_at))
  Key { label: @bytes[label_at..number_at], number: Int.wrap(number) }
}

pub fn Page.value(self, slot: Int) -> [u8] { @bytes[@value_start(slot)..@end(slot)] }

pub inline fn Page.cell(self, slot: Int) -> Cell { Cell { key: @key(slot), value: @value(slot) } }

// Returns the first slot whose key isn't before `wanted`, or the count if there's none.
pub fn Page.find(self, wanted: Key) -> Int { @first_slot(0, key => not key.is_before(wanted)) }

// Returns the last slot whose key isn't after `wanted`. Slot 0 counts as before every key.
pub fn Page.find_child(self, wanted: Key) -> Int {
  @first_slot(1, key => wanted.is_before(key)) - 1
}

inline fn Page.first_slot(self, lowest: Int, is_reached: fn(Key) -> Bool) -> Int {
  var low = lowest, high = @count()
  while low < high {
    middle = (low + high) >> 1
    if is_reached(@key(middle)) { high = middle } else { low = middle + 1 }
  }

  low
}

// Whether every cell is whole and in its place, so that the methods above can't go out of range.
pub fn Page.is_well_formed(self) -> Bool {
  offsets_end = offset_at(@count())
  if offsets_end > @bytes.size { return false }
  for slot in 0..@count() {
    if not offsets_end <= @start(slot) <= @end(slot) - tag_size { return false }
    if @value_start(slot) > @end(slot) { return false }
  }

  true
}

// The functions below change a page, so they take its block.

pub fn clear(edit bytes: [u8], level: u16) {
  bytes.fill(0)
  bytes.store_le16(0, level)
}

pub fn insert(edit bytes: [u8], slot: Int, added: Cell) {
  require 0 <= slot <= Page { bytes }.count(), added.size() <= Page { bytes }.room()

  page = Page { bytes }
  count = page.count()
  size = added.size() - offset_size
  bottom = page.end(count)
  at = page.end(slot) - size
  bytes.copy_items(bottom, bottom - size, at + size - bottom)
  bytes.copy_items(offset_at(slot), offset_at(slot + 1), offset_size * (count - slot))
  shift_offsets(edit bytes[offset_at(slot + 1)..offset_at(count + 1)], -size)
  bytes.store_le16(offset_at(slot), u16(at))
  bytes.store_le16(count_at, u16(count + 1))

  Key { label, number } = added.key
  width = number_size(number)
  number_at = at + tag_size + label.size
  bytes.store_le16(at, u16((label.size << width_bits) | (width - 1)))
  bytes[at + tag_size..number_at].copy_from(label)
  bytes[number_at..number_at + width].copy_from(u64.wrap(number).le_bytes()[..width])
  bytes[number_at + width..at + size].copy_from(added.value)
}

pub fn push(edit bytes: [u8], added: Cell) {
  count = Page { bytes }.count()
  insert(edit bytes, count, added)
}

// Replaces a value with another of the same size.
pub fn overwrite(edit bytes: [u8], slot: Int, value: [u8]) {
  page = Page { bytes }
  (start, end) = (page.value_start(slot), page.end(slot))
  bytes[start..end].copy_from(value)
}

pub fn remove(edit bytes: [u8], slot: Int) {
  require 0 <= slot < Page { bytes }.count()

  page = Page { bytes }
  count = page.count()
  at = page.start(slot)
  size = page.end(slot) - at
  bottom = page.end(count)
  bytes.copy_items(bottom, bottom + size, at - bottom)
  bytes[bottom..bottom + size].fill(0)
  bytes.copy_items(offset_at(slot + 1), offset_at(slot), offset_size * (count - slot - 1))
  shift_offsets(edit bytes[offset_at(slot)..offset_at(count - 1)], size)
  bytes.store_le16(offset_at(count - 1), 0)
  bytes.store_le16(count_at, u16(count - 1))
}

// A negative distance is added in two's complement.
fn shift_offsets(edit offsets: [u8], distance: Int) {
  step = u16.wrap(distance)
  for slot in 0..offsets.size / offset_size {
    at = slot * offset_size
    offsets.store_le16(at, offsets.load_le16(at) +% step)
  }
}
