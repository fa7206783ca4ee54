// The layout of one node of a B+ tree, which fills one block.
//
//   level, count | offset 0, offset 1, … | zeros | …, cell 1, cell 0
//
// Cells are packed in key order from the end of the block, so each ends where the one before it
// starts, and adding one after the last moves nothing. A cell is the size of its key's label, the
// label, the key's number and then the value. A block of zeros is an empty leaf.

const count_at = 2
const header_size = 4
const offset_size = 2
const label_at = 2
const number_size = 8

// Keys are ordered by label, and then by number. An index uses a value and a file's id.
pub data Key { label: [u8], number: Int }

pub data Cell { key: Key, value: [u8] }

pub fn Key.is_before(self, other: Key) -> Bool {
  if @label == other.label { @number < other.number } else { @label.less(other.label) }
}

// The bytes that a cell takes from its page, with its offset.
pub fn Cell.size(self) -> Int {
  offset_size + label_at + @key.label.size + number_size + @value.size
}

// The bytes that an empty page has for cells.
pub fn capacity(block_size: Size) -> Int { block_size - header_size }

// A leaf has level 0, and a branch is one level above its children.
pub fn level(page: [u8]) -> u16 { page.load_le16(0) }

pub fn count(page: [u8]) -> Int { page.load_le16(count_at) }

pub fn room(page: [u8]) -> Int { end(page, count(page)) - offset_at(count(page)) }

pub fn used(page: [u8]) -> Int { capacity(page.size) - room(page) }

fn offset_at(slot: Int) -> Int { header_size + offset_size * slot }

fn start(page: [u8], slot: Int) -> Int { page.load_le16(offset_at(slot)) }

fn end(page: [u8], slot: Int) -> Int {
  if slot == 0 { page.size } else { start(page, slot - 1) }
}

fn value_start(page: [u8], slot: Int) -> Int {
  at = start(page, slot)
  at + label_at + page.load_le16(at) + number_size
}

pub inline fn key(page: [u8], slot: Int) -> Key {
  at = start(page, slot)
  number_at = at + label_at + page.load_le16(at)
  Key { label: page[at + label_at..number_at], number: Int.wrap(page.load_le64(number_at)) }
}

pub fn value(page: [u8], slot: Int) -> edit [u8] { page[value_start(page, slot)..end(page, slot)] }

pub inline fn cell(page: [u8], slot: Int) -> Cell {
  Cell { key: key(page, slot), value: value(page, slot) }
}

// Returns the first slot whose key isn't before `wanted`, or the count if there's none.
pub fn find(page: [u8], wanted: Key) -> Int {
  first_slot(page, 0, found => not found.is_before(wanted))
}

// Returns the last slot whose key isn't after `wanted`. Slot 0 counts as before every key.
pub fn find_child(page: [u8], wanted: Key) -> Int {
  first_slot(page, 1, found => wanted.is_before(found)) - 1
}

inline fn first_slot(page: [u8], lowest: Int, is_reached: fn(Key) -> Bool) -> Int {
  var low = lowest, high = count(page)
  while low < high {
    middle = (low + high) >> 1
    if is_reached(key(page, middle)) { high = middle } else { low = middle + 1 }
  }

  low
}

pub fn clear(edit page: [u8], new_level: u16) {
  page.fill(0)
  page.store_le16(0, new_level)
}

pub fn insert(edit page: [u8], slot: Int, added: Cell) {
  require 0 <= slot <= count(page), added.size() <= room(page)

  cells = count(page)
  size = added.size() - offset_size
  bottom = end(page, cells)
  at = end(page, slot) - size
  page.copy_items(bottom, bottom - size, at + size - bottom)
  page.copy_items(offset_at(slot), offset_at(slot + 1), offset_size * (cells - slot))
  shift_offsets(edit page[offset_at(slot + 1)..offset_at(cells + 1)], -size)
  page.store_le16(offset_at(slot), u16(at))
  page.store_le16(count_at, u16(cells + 1))

  number_at = at + label_at + added.key.label.size
  page.store_le16(at, u16(added.key.label.size))
  page[at + label_at..number_at].copy_from(added.key.label)
  page.store_le64(number_at, u64.wrap(added.key.number))
  page[number_at + number_size..at + size].copy_from(added.value)
}

pub fn push(edit page: [u8], added: Cell) { insert(edit page, count(page), added) }

pub fn remove(edit page: [u8], slot: Int) {
  require 0 <= slot < count(page)

  cells = count(page)
  at = start(page, slot)
  size = end(page, slot) - at
  bottom = end(page, cells)
  page.copy_items(bottom, bottom + size, at - bottom)
  page[bottom..bottom + size].fill(0)
  page.copy_items(offset_at(slot + 1), offset_at(slot), offset_size * (cells - slot - 1))
  shift_offsets(edit page[offset_at(slot)..offset_at(cells - 1)], size)
  page.store_le16(offset_at(cells - 1), 0)
  page.store_le16(count_at, u16(cells - 1))
}

// A negative distance is added in two's complement.
fn shift_offsets(edit offsets: [u8], distance: Int) {
  step = u16.wrap(distance)
  for slot in 0..offsets.size / offset_size {
    at = slot * offset_size
    offsets.store_le16(at, offsets.load_le16(at) +% step)
  }
}
