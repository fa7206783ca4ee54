// An attribute's index: a B+ tree with an entry for each file that has it, in order of value.
//
// A long value is filed under its start and a hash of the whole. So an index may offer a file that
// isn't in the range, but it never misses one, and whoever asks has to test what it gets.
import xxh
import ../storage/disk { BlockSize, Disk, Reader }
import ../storage/page { Cell, Key }
import ../storage/tree { Cursor, Tree }
import ./byte_order
import ./range { Range }
import ./ranges { Ranges }

pub data Index { tree: Tree }

const hash_size = 8

// The most bytes of a value that an entry keeps.
fn kept_size(block_size: BlockSize) -> Int { block_size / 8 }

spec fn filed_under(value: [u8], block_size: BlockSize) -> [u8] {
  opaque
  kept = block_size / 8
  if value.size <= kept { value } else { value[..kept] + xxh.xxh64_spec(value, 0).be_bytes() }
}

// Whether its tree is sound, and has an entry for this file and value.
pub spec fn Index.lists(self, store: Disk, value: [u8], id: Int) -> Bool {
  @tree.is_sound(store) and any entry in @tree.entries(store) {
    entry.key.number == id and entry.key.label == filed_under(value, store.block_size)
  }
}

// How many of its entries are filed under these values, if its tree is sound.
pub spec fn Index.files_with(self, store: Disk, values: Ranges) -> Int? {
  entries = @tree.entries(store)
  if not @tree.is_sound(store) or entries.any(entry => entry.key.number < 0) { return none }
  count_in(entries, labels_of(values, store.block_size).parts)
}

fn label_of(value: [u8], block_size: BlockSize) -> List<u8> {
  claim result == filed_under(value, block_size)

  kept = kept_size(block_size)
  if value.size <= kept { value } else { concat([value[..kept], xxh.xxh64(value).be_bytes()]) }
}

// Returns a range that has the label of every value in this one.
fn label_range(values: Range, block_size: BlockSize) -> Range {
  claim every value: [u8] {
    if values.has(value) { result.has(filed_under(value, block_size)) }
  } by {
    labels_keep_their_bounds(values, value, block_size)
  }

  if values.is_single() { return range.exactly(label_of(values.low, block_size)) }
  kept = kept_size(block_size)
  low = values.low.first_items(kept)
  if values.high is some(high) and high.size > kept {
    return Range { low, high: concat([high[..kept], [0xff; hash_size + 1]]) }
  }

  Range { low, high: values.high }
}

// Long values that start alike have the same range of labels, which is only here once.
fn labels_of(values: Ranges, block_size: BlockSize) -> Ranges {
  claim every value: [u8] {
    if values.holds(value) { result.holds(filed_under(value, block_size)) }
  }

  Ranges(values.parts.map(part => label_range(part, block_size)))
}

// Makes an index of these values and files' ids, which come in order of id. Its leaves are full.
pub fn Index.new(edit store: Disk, take entries: List<(List<u8>, Int)>) -> Index {
  for edit entry in entries {
    if entry.0.size > kept_size(store.block_size) { entry.0 = label_of(entry.0, store.block_size) }
  }

  entries.sort_by(entry => entry.0[..])
  built = Tree(edit store)
  for (label, id) in entries { built.put(edit store, Key { label, number: id }, []) }
  Index { tree: built }
}

pub fn Index.add(self, edit store: Disk, value: [u8], id: Int) {
  label = label_of(value, store.block_size)
  @tree.put(edit store, Key { label, number: id }, [])
}

// Returns whether the entry was there.
pub fn Index.remove(self, edit store: Disk, value: [u8], id: Int) -> Bool {
  label = label_of(value, store.block_size)
  @tree.remove(edit store, Key { label, number: id })
}

pub fn Index.has(self, edit reader: Reader, value: [u8], id: Int) -> Bool {
  claim if @tree.is_sound(reader.disk) { result == @lists(reader.disk, value, id) }

  label = label_of(value, reader.block_size())
  @tree.get(edit reader, Key { label, number: id }) is not none
}

// Returns how many files `add_ids` would offer, or none as soon as that's seen to be over the
// limit. It only reads the blocks where the ranges start and end.
pub fn Index.count(self, edit reader: Reader, values: Ranges, limit: Int? = none) -> Int? {
  spec entries = @tree.entries(old reader.disk)
  claim if @files_with(reader.disk, values) is some(files) {
    if result is some(total) { total == files } else { limit is some(most) and files > most }
  }

  var cursor = @tree.cursor(edit reader)
  var total = 0
  parts = labels_of(values, reader.block_size()).parts
  for done, labels in parts {
    invariant cursor.is_in(@tree, reader.disk)
    invariant if @tree.is_sound(reader.disk) and entries.all(entry => entry.key.number >= 0) {
      total == count_in(entries, parts[..done])
    }

    (start, end) = ranks_of(labels, edit cursor, edit reader)
    total += end - start
    proof if entries.all(entry => entry.key.number >= 0) {
      one_more_range_is_counted(entries, parts, done)
    }

    if limit is some(most) and total > most { return none }
  }

  total
}

// Returns how many entries are before the range's start, and before its end.
inline fn ranks_of(labels: Range, edit cursor: Cursor, edit reader: Reader) -> (Int, Int) {
  start = cursor.rank(edit reader, Key { label: labels.low, number: 0 })
  high = labels.high else return (start, cursor.tree_size())
  (start, cursor.rank(edit reader, Key { label: high, number: 0 }))
}

// Returns the value that comes after `skipped` of these values' files, counting from the lowest or
// the highest, or none if there aren't that many. Only the start of a long value is known.
pub fn Index.value_at(
  self,
  edit reader: Reader,
  values: Ranges,
  skipped: Int,
  is_from_top: Bool,
) -> List<u8>? {
  var cursor = @tree.cursor(edit reader), left = skipped
  for labels in labels_in_turn(values, reader.block_size(), is_from_top) {
    (start, end) = ranks_of(labels, edit cursor, edit reader)
    if left < end - start {
      key = @tree.key_at(edit reader, if is_from_top { end - 1 - left } else { start + left })
      return key.label.first_items(kept_size(reader.block_size()))
    }

    left -= end - start
  }

  none
}

// A cursor only goes forward, so a walk from the top reads a stretch at a time and turns it round.
const first_stretch = 256

// Returns how many of these values' files there are, counting from the lowest or the highest, until
// `wanted` of them have been among the ids or they run out. The ids are in order. It gives up once
// it has passed more than `most`.
pub fn Index.files_until(
  self,
  edit reader: Reader,
  values: Ranges,
  ids: [Int],
  wanted: Int,
  is_from_top: Bool,
  most: Int,
) -> Int? {
  var cursor = @tree.cursor(edit reader), passed = 0, met = 0
  for labels in labels_in_turn(values, reader.block_size(), is_from_top) {
    var (start, end) = ranks_of(labels, edit cursor, edit reader)
    while start < end {
      if passed > most { return none }
      size = min(end - start, max(passed, first_stretch))
      cursor.seek(
        edit reader,
        @tree.key_at(edit reader, if is_from_top { end - size } else { start }),
      )
      var stretch = List.filled_by(size, _ => {
        (cursor.next(edit reader) else panic("the entries were counted")).key.number
      })

      if is_from_top { stretch.reverse() }
      for id in stretch {
        passed += 1
        if ids.get(ids.partition_point(other => other < id)) == id { met += 1 }
        if met == wanted { return passed }
      }

      if is_from_top { end -= size } else { start += size }
    }
  }

  passed
}

fn labels_in_turn(values: Ranges, block_size: BlockSize, is_from_top: Bool) -> List<Range> {
  parts = labels_of(values, block_size).parts
  if is_from_top { parts.reversed() } else { parts }
}

// Guesses how many of the values' files are in one block.
pub fn Index.files_per_block(self, edit reader: Reader, values: Ranges) -> Int {
  labels = labels_of(values, reader.block_size())
  @tree.entries_per_leaf(edit reader, Key { label: labels.parts.first()?.low else [], number: 0 })
}

// Adds the id of each file whose value may be among these.
pub fn Index.add_ids(self, edit reader: Reader, values: Ranges, edit ids: List<Int>) {
  spec store = old reader.disk
  claim every value: [u8] {
    every id: Size {
      if values.holds(value) and @lists(store, value, id) { ids.has(id) }
    }
  }

  claim terminates

  parts = labels_of(values, reader.block_size()).parts
  first = parts.first() else return
  var cursor = @tree.cursor(edit reader)
  cursor.seek(edit reader, Key { label: first.low, number: 0 })
  var next = cursor.next(edit reader)
  proof @tree.is_in_order(store)
  for done, labels in parts {
    invariant cursor.is_in(@tree, store)
      and cursor.ahead(store) is some(ahead)
      and (next is not none or ahead.is_empty())
    invariant if @tree.is_sound(store) {
      is_gathering(@tree.entries(store), parts, done, ids, pending(next, cursor.ahead(store)))
    }

    // The cursor only moves forward, so that it reads no block twice.
    if next is some(entry) and entry.key.label.less(labels.low) {
      cursor.seek(edit reader, Key { label: labels.low, number: 0 })
      next = cursor.next(edit reader)
    }

    while next is some(entry) and labels.ends_after(entry.key.label) {
      decreases pending(next, cursor.ahead(store)).size
      invariant cursor.is_in(@tree, store)
        and cursor.ahead(store) is some(ahead)
        and (next is not none or ahead.is_empty())
      invariant if @tree.is_sound(store) {
        is_gathering(@tree.entries(store), parts, done, ids, pending(next, cursor.ahead(store)))
      }

      ids.push(entry.key.number)
      next = cursor.next(edit reader)
    }
  }
}

// The entries for one value, which are in order of id, so the oldest can be had without the rest.
pub type Run { cursor: Cursor, label: List<u8> }

pub spec fn Run.has(self, store: Disk, id: Int) -> Bool {
  any walked: Tree {
    @cursor.is_in(walked, store) and walked.is_sound(store) and any entry in walked.entries(store) {
      entry.key.number == id and entry.key.label == @label
    }
  }
}

pub fn Index.run(self, edit reader: Reader, value: [u8]) -> Run {
  from reader

  claim every id: Size {
    if @lists(reader.disk, value, id) { result.has(reader.disk, id) }
  }

  Run { cursor: @tree.cursor(edit reader), label: label_of(value, reader.block_size()) }
}

// Returns its lowest id that isn't below `start`. It reads no block twice if the starts rise.
pub fn Run.first_from(edit self, edit reader: Reader, start: Int) -> Int? {
  spec store = old reader.disk
  claim if result is some(first) { first >= start }
  claim every id: Size {
    if (old self).has(store, id) {
      @has(store, id) and (id < start or (result is some(first) and first <= id))
    }
  }

  prove every walked: Tree {
    if walked.is_sound(store) { tree.are_in_order(walked.entries(store)) }
  } by {
    walked.is_in_order(store)
  }

  @cursor.seek(edit reader, Key { label: @label, number: start })
  entry = try @cursor.next(edit reader)
  if entry.key.label != @label { return none }
  if entry.key.number < start { panic("an index is in order") }
  entry.key.number
}

spec fn pending(next: Cell?, ahead: [Cell]?) -> [Cell] {
  if next is some(entry) { [entry] + (ahead else []) } else { [] }
}

// Whether each entry that's in a range has given its id, or is still to come for one that isn't
// done.
spec fn is_gathering(
  entries: [Cell],
  parts: [Range],
  done: Int,
  ids: [Int],
  to_come: [Cell],
) -> Bool {
  tree.are_in_order(to_come) and every at in 0..parts.size {
    every entry in entries {
      if entry.key.number >= 0 and parts[at].has(entry.key.label) {
        ids.has(entry.key.number) or (at >= done and to_come.has(entry))
      }
    }
  }
}

spec fn count_in(entries: [Cell], parts: [Range]) -> Int {
  entries.count(entry => ranges.is_in_any(entry.key.label, parts))
}

spec fn count_from(entries: [Cell], label: [u8]?) -> Int {
  if label is some(start) {
    tree.from_key(entries, Key { label: start, number: 0 }).size
  } else {
    0
  }
}

proof fn one_more_range_is_counted(entries: [Cell], parts: [Range], done: Int) {
  require ranges.are_apart(parts),
    0 <= done < parts.size,
    entries.all(entry => entry.key.number >= 0)

  claim count_in(entries, parts[..done + 1])
    == count_in(entries, parts[..done])
      + count_from(entries, parts[done].low)
      - count_from(entries, parts[done].high)

  if entries.size > 0 { one_more_range_is_counted(entries[1..], parts, done) }
}

proof fn labels_keep_their_bounds(values: Range, value: [u8], block_size: BlockSize) {
  require values.has(value)

  spec kept = kept_size(block_size)
  spec label = filed_under(value, block_size)
  claim not label.less(values.low.first_items(kept))
  claim if values.high is some(high) {
    label.less(if high.size > kept { high[..kept] + [0xff; hash_size + 1] } else { high })
  }

  cut = min(kept, value.size)
  hash = label[cut..]
  prove label == value[..cut] + hash and hash.size <= hash_size
  byte_order.cut_stays_above(values.low, value, kept, hash)
  if values.high is some(high) and high.size > kept {
    byte_order.cut_stays_below_cut(value, high, kept, hash, [0xff; hash_size + 1])
  }
}
