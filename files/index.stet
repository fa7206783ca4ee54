// An attribute's index: a B+ tree with an entry for each file that has it, in order of value.
//
// A long value is filed under its start and a hash of the whole. So an index may offer a file that
// isn't in the range, but it never misses one, and whoever asks has to test what it gets.
import xxh
import ../storage/disk { BlockSize, Disk, Reader }
import ../storage/page { Key }
import ../storage/tree { Tree }
import ./byte_order
import ./range { Range }

pub data Index { tree: Tree }

const hash_size = 8

// The most bytes of a value that an entry keeps.
fn kept_size(block_size: BlockSize) -> Int { block_size / 8 }

fn label_of(value: [u8], block_size: BlockSize) -> List<u8> {
  kept = kept_size(block_size)
  if value.size <= kept { value } else { concat([value[..kept], xxh.xxh64(value).be_bytes()]) }
}

// Returns a range that has the label of every value in this one.
fn labels_of(values: Range, block_size: BlockSize) -> Range {
  claim every value: [u8] {
    if values.has(value) { result.has(label_of(value, block_size)) }
  } by {
    labels_keep_their_bounds(values, value, block_size)
  }

  if values.is_single() { return range.exactly(label_of(values.low, block_size)) }
  kept = kept_size(block_size)
  low = values.low.first_items(kept)
  if values.high is some(high) and high.size > kept {
    return Range { low, high: concat([high[..kept], [0xff; hash_size + 1]]) }
  }

  Range { low, high: values.high }
}

// Makes an index of these values and files' ids, which come in order of id. Its leaves are full.
pub fn Index.new(edit store: Disk, take entries: List<(List<u8>, Int)>) -> Index {
  for edit entry in entries {
    if entry.0.size > kept_size(store.block_size) { entry.0 = label_of(entry.0, store.block_size) }
  }

  entries.sort_by(entry => entry.0[..])
  built = Tree(edit store)
  for (label, id) in entries { built.put(edit store, Key { label, number: id }, []) }
  Index { tree: built }
}

pub fn Index.add(self, edit store: Disk, value: [u8], id: Int) {
  label = label_of(value, store.block_size)
  @tree.put(edit store, Key { label, number: id }, [])
}

// Returns whether the entry was there.
pub fn Index.remove(self, edit store: Disk, value: [u8], id: Int) -> Bool {
  label = label_of(value, store.block_size)
  @tree.remove(edit store, Key { label, number: id })
}

pub fn Index.has(self, edit reader: Reader, value: [u8], id: Int) -> Bool {
  label = label_of(value, reader.block_size())
  @tree.get(edit reader, Key { label, number: id }) is not none
}

// Returns how many files `add_ids` would offer, and reads just two paths through the tree.
pub fn Index.count(self, edit reader: Reader, values: Range) -> Int {
  if values.is_empty() { return 0 }
  labels = labels_of(values, reader.block_size())
  end = if labels.high is some(high) {
    @tree.rank(edit reader, Key { label: high, number: 0 })
  } else {
    @tree.size(edit reader)
  }

  end - @tree.rank(edit reader, Key { label: labels.low, number: 0 })
}

// Guesses how many of a range's files are in one block.
pub fn Index.files_per_block(self, edit reader: Reader, values: Range) -> Int {
  labels = labels_of(values, reader.block_size())
  @tree.entries_per_leaf(edit reader, Key { label: labels.low, number: 0 })
}

// Adds the id of each file whose value may be in the range.
pub fn Index.add_ids(self, edit reader: Reader, values: Range, edit ids: List<Int>) {
  if values.is_empty() { return }
  labels = labels_of(values, reader.block_size())
  var cursor = @tree.cursor(edit reader)
  cursor.seek(edit reader, Key { label: labels.low, number: 0 })
  while cursor.next(edit reader) is some(entry) {
    if labels.high is some(high) and not entry.key.label.less(high) { return }
    ids.push(entry.key.number)
  }
}

proof fn labels_keep_their_bounds(values: Range, value: [u8], block_size: BlockSize) {
  require values.has(value)

  spec kept = kept_size(block_size)
  spec label = label_of(value, block_size)
  claim not label.less(values.low.first_items(kept))
  claim if values.high is some(high) {
    label.less(if high.size > kept { high[..kept] + [0xff; hash_size + 1] } else { high })
  }

  cut = min(kept, value.size)
  hash = label[cut..]
  prove label == value[..cut] + hash and hash.size <= hash_size
  byte_order.cut_stays_above(values.low, value, kept, hash)
  if values.high is some(high) {
    if high.size > kept {
      byte_order.longer_0xff_is_above(hash, [0xff; hash_size + 1])
      byte_order.cut_stays_below_cut(value, high, kept, hash, [0xff; hash_size + 1])
    } else if value.size > kept {
      byte_order.cut_stays_below(value, high, kept, hash)
    }
  }
}
