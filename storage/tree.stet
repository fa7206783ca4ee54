// A B+ tree on a disk's blocks.
//
// Leaves hold the entries. A branch has a cell for each child, with the lowest key that belongs
// there, and a link: the child's block and the number of entries under it. Those numbers let a
// range be counted without reading it. A branch's first key is never looked at.
//
// The calls that read a tree are proved right if it's sound. That the calls that change one keep it
// sound is only tested.

part proofs/tree

import ./disk { Block, BlockSize, Disk, Reader }
import ./page { Cell, Key, Page }

// The root stays in the same block for the tree's whole life, so whoever stores it does so once.
pub data Tree { root: Block }

// All of its entries, from left to right.
pub spec fn Tree.entries(self, store: Disk) -> [Cell] {
  entries_under(store, page_at(store, @root))
}

pub spec fn Tree.is_sound(self, store: Disk) -> Bool { is_sound_node(store, page_at(store, @root)) }

pub spec fn are_in_order(entries: [Cell]) -> Bool {
  every later in 0..entries.size {
    every earlier in 0..later { entries[earlier].key.is_before(entries[later].key) }
  }
}

pub spec fn from_key(entries: [Cell], key: Key) -> [Cell] {
  entries.filter(entry => not entry.key.is_before(key))
}

pub proof fn Tree.is_in_order(self, store: Disk) {
  claim if @is_sound(store) { are_in_order(@entries(store)) }

  if @is_sound(store) { sound_entries_are_in_order(store, page_at(store, @root), 0) }
}

internal data Link { block: Block, entries: Int }

internal const link_size = 12

// The new right half of a page that was split, and the lowest key that belongs in it.
data Split { label: List<u8>, number: Int, link: Link }

// The most that an entry's label and value may add up to. Four such cells fit in a page, with
// their links, so both halves of a split have room. A label's size also fits in a cell's tag.
pub fn max_entry_size(block_size: BlockSize) -> Int { block_size / 4 - 32 }

fn node_at(store: Disk, block: Block) -> Page { Page { bytes: store.block(block) } }

fn read_node(edit reader: Reader, block: Block) -> Page { Page { bytes: reader.read(block) } }

// Each step down is to a lower level and to a page with a cell, so no walk can go on forever.
fn read_child(edit reader: Reader, parent: Page, block: Block) -> Page {
  from reader

  claim result == page_at(reader.disk, block) and is_child(result, parent)

  child = read_node(edit reader, block)
  if Int(child.level()) + 1 != parent.level() or child.count() == 0 {
    panic("a child is one level down, and isn't empty")
  }

  child
}

internal fn link_at(node: Page, slot: Int) -> Link {
  claim if 0 <= slot < node.cells().size { result == link_in(node, slot) }

  bytes = node.value(slot)
  Link { block: bytes.load_le32(0), entries: Int.wrap(bytes.load_le64(4)) }
}

fn Link.bytes(self) -> [u8; link_size] {
  var bytes = [u8(0); link_size]
  bytes.store_le32(0, @block)
  bytes.store_le64(4, u64(@entries))
  bytes
}

fn add_entries(edit store: Disk, block: Block, slot: Int, change: Int) {
  var link = link_at(node_at(store, block), slot)
  link.entries += change
  page.overwrite(edit store.block(block), slot, link.bytes())
}

fn entries_before(node: Page, slot: Int) -> Int {
  claim every store: Disk {
    if is_sound_node(store, node) and 0 <= slot <= node.cells().size {
      result == entries_in(store, node, 0, slot).size
    }
  }

  if node.is_leaf() { return slot }
  var total = 0
  for earlier in 0..slot {
    invariant every store: Disk {
      if is_sound_node(store, node) and slot <= node.cells().size {
        total == entries_in(store, node, 0, earlier).size
      }
    }

    total += link_at(node, earlier).entries
    prove every store: Disk {
      if is_sound_node(store, node) and slot <= node.cells().size {
        total == entries_in(store, node, 0, earlier + 1).size
      }
    } by {
      unfold is_sound_node(store, node)
      entries_join(store, node, 0, earlier, earlier + 1)
    }
  }

  total
}

fn link_to(store: Disk, block: Block) -> Link {
  node = node_at(store, block)
  Link { block, entries: entries_before(node, node.count()) }
}

pub fn Tree.new(edit store: Disk) -> Tree { Tree { root: store.allocate() } }

pub fn Tree.size(self, edit reader: Reader) -> Int {
  claim if @is_sound(reader.disk) { result == @entries(reader.disk).size }

  node = read_node(edit reader, @root)
  entries_before(node, node.count())
}

// Guesses how many entries a leaf holds, from those around the key. It's at least 1.
pub fn Tree.entries_per_leaf(self, edit reader: Reader, key: Key) -> Int {
  var node = read_node(edit reader, @root)
  if node.is_leaf() { return max(node.count(), 1) }
  while node.level() > 1 {
    decreases node.height()

    node = read_child(edit reader, node, link_at(node, node.find_child(key)).block)
  }

  entries_before(node, node.count()) / node.count()
}

// Returns the key that has `rank` entries before it. The tree has to have more than that.
pub fn Tree.key_at(self, edit reader: Reader, rank: Int) -> Key {
  from reader

  var node = read_node(edit reader, @root), skipped = rank
  while not node.is_leaf() {
    decreases node.height()

    var slot = 0
    while slot + 1 < node.count() and skipped >= link_at(node, slot).entries {
      skipped -= link_at(node, slot).entries
      slot += 1
    }

    node = read_child(edit reader, node, link_at(node, slot).block)
  }

  node.key(skipped)
}

pub fn Tree.get(self, edit reader: Reader, key: Key) -> [u8]? {
  from reader

  spec store = old reader.disk
  claim if @is_sound(store) {
    if result is some(value) {
      @entries(store).has(Cell { key, value })
    } else {
      every entry in @entries(store) { entry.key != key }
    }
  }

  var node = read_node(edit reader, @root)
  while not node.is_leaf() {
    decreases node.height()
    invariant if @is_sound(store) {
      is_sound_node(store, node)
        and (every entry in entries_under(store, node) { @entries(store).has(entry) })
        and (every entry in @entries(store) {
          entry.key != key or entries_under(store, node).has(entry)
        })
    }

    slot = node.find_child(key)
    proof if @is_sound(store) { child_is_right(store, node, key, slot) }
    node = read_child(edit reader, node, link_at(node, slot).block)
  }

  node.value(try slot_of(node, key))
}

fn slot_of(leaf: Page, key: Key) -> Int? {
  claim if result is some(slot) {
    0 <= slot < leaf.cells().size and leaf.cells()[slot].key == key
  } else {
    not are_in_order(leaf.cells()) or every entry in leaf.cells() { entry.key != key }
  }

  slot = leaf.find(key)
  if slot < leaf.count() and leaf.key(slot) == key { slot } else { none }
}

// Adds an entry, or replaces the one with the same key.
pub fn Tree.put(self, edit store: Disk, key: Key, value: [u8]) {
  require key.label.size + value.size <= max_entry_size(store.block_size)

  (_, overflow) = put_under(edit store, @root, Cell { key, value })
  split = overflow else return @shorten(edit store)

  // The root's left half moves out, and the root becomes the parent of both halves.
  left = store.allocate()
  store.copy_block(@root, left)
  left_link = link_to(store, left)
  level = node_at(store, left).level() + 1
  edit root = store.block(@root)
  page.clear(edit root, level)
  page.push(edit root, Cell { key: Key { label: [], number: 0 }, value: left_link.bytes() })
  page.push(edit root, Cell { key: split.key(), value: split.link.bytes() })
}

fn Split.key(self) -> Key { Key { label: @label, number: @number } }

// Returns whether the key is new, and the block's other half if it had to be split.
fn put_under(edit store: Disk, block: Block, entry: Cell) -> (Bool, Split?) {
  if node_at(store, block).is_leaf() { return put_in_leaf(edit store, block, entry) }

  slot = node_at(store, block).find_child(entry.key)

  // allow(may-not-terminate): each call is one level nearer the leaves.
  (is_new, overflow) = put_under(edit store, link_at(node_at(store, block), slot).block, entry)
  add_entries(edit store, block, slot, Int(is_new))
  split = overflow else {
    // The new value may be shorter than the one that it replaced.
    if not is_new { merge_if_sparse(edit store, block, slot) }
    return (is_new, none)
  }

  add_entries(edit store, block, slot, -split.link.entries)
  added = Cell { key: split.key(), value: split.link.bytes() }
  (is_new, insert_or_split(edit store, block, slot + 1, added))
}

fn put_in_leaf(edit store: Disk, block: Block, entry: Cell) -> (Bool, Split?) {
  leaf = node_at(store, block)
  slot = leaf.find(entry.key)
  is_new = slot == leaf.count() or leaf.key(slot) != entry.key
  if not is_new {
    if leaf.value(slot).size == entry.value.size {
      page.overwrite(edit store.block(block), slot, entry.value)
      return (false, none)
    }

    page.remove(edit store.block(block), slot)
  }

  (is_new, insert_or_split(edit store, block, slot, entry))
}

fn insert_or_split(edit store: Disk, block: Block, slot: Int, added: Cell) -> Split? {
  if added.size() <= node_at(store, block).room() {
    page.insert(edit store.block(block), slot, added)
    return none
  }

  saved = copy store.block(block)
  full = Page { bytes: saved }
  var cells = List.filled_by(full.count(), at => full.cell(at))
  cells.insert(slot, added)
  cut = split_point(cells, slot, full.is_leaf())
  right = store.allocate()
  fill(edit store.block(block), full.level(), cells[..cut])
  fill(edit store.block(right), full.level(), cells[cut..])

  // If the new entry starts the right leaf, the left one may still be full. The keys between them
  // go right, or each of those could split it again.
  last = cells[cut - 1].key
  is_left_full = full.is_leaf() and cut == slot
  lowest = if is_left_full { Key { ..last, number: last.number + 1 } } else { cells[cut].key }
  Split { label: lowest.label, number: lowest.number, link: link_to(store, right) }
}

// Returns how many cells stay on the left. That's half of the bytes, unless the new cell is at the
// end of the page or of a run of one label. Ids only grow, so more are likely to follow it, and
// cutting there leaves full pages behind and not half-empty ones.
fn split_point(cells: [Cell], added_at: Int, are_entries: Bool) -> Int {
  total = cells.sum(cell => cell.size())
  var half = 0, bytes = 0
  while 2 * bytes < total {
    bytes += cells[half].size()
    half += 1
  }

  if added_at <= half { return half }
  label = cells[added_at].key.label
  ends_run = added_at == cells.size - 1
    or (cells[added_at - 1].key.label == label and cells[added_at + 1].key.label != label)
  if not ends_run { return half }
  if not are_entries { return added_at - 1 }  // The child that just split may well split again.
  fits_on_left = cells[added_at + 1..].sum(cell => cell.size()) >= cells[added_at].size()
  added_at + Int(fits_on_left)
}

fn fill(edit node: [u8], level: u16, cells: [Cell]) {
  page.clear(edit node, level)
  for cell in cells { page.push(edit node, cell) }
}

// Returns whether the key was there.
pub fn Tree.remove(self, edit store: Disk, key: Key) -> Bool {
  if not remove_under(edit store, @root, key) { return false }
  @shorten(edit store)
  true
}

// A root with only one child is replaced by it.
fn Tree.shorten(self, edit store: Disk) {
  while not node_at(store, @root).is_leaf() and node_at(store, @root).count() == 1 {
    only_child = link_at(node_at(store, @root), 0).block
    store.copy_block(only_child, @root)
    store.free(only_child)
  }
}

fn remove_under(edit store: Disk, block: Block, key: Key) -> Bool {
  if node_at(store, block).is_leaf() {
    slot = slot_of(node_at(store, block), key) else return false
    page.remove(edit store.block(block), slot)
    return true
  }

  slot = node_at(store, block).find_child(key)
  child = link_at(node_at(store, block), slot).block

  // allow(may-not-terminate): each call is one level nearer the leaves.
  if not remove_under(edit store, child, key) { return false }
  add_entries(edit store, block, slot, -1)

  if node_at(store, child).count() == 0 {
    page.remove(edit store.block(block), slot)
    store.free(child)
  } else {
    merge_if_sparse(edit store, block, slot)
  }

  true
}

// Merges the child at `slot` with a neighbor, if it's under a third full and either has room.
fn merge_if_sparse(edit store: Disk, parent: Block, slot: Int) {
  child = link_at(node_at(store, parent), slot).block
  if node_at(store, child).used() >= store.block_size / 3 { return }
  _ = try_merge(edit store, parent, slot) or try_merge(edit store, parent, slot + 1)
}

// Moves the cells of the child at `slot` into the child before it, if both exist and there's room.
fn try_merge(edit store: Disk, parent: Block, slot: Int) -> Bool {
  if not 1 <= slot < node_at(store, parent).count() { return false }
  left = link_at(node_at(store, parent), slot - 1).block
  right = link_at(node_at(store, parent), slot)

  // A branch's first key starts to matter once it isn't first, so it takes the parent's.
  source = node_at(store, right.block)
  first_key = if source.is_leaf() { source.key(0) } else { node_at(store, parent).key(slot) }
  growth = first_key.size() - source.key(0).size()
  if source.used() + growth > node_at(store, left).room() { return false }

  label = copy first_key.label
  number = first_key.number
  saved = copy source.bytes
  moved = Page { bytes: saved }
  edit merged = store.block(left)
  page.push(edit merged, Cell { key: Key { label, number }, value: moved.value(0) })
  for at in 1..moved.count() { page.push(edit merged, moved.cell(at)) }
  add_entries(edit store, parent, slot - 1, right.entries)
  page.remove(edit store.block(parent), slot)
  store.free(right.block)
  true
}

// Frees all of the tree's blocks.
pub fn Tree.destroy(self, edit store: Disk) {
  var doomed: List<Block> = [@root]
  while doomed.pop() is some(block) {
    node = node_at(store, block)
    if not node.is_leaf() {
      for slot in 0..node.count() { doomed.push(link_at(node, slot).block) }
    }

    store.free(block)
  }
}

// A position in a tree. It holds the blocks from the root down to there, so visiting keys in
// order reads each block once at most.
pub type Cursor { path: List<Place> }
  claim @path.size >= 1
  claim every depth, place in @path {
    place.node.height() + depth == @path[0].node.height()
      and place.slot >= 0
      and (depth == 0 or place.node.cells().size >= 1)
  }

data Place { block: Block, node: Page, slot: Int }

// Whether it's in this tree, and the blocks that it holds are the disk's.
pub spec fn Cursor.is_in(self, walked: Tree, store: Disk) -> Bool {
  @path[0].block == walked.root and holds_blocks(@path, store)
}

// The entries that it has yet to give. There's no such list before the first `seek`.
pub spec fn Cursor.ahead(self, store: Disk) -> [Cell]? {
  Place { node, slot, .. } = @path[@path.size - 1]
  if node.height() > 0 or slot > node.cells().size or not holds_blocks(@path, store) { return none }
  node.cells()[slot..] + entries_after(store, @path[..@path.size - 1])
}

// Returns a cursor, which has no position until `seek` gives it one.
pub fn Tree.cursor(self, edit reader: Reader) -> Cursor {
  from reader

  claim result.is_in(self, reader.disk)

  Cursor { path: [Place { block: @root, node: read_node(edit reader, @root), slot: 0 }] }
}

// Moves to just before the first entry whose key isn't before this one.
pub fn Cursor.seek(edit self, edit reader: Reader, key: Key) {
  spec store = old reader.disk
  claim every walked: Tree {
    if (old self).is_in(walked, store) {
      @is_in(walked, store)
        and @ahead(store) is some(entries)
        and (not walked.is_sound(store) or entries == from_key(walked.entries(store), key))
    }
  }

  spec (root, was_held) = (@path[0].node, holds_blocks(@path, store))
  var depth = 0
  while not @path[depth].node.is_leaf() {
    decreases root.height() - depth
    invariant 0 <= depth < @path.size
      and @path[0].block == old @path[0].block
      and @path[0].node == root
    invariant if was_held { holds_blocks(@path, store) }
    invariant if was_held and is_sound_node(store, root) {
      is_sound_node(store, @path[depth].node)
        and from_key(entries_under(store, root), key)
          == from_key(entries_under(store, @path[depth].node), key)
            + entries_after(store, @path[..depth])
    }

    @path[depth].slot = @path[depth].node.find_child(key)
    proof if was_held and is_sound_node(store, root) {
      child_is_right(store, @path[depth].node, key, @path[depth].slot)
    }

    @descend(edit reader, depth)
    depth += 1
  }

  @path[depth].slot = @path[depth].node.find(key)
  proof if was_held and is_sound_node(store, root) {
    slot_is_right(store, @path[depth].node, key, @path[depth].slot)
  }
}

// Returns how many entries its tree has, and reads nothing.
pub fn Cursor.tree_size(self) -> Int {
  claim every store: Disk {
    every walked: Tree {
      if @is_in(walked, store) and walked.is_sound(store) { result == walked.entries(store).size }
    }
  }

  entries_before(@path[0].node, @path[0].node.count())
}

// Returns how many entries are before the key. It then has no position until the next `seek`.
pub fn Cursor.rank(edit self, edit reader: Reader, key: Key) -> Int {
  spec store = old reader.disk
  claim every walked: Tree {
    if (old self).is_in(walked, store) {
      @is_in(walked, store)
        and (not walked.is_sound(store)
          or result == walked.entries(store).size - from_key(walked.entries(store), key).size)
    }
  }

  spec (root, was_held) = (@path[0].node, holds_blocks(@path, store))
  var depth = 0, before = 0
  while not @path[depth].node.is_leaf() {
    decreases root.height() - depth
    invariant 0 <= depth < @path.size
      and @path[0].block == old @path[0].block
      and @path[0].node == root
    invariant if was_held { holds_blocks(@path, store) }
    invariant if was_held and is_sound_node(store, root) {
      is_sound_node(store, @path[depth].node)
        and count_before(store, root, key) == before + count_before(store, @path[depth].node, key)
    }

    @path[depth].slot = @path[depth].node.find_child(key)
    proof if was_held and is_sound_node(store, root) {
      child_is_right(store, @path[depth].node, key, @path[depth].slot)
    }

    before += entries_before(@path[depth].node, @path[depth].slot)
    @descend(edit reader, depth)
    depth += 1
  }

  slot = @path[depth].node.find(key)
  proof if was_held and is_sound_node(store, root) {
    slot_is_right(store, @path[depth].node, key, slot)
  }

  before + slot
}

// Steps to the start of the child that the branch at this depth is at, and reads it unless it's
// held already.
fn Cursor.descend(edit self, edit reader: Reader, depth: Int) {
  spec store = old reader.disk
  claim depth + 1 < @path.size
    and @path[..=depth] == (old @path)[..=depth]
    and @path[depth + 1].slot == 0
  claim if holds_blocks(old @path, store) {
    holds_blocks(@path, store)
      and (@path[depth].slot >= @path[depth].node.cells().size
        or @path[depth + 1].node == child_at(store, @path[depth].node, @path[depth].slot))
  }

  block = link_at(@path[depth].node, @path[depth].slot).block
  if depth + 1 < @path.size and @path[depth + 1].block == block {
    @path[depth + 1].slot = 0
    return
  }

  @path.truncate(depth + 1)
  @path.push(Place { block, node: read_child(edit reader, @path[depth].node, block), slot: 0 })
}

// Returns the next entry, and moves past it.
pub inline fn Cursor.next(edit self, edit reader: Reader) -> Cell? {
  spec store = old reader.disk
  claim if (old self).ahead(store) is some(entries) {
    @ahead(store) is some(rest)
      and if result is some(entry) {
        entries == [entry] + rest
      } else {
        entries.is_empty() and rest.is_empty()
      }
  }

  claim every walked: Tree {
    if (old self).is_in(walked, store) and (old self).ahead(store) is not none {
      @is_in(walked, store)
    }
  }

  bottom = @path.size - 1
  if @path[bottom].slot == @path[bottom].node.count() and not @next_leaf(edit reader) {
    return none
  }

  spec above = @path[..bottom]
  @path[bottom].slot += 1
  prove @path[..bottom] == above
  @path[bottom].node.cell(@path[bottom].slot - 1)
}

// Returns false at the end of the tree. Only a root can be empty, so the next leaf has an entry.
fn Cursor.next_leaf(edit self, edit reader: Reader) -> Bool {
  spec store = old reader.disk
  spec last = old @path.size - 1
  claim if (old self).ahead(store) is not none {
    @path.size == last + 1
      and @path[0].block == old @path[0].block
      and if result {
        last > 0
          and @path[last].slot == 0
          and @ahead(store) is some(entries)
          and entries == entries_after(store, (old @path)[..last])
      } else {
        @path == old @path and entries_after(store, @path[..last]).is_empty()
      }
  }

  bottom = @path.size - 1
  found = @path[..bottom].find_last_where(place => place.slot + 1 < place.node.count())
  proof finished_places_add_nothing(store, @path[..bottom], (found else -1) + 1)
  turn = found else return false

  spec above = @path[..turn]
  @path[turn].slot += 1
  prove @path[..turn] == above and (old @path)[..bottom][..turn + 1][..turn] == above
  for depth in turn..bottom {
    invariant depth < @path.size
      and @path[0].block == old @path[0].block
      and @path[0].node == old @path[0].node
    invariant @path[depth].slot < @path[depth].node.cells().size
      and (depth == turn or @path[depth].slot == 0)
    invariant if (old self).ahead(store) is not none {
      holds_blocks(@path, store)
        and entries_after(store, (old @path)[..bottom])
          == entries_in(store, @path[depth].node, @path[depth].slot, @path[depth].node.cells().size)
            + entries_after(store, @path[..depth])
    }

    spec higher = @path[..depth]
    @descend(edit reader, depth)
    prove @path[..depth + 1][..depth] == higher
  }

  true
}
