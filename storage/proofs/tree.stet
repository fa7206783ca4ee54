// What a tree's blocks hold, as the claims see it, and what makes them sound.
part of tree

internal spec fn page_at(store: Disk, block: Block) -> Page {
  Page { bytes: store.contents(block) }
}

internal spec fn link_in(node: Page, slot: Int) -> Link {
  bytes = node.cells().get(slot)?.value else []
  if bytes.size < link_size { return Link { block: 0, entries: 0 } }
  Link { block: bytes.load_le32(0), entries: Int.wrap(bytes.load_le64(4)) }
}

internal spec fn child_at(store: Disk, node: Page, slot: Int) -> Page {
  page_at(store, link_in(node, slot).block)
}

internal spec fn is_child(child: Page, parent: Page) -> Bool {
  child.height() + 1 == parent.height() and child.cells().size >= 1
}

// The entries under a page's slots from `start` up to `end`, from left to right.
internal spec fn entries_in(store: Disk, node: Page, start: Int, end: Int) -> [Cell] {
  decreases (node.height(), end - start)

  if not 0 <= start < end <= node.cells().size { return [] }
  if node.height() == 0 { return node.cells()[start..end] }
  child = child_at(store, node, start)
  first = if is_child(child, node) { entries_in(store, child, 0, child.cells().size) } else { [] }
  first + entries_in(store, node, start + 1, end)
}

internal spec fn entries_under(store: Disk, node: Page) -> [Cell] {
  entries_in(store, node, 0, node.cells().size)
}

spec fn count_before(store: Disk, node: Page, key: Key) -> Int {
  entries_under(store, node).size - from_key(entries_under(store, node), key).size
}

// A leaf's keys rise. A branch's children are sound, its links count their entries, and each of its
// keys but the first is above the entries to its left and not above the rest.
internal spec fn is_sound_node(store: Disk, node: Page) -> Bool {
  opaque

  decreases node.height()

  if node.height() == 0 { return are_in_order(node.cells()) }
  node.cells().size >= 1 and every slot in 0..node.cells().size {
    child = child_at(store, node, slot)
    is_child(child, node)
      and is_sound_node(store, child)
      and link_in(node, slot).entries == entries_under(store, child).size
      and is_in_its_slot(entries_under(store, child), node, slot)
  }
}

internal spec fn is_in_its_slot(entries: [Cell], node: Page, slot: Int) -> Bool {
  every other in 1..node.cells().size {
    every entry in entries {
      entry.key.is_before(node.cells()[other].key) == (slot < other)
    }
  }
}

internal proof fn entries_join(store: Disk, node: Page, start: Int, cut: Int, end: Int) {
  require 0 <= start <= cut <= end <= node.cells().size
  decreases cut - start

  claim entries_in(store, node, start, end)
    == entries_in(store, node, start, cut) + entries_in(store, node, cut, end)

  if start < cut and node.height() > 0 { entries_join(store, node, start + 1, cut, end) }
}

// Some slots that are all on one side of a branch's key have their entries on that side too.
proof fn entries_are_parted(store: Disk, node: Page, start: Int, end: Int, other: Int) {
  require is_sound_node(store, node), node.height() > 0
  require 0 <= start <= end <= node.cells().size, 1 <= other < node.cells().size
  require end <= other or other <= start
  decreases end - start

  claim every entry in entries_in(store, node, start, end) {
    entry.key.is_before(node.cells()[other].key) == (start < other)
  }

  if start < end { entries_are_parted(store, node, start + 1, end, other) }
}

// The child that `find_child` picks for a key has all of the lower entries to its left, and all of
// the higher ones to its right.
proof fn child_is_right(store: Disk, node: Page, key: Key, slot: Int) {
  spec count = node.cells().size

  require is_sound_node(store, node), node.height() > 0, 0 <= slot < count
  require slot == 0 or not key.is_before(node.cells()[slot].key)
  require slot + 1 >= count or key.is_before(node.cells()[slot + 1].key)

  spec child = child_at(store, node, slot)
  spec (left, right) = (entries_in(store, node, 0, slot), entries_in(store, node, slot + 1, count))
  claim is_sound_node(store, child)
  claim entries_under(store, node) == left + entries_under(store, child) + right
  claim every entry in left { entry.key.is_before(key) }
  claim every entry in right { key.is_before(entry.key) }
  claim from_key(entries_under(store, node), key)
    == from_key(entries_under(store, child), key) + right

  entries_join(store, node, 0, slot, count)
  if slot > 0 { entries_are_parted(store, node, 0, slot, slot) }
  if slot + 1 < count { entries_are_parted(store, node, slot + 1, count, slot + 1) }
  prove every entry in left { entry.key.is_before(key) }
  prove every entry in right { key.is_before(entry.key) }
  prove from_key(left, key).is_empty() and from_key(right, key) == right
}

// The slot that `find` picks for a key is where the entries from that key on start.
proof fn slot_is_right(store: Disk, leaf: Page, key: Key, slot: Int) {
  spec cells = leaf.cells()

  require is_sound_node(store, leaf), leaf.height() == 0, 0 <= slot <= cells.size
  require slot == 0 or cells[slot - 1].key.is_before(key)
  require slot == cells.size or not cells[slot].key.is_before(key)

  claim from_key(entries_under(store, leaf), key) == cells[slot..]

  unfold is_sound_node(store, leaf)
  prove every entry in cells[..slot] { entry.key.is_before(key) }
  prove every entry in cells[slot..] { not entry.key.is_before(key) }
  prove from_key(cells[..slot], key).is_empty() and from_key(cells[slot..], key) == cells[slot..]
}

proof fn sound_entries_are_in_order(store: Disk, node: Page, start: Int) {
  spec count = node.cells().size

  require is_sound_node(store, node), 0 <= start <= count
  decreases (node.height(), count - start)

  claim are_in_order(entries_in(store, node, start, count))

  unfold is_sound_node(store, node)
  if node.height() > 0 and start < count {
    child = child_at(store, node, start)
    sound_entries_are_in_order(store, child, 0)
    sound_entries_are_in_order(store, node, start + 1)
    if start + 1 < count { entries_are_parted(store, node, start + 1, count, start + 1) }
  }
}

spec fn holds_blocks(path: [Place], store: Disk) -> Bool {
  every place in path { place.node == page_at(store, place.block) }
}

// The entries to the right of a path of branches.
spec fn entries_after(store: Disk, path: [Place]) -> [Cell] {
  last = path.last() else return []
  entries_in(store, last.node, last.slot + 1, last.node.cells().size)
    + entries_after(store, path[..path.size - 1])
}

proof fn finished_places_add_nothing(store: Disk, path: [Place], kept: Int) {
  require 0 <= kept <= path.size
  require every depth in kept..path.size { path[depth].slot + 1 >= path[depth].node.cells().size }

  claim entries_after(store, path) == entries_after(store, path[..kept])

  if kept < path.size {
    finished_places_add_nothing(store, path[..path.size - 1], kept)
  }
}
