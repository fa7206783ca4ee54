// Why a branch is sound if each child is between the two keys beside it.
part of audit

spec fn are_between(entries: [Cell], low: Key, high: Key?) -> Bool {
  every entry in entries {
    not entry.key.is_before(low) and not (high is some(end) and not entry.key.is_before(end))
  }
}

spec fn have_sound_numbers(cells: [Cell]) -> Bool {
  every cell in cells { Size.of(cell.key.number) is not none }
}

spec fn start_of(node: Page, slot: Int, low: Key) -> Key {
  if 1 <= slot < node.cells().size { node.cells()[slot].key } else { low }
}

spec fn end_of(node: Page, slot: Int, high: Key?) -> Key? {
  if 0 <= slot + 1 < node.cells().size { node.cells()[slot + 1].key } else { high }
}

spec fn is_checked_child(store: Disk, node: Page, slot: Int, low: Key, high: Key?) -> Bool {
  child = tree.child_at(store, node, slot)
  entries = tree.entries_under(store, child)
  tree.is_child(child, node)
    and tree.is_sound_node(store, child)
    and tree.link_in(node, slot).entries == entries.size
    and entries.size >= 1
    and are_between(entries, start_of(node, slot, low), end_of(node, slot, high))
}

spec fn is_checked_branch(store: Disk, node: Page, low: Key, high: Key?) -> Bool {
  node.height() > 0
    and node.cells().size >= 1
    and every slot in 0..node.cells().size { is_checked_child(store, node, slot, low, high) }
}

// No child is empty, so each has an entry that puts the keys on its two sides in order.
proof fn bounds_rise(store: Disk, node: Page, low: Key, high: Key?, first: Int, last: Int) {
  require is_checked_branch(store, node, low, high), 0 <= first <= last < node.cells().size
  decreases last - first

  claim not start_of(node, last, low).is_before(start_of(node, first, low))
  claim if end_of(node, last, high) is some(end) { start_of(node, first, low).is_before(end) }

  entry = tree.entries_under(store, tree.child_at(store, node, last))[0]
  prove are_between([entry], start_of(node, last, low), end_of(node, last, high))
  if first < last { bounds_rise(store, node, low, high, first, last - 1) }
}

proof fn checked_child_is_placed(store: Disk, node: Page, low: Key, high: Key?, slot: Int) {
  spec count = node.cells().size

  require is_checked_branch(store, node, low, high), 0 <= slot < count

  spec entries = tree.entries_under(store, tree.child_at(store, node, slot))
  claim tree.is_in_its_slot(entries, node, slot) and are_between(entries, low, high)

  prove is_checked_child(store, node, slot, low, high)
  bounds_rise(store, node, low, high, 0, slot)
  if slot + 1 < count { bounds_rise(store, node, low, high, slot + 1, count - 1) }
  prove every other in 1..count {
    every entry in entries {
      entry.key.is_before(node.cells()[other].key) == (slot < other)
    }
  } by {
    if other <= slot {
      bounds_rise(store, node, low, high, other, slot)
    } else {
      bounds_rise(store, node, low, high, slot + 1, other)
    }
  }
}

proof fn checked_entries_are_between(store: Disk, node: Page, low: Key, high: Key?, start: Int) {
  spec count = node.cells().size

  require is_checked_branch(store, node, low, high), 0 <= start <= count
  decreases count - start

  claim are_between(tree.entries_in(store, node, start, count), low, high)

  if start < count {
    checked_child_is_placed(store, node, low, high, start)
    checked_entries_are_between(store, node, low, high, start + 1)
  }
}

proof fn checked_branch_is_sound(store: Disk, node: Page, low: Key, high: Key?) {
  require is_checked_branch(store, node, low, high)

  claim tree.is_sound_node(store, node) and are_between(tree.entries_under(store, node), low, high)

  checked_entries_are_between(store, node, low, high, 0)
  prove every slot in 0..node.cells().size {
    tree.is_in_its_slot(tree.entries_under(store, tree.child_at(store, node, slot)), node, slot)
  } by {
    checked_child_is_placed(store, node, low, high, slot)
  }
}
