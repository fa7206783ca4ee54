// Checks the structure of a disk that came from outside. The code that uses trees and tables trusts
// them, so whatever it relies on has to be checked here.

part proofs/audit

import ./disk { Block, Damaged, Disk }
import ./page { Cell, Key, Page }
import ./table { Table }
import ./tree { Tree }

// A tree has to double in size to gain a level, so none gets this high.
const max_level = 64

// Each block has to belong to exactly one thing. A disk whose trees share one would damage itself.
pub type Audit { pub readonly store: read Disk, is_claimed: List<Bool> }

pub fn Audit.new(store: read Disk) -> Audit {
  Audit { store, is_claimed: List.filled_by(store.block_count(), block => block == 0) }
}

fn Audit.claim_block(edit self, block: Block) {
  if block >= @is_claimed.size or @is_claimed[block] {
    fail Damaged { what: "the link to block {block}" }
  }

  @is_claimed[block] = true
}

// Checks that the blocks that no tree has are the free ones.
pub fn Audit.finish(edit self) {
  var free = @store.first_free()
  while free != 0 {
    @claim_block(free)
    free = @store.next_free(free) else fail Damaged { what: "free block {free}" }
  }

  if @is_claimed.has(false) { fail Damaged { what: "the list of free blocks" } }
}

// Returns the number of entries.
pub fn Audit.check_tree(edit self, checked: Tree) -> Int {
  claim if succeeds {
    checked.is_sound(@store) and result == checked.entries(@store).size
  }

  @check_node(checked.root, none, Key { label: [], number: 0 }, none)
}

// The block's keys have to be from `low` up to `high`. A root has no parent.
fn Audit.check_node(edit self, block: Block, parent_level: Int?, low: Key, high: Key?) -> Int {
  spec store = old @store
  spec checked = tree.page_at(store, block)
  claim if succeeds {
    tree.is_sound_node(store, checked)
      and result == tree.entries_under(store, checked).size
      and are_between(tree.entries_under(store, checked), low, high)
      and have_sound_numbers(tree.entries_under(store, checked))
  }

  claim if succeeds and parent_level is some(above) {
    checked.height() == above - 1 and checked.cells().size >= 1 and result >= 1
  }

  @claim_block(block)
  node = Page { bytes: @store.block(block) }
  prove node == checked
  if not is_sound(node, parent_level, tree.max_entry_size(@store.block_size)) {
    fail damaged(block)
  }

  if node.is_leaf() {
    if not are_keys_in_order(node, low, high) { fail damaged(block) }
    return node.count()
  }

  var entries = 0
  for slot in 0..node.count() {
    invariant every done in 0..slot { is_checked_child(store, node, done, low, high) }
    invariant entries == tree.entries_in(store, node, 0, slot).size and entries >= slot
    invariant have_sound_numbers(tree.entries_in(store, node, 0, slot))

    link = tree.link_at(node, slot)
    start = if slot == 0 { low } else { node.key(slot) }
    end: Key? = if slot + 1 < node.count() { node.key(slot + 1) } else { high }

    // allow(may-not-terminate): each call is one level nearer the leaves, from below max_level.
    if @check_node(link.block, node.level(), start, end) != link.entries { fail damaged(block) }
    entries += link.entries
    proof tree.entries_join(store, node, 0, slot, slot + 1)
  }

  proof checked_branch_is_sound(store, node, low, high)
  entries
}

fn are_keys_in_order(leaf: Page, low: Key, high: Key?) -> Bool {
  claim if result {
    tree.are_in_order(leaf.cells()) and are_between(leaf.cells(), low, high)
  }

  for slot in 0..leaf.count() {
    invariant tree.are_in_order(leaf.cells()[..slot])
    invariant are_between(leaf.cells()[..slot], low, end_of(leaf, slot - 1, high))

    key = leaf.key(slot)
    end: Key? = if slot + 1 < leaf.count() { leaf.key(slot + 1) } else { high }
    if key.is_before(low) or (end is some(next) and not key.is_before(next)) { return false }
  }

  true
}

fn damaged(block: Block) -> Damaged { Damaged { what: "block {block}" } }

fn is_sound(node: Page, parent_level: Int?, max_entry_size: Int) -> Bool {
  claim if result and parent_level is some(above) {
    node.height() == above - 1 and node.cells().size >= 1
  }

  claim if result and node.height() > 0 { node.cells().size >= 1 }
  claim if result { have_sound_numbers(node.cells()) }

  if not node.is_well_formed() { return false }
  fits_its_place = if parent_level is some(above) {
    node.level() == above - 1 and node.count() >= 1
  } else {
    node.is_leaf() or (node.level() < max_level and node.count() >= 2)
  }

  fits_its_place and every slot in 0..node.count() {
    is_sound_cell(node.cell(slot), node.is_leaf(), max_entry_size)
  }
}

fn is_sound_cell(cell: Cell, is_entry: Bool, max_entry_size: Int) -> Bool {
  if Size.of(cell.key.number) is none { return false }
  if is_entry {
    return cell.key.label.size + cell.value.size <= max_entry_size
  }

  cell.key.label.size <= max_entry_size and cell.value.size == tree.link_size
}

// Returns each row's id and size, in order of id.
pub fn Audit.check_table(edit self, checked: Table) -> List<(Int, Int)> {
  claim if succeeds { checked.is_sound(@store) }

  _ = @check_tree(checked.heads)
  _ = @check_tree(checked.tails)
  var reader = @store.reader()
  checked.row_sizes(edit reader) else fail damaged(checked.heads.root)
}
