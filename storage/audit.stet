// Checks the structure of a disk that came from outside. The code that uses trees and tables trusts
// them, so whatever it relies on has to be checked here.
import ./disk { Block, Damaged, Disk }
import ./page { Key, Page }
import ./table { Table }
import ./tree { Tree }

// A tree has to double in size to gain a level, so none gets this high.
const max_level = 64

// Each block has to belong to exactly one thing. A disk whose trees share one would damage itself.
pub type Audit { store: read Disk, is_claimed: List<Bool> }

pub fn Audit.new(store: read Disk) -> Audit {
  Audit { store, is_claimed: List.filled_by(store.block_count(), block => block == 0) }
}

fn Audit.claim_block(edit self, block: Block) {
  if block >= @is_claimed.size or @is_claimed[block] {
    fail Damaged { what: "the link to block {block}" }
  }

  @is_claimed[block] = true
}

// Checks that the blocks that no tree has are the free ones.
pub fn Audit.finish(edit self) {
  var free = @store.first_free()
  while free != 0 {
    @claim_block(free)
    free = @store.next_free(free) else fail Damaged { what: "free block {free}" }
  }

  if @is_claimed.has(false) { fail Damaged { what: "the list of free blocks" } }
}

// Returns the number of entries.
pub fn Audit.check_tree(edit self, checked: Tree) -> Int {
  @check_node(checked.root, none, Key { label: [], number: 0 }, none)
}

// The block's keys have to be from `low` up to `high`. A root has no parent.
fn Audit.check_node(edit self, block: Block, parent_level: Int?, low: Key, high: Key?) -> Int {
  @claim_block(block)
  node = Page { bytes: @store.block(block) }
  if not is_sound(node, parent_level, tree.max_entry_size(@store.block_size)) {
    fail damaged(block)
  }

  var entries = 0
  for slot in 0..node.count() {
    end: Key? = if slot + 1 < node.count() { node.key(slot + 1) } else { high }
    if node.is_leaf() {
      key = node.key(slot)
      if key.is_before(low) or (end is some(next) and not key.is_before(next)) {
        fail damaged(block)
      }

      entries += 1
    } else {
      link = tree.link_at(node, slot)
      start = if slot == 0 { low } else { node.key(slot) }

      // allow(may-not-terminate): each call is one level nearer the leaves, from below max_level.
      if @check_node(link.block, node.level(), start, end) != link.entries { fail damaged(block) }
      entries += link.entries
    }
  }

  entries
}

fn damaged(block: Block) -> Damaged { Damaged { what: "block {block}" } }

fn is_sound(node: Page, parent_level: Int?, max_entry_size: Int) -> Bool {
  if not node.is_well_formed() { return false }
  fits_its_place = if parent_level is some(above) {
    node.level() == above - 1 and node.count() >= 1
  } else {
    node.is_leaf() or (node.level() < max_level and node.count() >= 2)
  }

  fits_its_place and every slot in 0..node.count() {
    is_sound_cell(node.cell(slot), node.is_leaf(), max_entry_size)
  }
}

fn is_sound_cell(cell: page.Cell, is_entry: Bool, max_entry_size: Int) -> Bool {
  if Size.of(cell.key.number) is none { return false }
  if is_entry {
    return cell.key.label.size + cell.value.size <= max_entry_size
  }

  cell.key.label.size <= max_entry_size and cell.value.size == tree.link_size
}

// Returns each row's id and size, in order of id.
pub fn Audit.check_table(edit self, checked: Table) -> List<(Int, Int)> {
  _ = @check_tree(checked.heads)
  _ = @check_tree(checked.tails)
  var reader = @store.reader()
  checked.row_sizes(edit reader) else fail damaged(checked.heads.root)
}
