// The saved folders, and which of them an edit moves a file into or out of.
//
// Nothing stores a folder's members, so there's no list that could go stale. An edit tests the
// file's old and new records with the same filter that lists the folder.
//
// It doesn't test every folder. One that asks for `topic = "nuclear"` is anchored to that value,
// and is only tested for a file that had it or has it.
import xxh
import ../files/record { AttributeId, Record }
import ./filter { Filter }
import ./query { Query }

pub type Crossing = entered | left

// `name` is the one that the file had while it was in the folder.
pub data Notice { folder: Text, crossing: Crossing, id: Int, name: Text }

// A hash of an attribute and a value. If two collide, a folder is just tested when it needn't be.
type Anchor = u64

// Every file counts as having this one, which is for folders that ask for no exact value.
const any_file: Anchor = 0

fn anchor(attribute: AttributeId, value: [u8]) -> Anchor { xxh.xxh64(value, u64(attribute)) }

// Each file in the folder has at least one of its anchors.
pub type Folder { pub readonly question: Query, pub readonly wanted: Filter, anchors: List<Anchor> }

pub type Folders {
  pub readonly by_name: Map<Text, Folder> = Map(),
  by_anchor: Map<Anchor, Set<Text>> = Map(),
}

pub fn Folders.new() -> Folders { Folders {} }

// Adds a folder at the end, or replaces one where it is, and returns its position.
pub fn Folders.put(edit self, name: Str, question: Query, wanted: Filter) -> Int {
  @release(name)
  anchors = @choose_anchors(wanted) else [any_file]
  for held in anchors { @by_anchor.get_or_insert(held, Set()).add(name) }
  @by_name[name] = Folder { question, wanted, anchors }
  @by_name.position(name) else panic("it was just put there")
}

// The last folder moves into the gap.
pub fn Folders.remove(edit self, name: Str) {
  @release(name)
  @by_name.swap_remove(name)
}

fn Folders.release(edit self, name: Str) {
  for held in (@by_name.get(name) else return).anchors {
    if edit @by_anchor.get(held) is some(names) {
      names.swap_remove(name)
      if names.is_empty() { @by_anchor.swap_remove(held) }
    }
  }
}

// Returns anchors of which each match has at least one. Given a choice, it takes those that the
// fewest folders have, so that folders don't pile up on a value that they all ask for.
fn Folders.choose_anchors(self, wanted: Filter) -> List<Anchor>? {
  claim terminates

  var anchors = List<Anchor>()
  match wanted {
    :within(attribute, allowed) if allowed.is_single() =>
      anchors.push(anchor(attribute, allowed.low))
    :any_of(parts) => for part in parts { anchors.append(try @choose_anchors(part)) }
    :all_of(parts) => {
      choices = parts.filter_map(part => @choose_anchors(part))
      anchors =
        try choices.min_by(choice => choice.sum(held => 1 + (@by_anchor.get(held)?.size else 0)))
    }
    :within(_, _) | :contains(_, _) | :none_of(_) => return none
  }

  anchors
}

// Returns the names of the folders that the file could be in before or after, in order.
fn Folders.concerned(self, before: Record?, after: Record?) -> List<Str> {
  from self

  var anchors: List<Anchor> = [any_file], names = List<Str>()
  for file in [before, after] {
    for field in (file else continue).fields() {
      anchors.push(anchor(field.attribute, field.value))
    }
  }

  anchors.sort()
  anchors.dedup()
  for held in anchors {
    for name in @by_anchor.get(held) else continue { names.push(name) }
  }

  names.sort()
  names.dedup()
  names
}

// A file that doesn't exist has no record, and is in no folder.
fn Folder.lists(self, file: Record?) -> Bool { file is some(found) and @wanted.matches(found) }

fn Folder.crossing(self, before: Record?, after: Record?) -> Crossing? {
  claim (result == :entered) == (not @lists(before) and @lists(after))
  claim (result == :left) == (@lists(before) and not @lists(after))

  was_in = @lists(before)
  if was_in == @lists(after) { none } else if was_in { :left } else { :entered }
}

// Returns the notices for one edit of one file, in order of their folders' names.
pub fn Folders.notices(self, id: Int, before: Record?, after: Record?) -> List<Notice> {
  // Nobody is told of a move that didn't happen.
  claim every notice in result {
    notice.id == id
      and @by_name.get(notice.folder) is some(folder)
      and folder.lists(before) == (notice.crossing == :left)
      and folder.lists(after) == (notice.crossing == :entered)
  }

  var found = List<Notice>()
  if @by_name.is_empty() { return found }
  for name in @concerned(before, after) {
    crossing = @by_name[name].crossing(before, after) else continue
    file = (if crossing == :left { before } else { after }) else panic("it's listed, so it exists")
    found.push(Notice { folder: name, crossing, id, name: file.name() })
  }

  found
}
