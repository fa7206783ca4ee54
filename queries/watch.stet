// The saved folders, and which of them an edit moves a file into or out of.
//
// An edit tests the file's old and new records with the same filter that lists the folder. Only a
// folder with a limit needs more than that, and keeps a shortlist of its first files.
//
// It doesn't test every folder. One that asks for `topic = "nuclear"` is anchored to that value,
// and is only tested for a file that had it or has it.
import xxh
import ../files/record { AttributeId, Record, Stored }
import ../files/schema { Schema }
import ./filter { Filter }
import ./query { Query }
import ./ranking { Limit, Selection }
import ./shortlist { Moves, Shortlist }

pub type Crossing = entered | left

// `name` is the one that the file had while it was in the folder.
pub data Notice { folder: Text, crossing: Crossing, id: Int, name: Text }

pub fn notice_of(folder: Str, crossing: Crossing, id: Int, name: Str) -> Notice {
  Notice { folder, crossing, id, name }
}

// A hash of an attribute and a value. If two collide, a folder is just tested when it needn't be.
type Anchor = u64

// Every file counts as having this one, which is for folders that ask for no exact value.
const any_file: Anchor = 0

fn anchor(attribute: AttributeId, value: [u8]) -> Anchor { xxh.xxh64(value, u64(attribute)) }

spec fn has_anchor(file: Record, held: Anchor) -> Bool {
  held == any_file
    or any field in file.spelled() { held == xxh.xxh64_spec(field.value, u64(field.attribute)) }
}

// Whether each file that the filter accepts has at least one of the anchors.
spec fn is_anchored(wanted: Filter, anchors: [Anchor]) -> Bool {
  every file: Record {
    if wanted.accepts(file) {
      any held in anchors { has_anchor(file, held) }
    }
  }
}

pub type Folder {
  pub readonly question: Query,
  pub readonly selection: Selection,
  pub readonly shortlist: Shortlist = Shortlist {},
  anchors: List<Anchor>,
}
  claim is_anchored(@selection.wanted, @anchors)

type NamesByAnchor = Map<Anchor, Set<Text>>

spec fn is_filed(by_anchor: NamesByAnchor, held: Anchor, name: Str) -> Bool {
  by_anchor.get(held) is some(names) and names.has(name)
}

pub type Folders {
  pub readonly by_name: Map<Text, Folder> = Map(),
  by_anchor: NamesByAnchor = Map(),
}
  // Each folder can be found from each of its anchors.
  claim every name, folder in @by_name {
    every held in folder.anchors { is_filed(@by_anchor, held, name) }
  }

pub spec fn Folders.has_only_changed(self, name: Str, before: Folders) -> Bool {
  every other: Text {
    other == name or identical(@by_name.get(other), before.by_name.get(other))
  }
}

// Whether it has the same folders, with the same queries.
pub spec fn Folders.asks_as(self, before: Folders) -> Bool {
  @by_name.size == before.by_name.size and every at in 0..@by_name.size {
    (folder, earlier) = (@by_name.value_at(at), before.by_name.value_at(at))
    @by_name.key_at(at) == before.by_name.key_at(at)
      and identical(folder.question, earlier.question)
      and identical(folder.selection, earlier.selection)
  }
}

// Whether it has the same folders, and only those that weren't ready for the edit were refilled.
pub spec fn Folders.is_prepared(
  self,
  earlier: Folders,
  id: Int,
  before: Record?,
  after: Record?,
) -> Bool {
  @asks_as(earlier) and every at in 0..@by_name.size {
    not earlier.by_name.value_at(at).is_ready(id, before, after)
      or @by_name.value_at(at).shortlist == earlier.by_name.value_at(at).shortlist
  }
}

// Whether it has the same folders, with their queries as they were written.
pub spec fn Folders.has_questions_of(self, before: Folders) -> Bool {
  @by_name.size == before.by_name.size and every at in 0..@by_name.size {
    @by_name.key_at(at) == before.by_name.key_at(at)
      and identical(@by_name.value_at(at).question, before.by_name.value_at(at).question)
  }
}

// Whether each folder selects what its query means, in a volume with these attributes.
pub spec fn Folders.mean_their_questions(self, attributes: Schema) -> Bool {
  every _, folder in @by_name { folder.selection.means(folder.question, attributes) }
}

pub fn Folders.new() -> Folders { Folders {} }

// Adds a folder at the end, or replaces one where it is, and returns its position. Its shortlist
// starts empty, and is refilled by the first edit that needs it, if not before.
pub fn Folders.put(edit self, name: Str, question: Query, selection: Selection) -> Int {
  claim @by_name.get(name) is some(folder)
    and identical(folder.question, question)
    and identical(folder.selection, selection)
  claim @has_only_changed(name, old self) and @by_name.position(name) == result

  if @by_name.get(name) is some(replaced) { release(edit @by_anchor, name, replaced.anchors) }
  anchors = choose_anchors(selection.wanted, @by_anchor) else [any_file]
  hold(edit @by_anchor, name, anchors)
  @by_name[name] = Folder { question, selection, anchors }
  @by_name.position(name) else panic("it was just put there")
}

// The last folder moves into the gap.
pub fn Folders.remove(edit self, name: Str) {
  claim not @by_name.has(name)
  claim @has_only_changed(name, old self)

  if @by_name.swap_remove(name) is some(removed) { release(edit @by_anchor, name, removed.anchors) }
}

pub fn Folders.set_shortlist(edit self, position: Int, take shortlist: Shortlist) {
  claim @asks_as(old self) and @has_only_changed(@by_name.key_at(position), old self)
  claim @by_name.value_at(position).shortlist == old shortlist

  @by_name.value_at(position).shortlist = shortlist
}

// Whether a folder's shortlist is enough to tell what one edit of one file does to it.
pub fn Folder.is_ready(self, id: Int, before: Record?, after: Record?) -> Bool {
  limit = @selection.limit else return true

  // The shortlist asks this too, but asking first saves testing and copying the file's records.
  if @shortlist.is_filled(limit) { return true }
  @shortlist.is_ready(@selection.order, limit, @entrant(id, before), @entrant(id, after))
}

// Brings the shortlist of a folder with a limit up to date with one edit of one file.
pub fn Folders.follow(edit self, position: Int, id: Int, before: Record?, after: Record?) {
  claim @asks_as(old self) and @has_only_changed(@by_name.key_at(position), old self)

  edit folder = @by_name.value_at(position)
  limit = folder.selection.limit else panic("only a folder with a limit has a shortlist")
  (was, now) = (folder.entrant(id, before), folder.entrant(id, after))
  folder.shortlist.follow(folder.selection.order, limit, was, now)
}

// Returns the first by name of the folders whose queries mention the attribute.
pub fn Folders.first_using(self, attribute: Str) -> Text? {
  users = @by_name.filter_map((name, folder) => {
    if folder.question.mentions(attribute) { name } else { none }
  })

  users.min()
}

// Follows the removal of an attribute that no folder uses, which renumbers the `remaining` ones.
// Each folder has the same files as before, so no query has to be run.
pub fn Folders.renumber(edit self, removed: AttributeId, remaining: Schema) {
  claim @has_questions_of(old self) and @mean_their_questions(remaining)

  for position in 0..@by_name.size {
    invariant @has_questions_of(old self)
    invariant every at in 0..position {
      @by_name.value_at(at).selection.means(@by_name.value_at(at).question, remaining)
    }

    name = copy @by_name.key_at(position)
    var Folder { question, shortlist, .. } = copy @by_name.value_at(position)
    selection = Selection(question, remaining) catch _ { panic("no folder uses the attribute") }
    for edit file in shortlist.files { file.bytes = file.record().without(removed) }
    @set_shortlist(@put(name, question, selection), shortlist)
  }
}

fn hold(edit by_anchor: NamesByAnchor, name: Str, anchors: [Anchor]) {
  claim every held in anchors { is_filed(by_anchor, held, name) }
  claim keeps_others(old by_anchor, by_anchor, name)

  for done, held in anchors {
    invariant every each in anchors[..done] { is_filed(by_anchor, each, name) }
    invariant keeps_others(old by_anchor, by_anchor, name)

    by_anchor.get_or_insert(held, Set()).add(name)
  }
}

fn release(edit by_anchor: NamesByAnchor, name: Str, anchors: [Anchor]) {
  claim keeps_others(old by_anchor, by_anchor, name)

  for held in anchors {
    invariant keeps_others(old by_anchor, by_anchor, name)

    if edit by_anchor.get(held) is some(names) {
      names.swap_remove(name)
      if names.is_empty() { by_anchor.swap_remove(held) }
    }
  }
}

spec fn keeps_others(before: NamesByAnchor, after: NamesByAnchor, name: Str) -> Bool {
  every held: Anchor {
    every other: Text {
      if other != name and is_filed(before, held, other) { is_filed(after, held, other) }
    }
  }
}

// Returns anchors of which each match has at least one. Given a choice, it takes those that the
// fewest folders have, so that folders don't pile up on a value that they all ask for.
fn choose_anchors(wanted: Filter, by_anchor: NamesByAnchor) -> List<Anchor>? {
  claim if result is some(anchors) { is_anchored(wanted, anchors) }
  claim terminates

  var anchors = List<Anchor>()
  match wanted {
    :within(attribute, allowed) if allowed.parts.all(part => part.is_single()) =>
      anchors = allowed.parts.map(part => anchor(attribute, part.low))
    :any_of(parts) => for part in parts { anchors.append(try choose_anchors(part, by_anchor)) }
    :all_of(parts) => {
      choices = parts.filter_map(part => choose_anchors(part, by_anchor))
      anchors =
        try choices.min_by(choice => choice.sum(held => 1 + (by_anchor.get(held)?.size else 0)))

      // A match meets every part, so any one part's anchors will do.
      prove any part in parts { is_anchored(part, anchors) }
    }
    :within(_, _) | :not_within(_, _) | :contains(_, _) | :not_contains(_, _) => return none
  }

  anchors
}

// Adds the anchors of a file's values.
fn add_anchors(edit anchors: List<Anchor>, file: Record) {
  claim every held in old anchors { anchors.has(held) }
  claim every held: Anchor {
    if has_anchor(file, held) and held != any_file { anchors.has(held) }
  }

  for field in file.fields() { anchors.push(anchor(field.attribute, field.value)) }
}

// Returns the names of the folders that the file could be in before or after, in order.
fn Folders.concerned(self, before: Record?, after: Record?) -> List<Str> {
  from self

  claim every name, folder in @by_name {
    if folder.lists(before) or folder.lists(after) { result.has(name) }
  }

  claim every later in 0..result.size {
    every earlier in 0..later { result[earlier] < result[later] }
  }

  var anchors: List<Anchor> = [any_file], names = List<Str>()
  if before is some(file) { add_anchors(edit anchors, file) }
  if after is some(file) { add_anchors(edit anchors, file) }
  spec unsorted = anchors
  anchors.sort()
  anchors.dedup()
  prove every name, folder in @by_name {
    if folder.lists(before) or folder.lists(after) {
      any held in anchors { is_filed(@by_anchor, held, name) }
    }
  } by {
    if (if folder.lists(before) { before } else { after }) is some(file) {
      if folder.anchors.first_where(held => has_anchor(file, held)) is some(held) {
        prove unsorted.has(held)
        prove anchors.has(held) and is_filed(@by_anchor, held, name)
      }
    }
  }

  for done, held in anchors {
    invariant every each in anchors[..done] {
      every name: Text {
        if is_filed(@by_anchor, each, name) { names.has(name) }
      }
    }

    spec earlier = names
    filed = @by_anchor.get(held) else continue
    for name in filed {
      invariant every each in earlier { names.has(each) }
      invariant every each in filed { _rest.has(each) or names.has(each) }

      names.push(name)
    }
  }

  names.sort()
  names.dedup()
  names
}

// Whether it would list the file if it had no limit. A file that doesn't exist has no record.
spec fn Folder.lists(self, file: Record?) -> Bool {
  file is some(found) and @selection.wanted.accepts(found)
}

fn Folder.matches(self, file: Record?) -> Bool {
  file is some(found) and @selection.wanted.matches(found)
}

fn Folder.crossing(self, before: Record?, after: Record?) -> Crossing? {
  claim (result == :entered) == (not @lists(before) and @lists(after))
  claim (result == :left) == (@lists(before) and not @lists(after))

  was_in = @matches(before)
  if was_in == @matches(after) { none } else if was_in { :left } else { :entered }
}

// Returns the file if it meets the folder's condition.
fn Folder.entrant(self, id: Int, file: Record?) -> Stored? {
  claim if result is some(found) {
    @lists(file) and found.id == id and file == found.record()
  } else {
    not @lists(file)
  }

  if @matches(file) { Stored { id, bytes: (try file).bytes } } else { none }
}

// Returns who leaves and enters a folder with a limit.
fn Folder.moves(self, limit: Limit, id: Int, before: Record?, after: Record?) -> Moves {
  @shortlist.moves(@selection.order, limit, @entrant(id, before), @entrant(id, after))
}

// The notices for one edit of one file, in order of their folders' names, and the positions of the
// folders with a limit that have to follow it.
pub data Effects { notices: List<Notice> = [], limited: List<Int> = [] }

pub fn Folders.effects(self, id: Int, before: Record?, after: Record?) -> Effects {
  // Nobody is told of a move that didn't happen.
  claim every notice in result.notices {
    @by_name.get(notice.folder) is some(folder)
      and if folder.selection.limit is some(limit) {
        moves = folder.moves(limit, id, before, after)
        (if notice.crossing == :left { moves.left } else { moves.entered }) is some(file)
          and notice.id == file.id
          and notice.name == file.record().name()
      } else {
        notice.id == id
          and folder.lists(before) == (notice.crossing == :left)
          and folder.lists(after) == (notice.crossing == :entered)
          and (if notice.crossing == :left { before } else { after }) is some(file)
          and notice.name == file.name()
      }
  }

  // No move goes untold.
  claim every name, folder in @by_name { result.tells_all(name, folder, id, before, after) }

  // Leaving comes before entering, and the folders' names only rise, so nothing is told twice.
  claim every later in 0..result.notices.size {
    every earlier in 0..later { result.notices[earlier].is_before(result.notices[later]) }
  }

  var found = Effects {}
  if @by_name.is_empty() { return found }
  names = @concerned(before, after)
  for done, name in names {
    invariant every each in names[..done] {
      if @by_name.get(each) is some(folder) { found.tells_all(each, folder, id, before, after) }
    }

    invariant every notice in found.notices {
      every each in names[done..] { notice.folder < each }
    }

    position = @by_name.position(name) else panic("only saved folders have anchors")
    folder = @by_name.value_at(position)
    if folder.selection.limit is some(limit) {
      if not folder.matches(before) and not folder.matches(after) { continue }
      found.limited.push(position)
      moves = folder.moves(limit, id, before, after)
      if moves.left is some(file) {
        found.notices.push(notice_of(name, :left, file.id, file.record().name()))
      }

      if moves.entered is some(file) {
        found.notices.push(notice_of(name, :entered, file.id, file.record().name()))
      }
    } else if folder.crossing(before, after) is some(crossing) {
      file =
        (if crossing == :left { before } else { after }) else panic("it's listed, so it exists")
      found.notices.push(notice_of(name, crossing, id, file.name()))
    }
  }

  found
}

spec fn Effects.tells_all(
  self,
  name: Str,
  folder: Folder,
  id: Int,
  before: Record?,
  after: Record?,
) -> Bool {
  limit = folder.selection.limit
    else return folder.lists(before) == folder.lists(after)
      or any notice in @notices { notice.folder == name }

  moves = folder.moves(limit, id, before, after)
  (moves.left is none
      or any notice in @notices { notice.folder == name and notice.crossing == :left })
    and (moves.entered is none
      or any notice in @notices { notice.folder == name and notice.crossing == :entered })
}

spec fn Notice.is_before(self, other: Notice) -> Bool {
  @folder < other.folder
    or (@folder == other.folder and @crossing == :left and other.crossing == :entered)
}
