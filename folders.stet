// Folders, which are saved queries, and their notices.
part of livefolders

spec fn Volume.selection_of(self, folder: Str) -> Selection? {
  @folders.by_name.get(folder)?.selection
}

// Whether a stored file is in a folder. One that doesn't exist has no selection, and no files.
spec fn Volume.is_in(self, folder: Selection?, id: Int, file: Record) -> Bool {
  selection = folder else return false
  if selection.limit is none {
    selection.wanted.accepts(file)
  } else {
    @selected(selection).any(listed => listed.id == id)
  }
}

// Whether these are the notices of a folder's change from one selection to another: one for each
// file that it loses and then each that it gains, oldest first and under the file's name, and no
// others.
spec fn Volume.tells_of(
  self,
  notices: [Notice],
  folder: Str,
  was: Selection?,
  now: Selection?,
) -> Bool {
  ids = records.ids(@store)
  is_each_true = every notice in notices {
    notice.folder == folder
      and ids.has(notice.id)
      and @record_of(notice.id) is some(file)
      and file.value(record.name_id) == notice.name.bytes
      and @is_in(was, notice.id, file) == (notice.crossing == :left)
      and @is_in(now, notice.id, file) == (notice.crossing == :entered)
  }

  are_in_order = every later in 0..notices.size {
    every earlier in 0..later {
      if notices[earlier].crossing == notices[later].crossing {
        notices[earlier].id < notices[later].id
      } else {
        notices[earlier].crossing == :left
      }
    }
  }

  is_each_true and are_in_order and every id in ids {
    if @record_of(id) is some(file) and @is_in(was, id, file) != @is_in(now, id, file) {
      notices.any(notice => notice.id == id)
    }
  }
}

// Whether these are just the files that are in the first folder and not the second, oldest first.
spec fn Volume.are_only_in(self, files: [Entry], first: Selection?, second: Selection?) -> Bool {
  is_each_true = every entry in files {
    records.ids(@store).has(entry.id)
      and @record_of(entry.id) is some(file)
      and file.value(record.name_id) == entry.name.bytes
      and @is_in(first, entry.id, file)
      and not @is_in(second, entry.id, file)
  }

  is_each_true
    and gather.are_rising(files.map(entry => entry.id))
    and every id in records.ids(@store) {
      if @record_of(id) is some(file) and @is_in(first, id, file) and not @is_in(second, id, file) {
        files.any(entry => entry.id == id)
      }
    }
}

// Whether the folder has gone from how it was before to how it is now, with just its notices added.
spec fn Volume.has_told(self, folder: Str, before: Volume) -> Bool {
  before.notices.is_prefix_of(@notices)
    and before.tells_of(
      @notices[before.notices.size..],
      folder,
      before.selection_of(folder),
      @selection_of(folder),
    )
}

// Saves a query as a folder, or gives a folder a new query. There's a notice for each file that
// this puts into the folder or takes out of it.
pub fn Volume.save_folder(edit self, name: Str, question: Query) fails Problem {
  claim if succeeds {
    @selection_of(name) is some(saved) and saved.means(question, @schema)
  }

  claim if succeeds and (old self).is_consistent() { @has_told(name, old self) }
  claim @folders.has_only_changed(name, old @folders)

  if name.is_empty() { fail Problem.empty_name }
  selection = Selection(question, @schema)
  @notices.append(@notices_of_change(name, @folders.by_name.get(name)?.selection, selection))
  position = @folders.put(name, question, selection)
  @refill(position)
  @store_folder(position)
}

// Refills each shortlist that can't tell what an edit that's about to be made does to its folder,
// and then returns the edit's effects. The others are left alone, even if they have no spare, since
// a refill may have to read every match.
fn Volume.prepare_folders(edit self, id: Int, before: Record?, after: Record?) -> Effects {
  claim @folders.is_prepared(old @folders, id, before, after)
  claim result == @folders.effects(id, before, after)

  effects = @folders.effects(id, before, after)
  unready =
    effects.limited.filter(at => not @folders.by_name.value_at(at).is_ready(id, before, after))
  if unready.is_empty() { return effects }
  for position in unready { @refill(position) }
  @folders.effects(id, before, after)
}

// Going on from a file takes a search for each key, so with more than this it's cheaper to start
// over.
const max_resumed_keys = 16

// Adds to the shortlist of a folder with a limit, if it has no spare. The search goes on from the
// last file that it holds, so that working through a folder passes each file only once.
fn Volume.refill(edit self, position: Int) {
  claim @folders.asks_as(old @folders)
    and @folders.has_only_changed(@folders.by_name.key_at(position), old @folders)

  // What it learns is right, and is enough for the next edit.
  claim if @is_consistent() and @folders.by_name.value_at(position).selection.limit is some(most) {
    Folder { selection, shortlist, .. } = @folders.by_name.value_at(position)
    matches = @matches_of(selection.wanted)
    shortlist.is_filled(most)
      and (not (old @folders).by_name.value_at(position).shortlist.leads(matches, selection.order)
        or shortlist.leads(matches, selection.order))
  }

  folder = @folders.by_name.value_at(position)
  Selection { wanted, order, limit } = folder.selection
  if limit is not some(most) or folder.shortlist.is_filled(most) { return }
  held = if order.size <= max_resumed_keys { folder.shortlist.files[..] } else { [] }
  room = Limit(shortlist.capacity(most) - held.size)
  more = if held.last() is some(last) {
    var search = Search(self, :time)
    search.matches_after(last, wanted, order, room)
  } else {
    var search = Search(self)
    search.first_matches(wanted, order, room)
  }

  proof if @is_consistent() {
    @matches_are_stored(wanted)
    if held.last() is some(last) and ranking.are_first(held, @matches_of(wanted), order) {
      ranking.first_go_on(
        held,
        more,
        @matches_of(wanted),
        @matches_behind(last, wanted, order),
        order,
        room,
      )
    }
  }

  @folders.set_shortlist(position, Shortlist { files: held + more, is_whole: more.size < room })
}

// Removes a folder, with a notice that each of its files has left. The files themselves stay.
pub fn Volume.remove_folder(edit self, name: Str) fails Problem {
  claim fails == not (old @folders).by_name.has(name)
  claim not @folders.by_name.has(name) and @folders.has_only_changed(name, old @folders)
  claim if succeeds and (old self).is_consistent() { @has_told(name, old self) }

  position = @folders.by_name.position(name) else fail Problem.no_such_folder(name)
  @notices.append(@notices_of_change(name, @folders.by_name.value_at(position).selection, none))

  // The last folder moves into the gap, on the disk as in memory.
  @folders.remove(name)
  folder_rows.remove(edit @store, @folders.by_name.size)
  if position < @folders.by_name.size { @store_folder(position) }
}

// Returns the notices of a folder's change. It has no selection before it's saved or after it's
// removed.
fn Volume.notices_of_change(
  self,
  folder: Str,
  was: read Selection?,
  now: read Selection?,
) -> List<Notice> {
  claim if @is_consistent() { @tells_of(result, folder, was, now) }

  left = @only_in(was, now).map(file => watch.notice_of(folder, :left, file.id, file.name))
  entered = @only_in(now, was).map(file => watch.notice_of(folder, :entered, file.id, file.name))
  left + entered
}

// Returns the files that are in the first selection and not the second, oldest first.
fn Volume.only_in(self, first: read Selection?, second: read Selection?) -> List<Entry> {
  claim if @is_consistent() { @are_only_in(result, first, second) }

  inside = first else return []
  outside = second else return @members(inside)
  if inside.limit is none and outside.limit is none {
    return @members(Selection { wanted: filter.difference(inside.wanted, outside.wanted) })
  }

  others = Set.of(@members(outside).map(entry => entry.id))
  @members(inside).filter(entry => not others.has(entry.id))
}

// Returns a selection's files, oldest first.
fn Volume.members(self, selection: Selection) -> List<Entry> {
  claim if @is_consistent() { @are_only_in(result, selection, none) }

  // With no limit, the order makes no difference to which files it has.
  if selection.limit is none {
    unordered = Selection { wanted: selection.wanted }
    proof if @is_consistent() { @selected_are_stored(unordered) }
    return @answer(unordered).files
  }

  proof if @is_consistent() { @selected_are_stored(selection) }
  @answer(selection).files.sorted_by(entry => entry.id)
}

// Returns the files that are in a folder now, in its order.
pub fn Volume.list(self, folder: Str) -> Answer fails Problem {
  claim fails == not @folders.by_name.has(folder)
  claim if succeeds and @is_consistent() {
    @is_selection(result.files, @folders.by_name[folder].selection)
  }

  @answer((@folders.by_name.get(folder) else fail Problem.no_such_folder(folder)).selection)
}

// Returns each folder's name and query, in order of name.
pub fn Volume.folders(self) -> List<(Text, Query)> {
  @folders.by_name.map((name, folder) => (name, folder.question)).sorted_by(pair => pair.0[..])
}

// Returns the notices since the last call, oldest first. They're kept in memory until they're
// taken.
pub fn Volume.take_notices(edit self) -> List<Notice> {
  claim result == old @notices and @notices.is_empty()

  @notices.take()
}
