// Folders, which are saved queries, and their notices.
part of livefolders

// A folder that doesn't exist is like one with this filter, which accepts nothing.
spec fn nothing() -> Filter { :any_of([]) }

spec fn Volume.filter_of(self, folder: Str) -> Filter {
  if @folders.by_name.get(folder) is some(found) { found.selection.wanted } else { nothing() }
}

// Whether these are the notices of a folder's change from one filter to another: one for each file
// that it gains or loses, under the file's name, and no others.
spec fn Volume.tells_of(self, notices: [Notice], folder: Str, was: Filter, now: Filter) -> Bool {
  ids = records.ids(@store)
  is_each_true = every notice in notices {
    notice.folder == folder
      and ids.has(notice.id)
      and @record_of(notice.id) is some(file)
      and file.value(record.name_id) == notice.name.bytes
      and was.accepts(file) == (notice.crossing == :left)
      and now.accepts(file) == (notice.crossing == :entered)
  }

  is_each_true and every id in ids {
    if @record_of(id) is some(file) and was.accepts(file) != now.accepts(file) {
      notices.count(notice => notice.id == id) == 1
    }
  }
}

// Whether the folder has gone from how it was before to how it is now, with just its notices added.
spec fn Volume.has_told(self, folder: Str, before: Volume) -> Bool {
  before.notices.is_prefix_of(@notices)
    and before.tells_of(
      @notices[before.notices.size..],
      folder,
      before.filter_of(folder),
      @filter_of(folder),
    )
}

// Saves a query as a folder, or gives a folder a new query. There's a notice for each file that
// this puts into the folder or takes out of it.
pub fn Volume.save_folder(edit self, name: Str, question: Query) fails Problem {
  claim if succeeds { @filter_of(name).means(question, @schema) }
  claim if succeeds and (old self).is_consistent() { @has_told(name, old self) }
  claim @folders.has_only_changed(name, old @folders)

  if name.is_empty() { fail Problem.empty_name }
  selection = Selection(question, @schema)
  @notices.append(@moves(name, @folders.by_name.get(name)?.selection, selection))
  position = @folders.put(name, question, selection)
  @restock(position)
  @store_folder(position)
}

// Runs the query of a folder with a limit, if too few of its first files are known.
fn Volume.restock(edit self, position: Int) {
  folder = @folders.by_name.value_at(position)
  Selection { wanted, order, limit } = folder.selection
  if limit is not some(most) or folder.leaders.is_stocked(most) { return }
  var reader = @store.reader(), effort = Effort {}
  capacity = shortlist.capacity(most)
  files = @first_matches(wanted, order, capacity, edit reader, edit effort)
  @folders.set_leaders(position, Shortlist { is_whole: capacity != files.size, files })
}

// Removes a folder, with a notice that each of its files has left. The files themselves stay.
pub fn Volume.remove_folder(edit self, name: Str) fails Problem {
  claim fails == not (old @folders).by_name.has(name)
  claim not @folders.by_name.has(name) and @folders.has_only_changed(name, old @folders)
  claim if succeeds and (old self).is_consistent() { @has_told(name, old self) }

  position = @folders.by_name.position(name) else fail Problem.no_such_folder(name)
  @notices.append(@moves(name, @folders.by_name.value_at(position).selection, none))

  // The last folder moves into the gap, on the disk as in memory.
  @folders.remove(name)
  folder_rows.remove(edit @store, @folders.by_name.size)
  if position < @folders.by_name.size { @store_folder(position) }
}

// Returns the notices of a folder's change. It has no selection before it's saved or after it's
// removed.
fn Volume.moves(self, folder: Str, was: read Selection?, now: read Selection?) -> List<Notice> {
  left = @only_in(was, now).map(entry => notice_of(folder, :left, entry))
  entered = @only_in(now, was).map(entry => notice_of(folder, :entered, entry))
  left + entered
}

fn notice_of(folder: Str, crossing: Crossing, entry: Entry) -> Notice {
  Notice { folder, crossing, id: entry.id, name: entry.name }
}

// Returns the files that are in the first selection and not the second, oldest first.
fn Volume.only_in(self, first: read Selection?, second: read Selection?) -> List<Entry> {
  inside = first else return []
  outside = second else return @members(inside)
  if inside.limit is none and outside.limit is none {
    return @search(filter.difference(inside.wanted, outside.wanted)).files
  }

  others = Set.of(@members(outside).map(entry => entry.id))
  @members(inside).filter(entry => not others.has(entry.id))
}

// Returns a selection's files, oldest first.
fn Volume.members(self, selection: Selection) -> List<Entry> {
  if selection.limit is none { return @search(selection.wanted).files }
  @search_ranked(selection).files.sorted_by(entry => entry.id)
}

// Returns the files that are in a folder now, in its order.
pub fn Volume.list(self, folder: Str) -> Answer fails Problem {
  claim fails == not @folders.by_name.has(folder)
  claim if succeeds and @is_consistent() {
    @is_selection(result.files, @folders.by_name[folder].selection)
  }

  @answer((@folders.by_name.get(folder) else fail Problem.no_such_folder(folder)).selection)
}

// Returns each folder's name and query, in order of name.
pub fn Volume.folders(self) -> List<(Text, Query)> {
  @folders.by_name.map((name, folder) => (name, folder.question)).sorted_by(pair => pair.0[..])
}

// Returns the notices since the last call, oldest first. They're kept in memory until they're
// taken.
pub fn Volume.take_notices(edit self) -> List<Notice> {
  claim result == old @notices and @notices.is_empty()

  @notices.take()
}
