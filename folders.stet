// Folders, which are saved queries, and their notices.
part of livefolders

// A folder that doesn't exist is like one with this filter, which accepts nothing.
spec fn nothing() -> Filter { :any_of([]) }

spec fn Volume.filter_of(self, folder: Str) -> Filter {
  if @folders.by_name.get(folder) is some(found) { found.wanted } else { nothing() }
}

// Whether these are the notices of a folder's change from one filter to another: one for each file
// that it gains or loses, under the file's name, and no others.
spec fn Volume.tells_of(self, notices: [Notice], folder: Str, was: Filter, now: Filter) -> Bool {
  ids = records.ids(@store)
  is_each_true = every notice in notices {
    notice.folder == folder
      and ids.has(notice.id)
      and @record_of(notice.id) is some(file)
      and file.value(record.name_id) == notice.name.bytes
      and was.accepts(file) == (notice.crossing == :left)
      and now.accepts(file) == (notice.crossing == :entered)
  }

  is_each_true and every id in ids {
    if @record_of(id) is some(file) and was.accepts(file) != now.accepts(file) {
      notices.count(notice => notice.id == id) == 1
    }
  }
}

// Whether the folder has gone from how it was before to how it is now, with just its notices added.
spec fn Volume.has_told(self, folder: Str, before: Volume) -> Bool {
  before.notices.is_prefix_of(@notices)
    and before.tells_of(
      @notices[before.notices.size..],
      folder,
      before.filter_of(folder),
      @filter_of(folder),
    )
}

// Saves a query as a folder, or gives a folder a new query. There's a notice for each file that
// this puts into the folder or takes out of it.
pub fn Volume.save_folder(edit self, name: Str, question: Query) fails Problem {
  claim if succeeds { @filter_of(name).means(question, @schema) }
  claim if succeeds and (old self).is_consistent() { @has_told(name, old self) }
  claim @folders.has_only_changed(name, old @folders)

  if name.is_empty() { fail Problem.empty_name }
  wanted = Filter(question, @schema)
  ranked = Ranking(question, @schema)
  @notices.append(@moves(name, @folders.by_name.get(name)?.wanted, wanted))
  @store_folder(@folders.put(name, question, wanted, ranked))
}

// Removes a folder, with a notice that each of its files has left. The files themselves stay.
pub fn Volume.remove_folder(edit self, name: Str) fails Problem {
  claim fails == not (old @folders).by_name.has(name)
  claim not @folders.by_name.has(name) and @folders.has_only_changed(name, old @folders)
  claim if succeeds and (old self).is_consistent() { @has_told(name, old self) }

  position = @folders.by_name.position(name) else fail Problem.no_such_folder(name)
  @notices.append(@moves(name, @folders.by_name.value_at(position).wanted, none))

  // The last folder moves into the gap, on the disk as in memory.
  @folders.remove(name)
  folder_rows.remove(edit @store, @folders.by_name.size)
  if position < @folders.by_name.size { @store_folder(position) }
}

// Returns the notices of a folder's change. It has no filter before it's saved or after it's
// removed.
fn Volume.moves(self, folder: Str, was: read Filter?, now: read Filter?) -> List<Notice> {
  claim if @is_consistent() {
    @tells_of(result, folder, was else nothing(), now else nothing())
  }

  left = @announce(folder, :left, was, now)
  entered = @announce(folder, :entered, now, was)
  left + entered
}

// Returns a notice for each file that's in the first filter and not the second.
fn Volume.announce(
  self,
  folder: Str,
  crossing: Crossing,
  first: read Filter?,
  second: read Filter?,
) -> List<Notice> {
  claim if @is_consistent() {
    every notice in result {
      notice.folder == folder
        and notice.crossing == crossing
        and records.ids(@store).has(notice.id)
        and @record_of(notice.id) is some(file)
        and file.value(record.name_id) == notice.name.bytes
        and is_only_in(file, first, second)
    }
  }

  claim every id in records.ids(@store) {
    if @is_consistent() and @record_of(id) is some(file) {
      result.count(notice => notice.id == id) == Int(is_only_in(file, first, second))
    }
  }

  inside = first else return []
  wanted = if second is some(outside) { filter.difference(inside, outside) } else { inside }
  found = @search(wanted).files
  proof if @is_consistent() { @each_match_is_listed_once(found, wanted) }
  found.map(entry => Notice { folder, crossing, id: entry.id, name: entry.name })
}

spec fn is_only_in(file: Record, first: Filter?, second: Filter?) -> Bool {
  (first else nothing()).accepts(file) and not (second else nothing()).accepts(file)
}

// Returns the files that are in a folder now, in its order.
pub fn Volume.list(self, folder: Str) -> Answer fails Problem {
  claim fails == not @folders.by_name.has(folder)
  claim if succeeds and @is_consistent() {
    @is_listing(result.files, @folders.by_name[folder].wanted)
  }

  found = @folders.by_name.get(folder) else fail Problem.no_such_folder(folder)
  @answer(found.wanted, found.ranked)
}

// Returns each folder's name and query, in order of name.
pub fn Volume.folders(self) -> List<(Text, Query)> {
  @folders.by_name.map((name, folder) => (name, folder.question)).sorted_by(pair => pair.0[..])
}

// Returns the notices since the last call, oldest first. They're kept in memory until they're
// taken.
pub fn Volume.take_notices(edit self) -> List<Notice> {
  claim result == old @notices and @notices.is_empty()

  @notices.take()
}
