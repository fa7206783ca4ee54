// Folders, which are saved queries, and their notices.
part of livefolders

// Saves a query as a folder, or gives a folder a new query. There's a notice for each file that
// this puts into the folder or takes out of it.
pub fn Volume.save_folder(edit self, name: Str, question: Query) fails Problem {
  if name.is_empty() { fail Problem.empty_name }
  wanted = Filter(question, @schema)
  if @folders.by_name.get(name) is some(replaced) {
    was_wanted = copy replaced.wanted
    @announce(name, :left, filter.difference(was_wanted, wanted))
    @announce(name, :entered, filter.difference(wanted, was_wanted))
  } else {
    @announce(name, :entered, wanted)
  }

  @store_folder(@folders.put(name, question, wanted))
}

// Removes a folder, with a notice that each of its files has left. The files themselves stay.
pub fn Volume.remove_folder(edit self, name: Str) fails Problem {
  position = @folders.by_name.position(name) else fail Problem.no_such_folder(name)
  @announce(name, :left, @folders.by_name.value_at(position).wanted)

  // The last folder moves into the gap, on the disk as in memory.
  @folders.remove(name)
  folder_rows.remove(edit @store, @folders.by_name.size)
  if position < @folders.by_name.size { @store_folder(position) }
}

fn Volume.announce(edit self, folder: Str, crossing: Crossing, wanted: Filter) {
  for Entry { id, name } in @search(wanted).files {
    @notices.push(Notice { folder, crossing, id, name })
  }
}

// Returns the files that are in a folder now.
pub fn Volume.list(self, folder: Str) -> Answer fails Problem {
  claim fails == not @folders.by_name.has(folder)
  claim if succeeds and @is_consistent() {
    @is_listing(result.files, @folders.by_name[folder].wanted)
  }

  @search((@folders.by_name.get(folder) else fail Problem.no_such_folder(folder)).wanted)
}

// Returns each folder's name and query, in order of name.
pub fn Volume.folders(self) -> List<(Text, Query)> {
  @folders.by_name.map((name, folder) => (name, folder.question)).sorted_by(pair => pair.0[..])
}

// Returns the notices since the last call, oldest first. They're kept in memory until they're
// taken.
pub fn Volume.take_notices(edit self) -> List<Notice> { @notices.take() }
