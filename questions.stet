// Asking a volume which files match a query, and what the answer has to be.
part of livefolders

// Reads a query such as `side = "against" and year >= 2024`. To put someone else's text in a query,
// build the Query from its cases and not from a string.
pub fn parse(text: Str) -> Query fails ParseError { syntax.parse(text) }

pub data Entry { id: Int, name: Text }

// The files that match, in the query's order or else oldest first, and what it took to find them.
// `indexes` are those that gave candidates, starting with the first to be read. It's empty if
// only a scan did.
pub data Answer {
  files: List<Entry> = [],
  indexes: List<Text> = [],
  files_tested: Int = 0,
  blocks_read: Size = 0,
}

// No list can be longer than 2^48, so a row that is could never be read.
spec fn Volume.record_of(self, id: Int) -> Record? {
  bytes = try records.row(@store, id)
  if bytes.size <= 1 << 48 { Record { bytes } } else { none }
}

spec fn Volume.is_in_indexes(self, id: Int) -> Bool {
  not (@record_of(id) is some(file) and not @schema.indexes(@store, id, file))
}

// Whether the table of records is sound, and every index lists each file that has its attribute.
// `mount` is proved to check this. That edits keep it is only tested.
spec fn Volume.is_consistent(self) -> Bool {
  records.is_sound(@store) and every id in records.ids(@store) { @is_in_indexes(id) }
}

// The stored files that a filter accepts, oldest first.
spec fn Volume.matches_of(self, wanted: Filter) -> [Stored] {
  opaque
  records.ids(@store)
    .filter(id => @record_of(id) is some(file) and wanted.accepts(file))
    .map(id => Stored { id, bytes: @record_of(id)?.bytes else [] })
}

// What testing every file would find, put in any order that's asked for and cut off at any limit.
spec fn Volume.selected(self, selection: Selection) -> [Stored] {
  ranking.top(@matches_of(selection.wanted), selection.order, selection.limit)
}

// Whether they're just the selected files, in their order and under their names.
spec fn Volume.is_selection(self, entries: [Entry], selection: Selection) -> Bool {
  stand_for(entries, @selected(selection))
}

// Whether these are the files that the query is true of, going by the values that they store.
spec fn Volume.is_answer(self, files: [Entry], question: Query) -> Bool {
  every id in records.ids(@store) {
    every named: Map<Text, Value> {
      if @record_of(id) is some(file) and @schema.stores(file, named) {
        files.any(entry => entry.id == id) == question.is_true_of(named)
      }
    }
  }
}

// Answers a query, starting from its most selective index.
pub fn Volume.find(self, question: Query) -> Answer fails Problem {
  claim if succeeds and @is_consistent() {
    selection = Selection(question, @schema)
    @is_selection(result.files, selection)
      and (not selection.is_plain() or @is_answer(result.files, question))
  }

  selection = Selection(question, @schema)
  answer = @answer(selection)
  proof if @is_consistent() {
    @plain_selection_is_answer(answer.files, selection, question)
  }

  answer
}

// Answers a query by testing every file, with no index.
pub fn Volume.scan(self, question: Query) -> Answer fails Problem {
  claim if succeeds and @is_consistent() {
    selection = Selection(question, @schema)
    @is_selection(result.files, selection)
      and (not selection.is_plain() or @is_answer(result.files, question))
  }

  selection = Selection(question, @schema)
  Selection { wanted, order, limit } = selection
  var search = Search(self)
  files = if selection.is_plain() {
    search.oldest_matches<Entry>(wanted, none, none, none)
  } else {
    entries_of(search.sort_matches(wanted, none, order, limit))
  }

  proof if @is_consistent() {
    @only_top_is_selected(selection)
    @plain_selection_is_answer(files, selection, question)
  }

  search.report(files)
}

// Whichever indexes there are, they give the answer of a scan, which reads none.
pub proof fn indexes_change_no_answer(volume: Volume, question: Query) {
  require volume.is_consistent()

  claim if volume.find(question) returns found and volume.scan(question) returns scanned {
    found.files == scanned.files
  }
}

fn Volume.answer(self, selection: Selection) -> Answer {
  claim if @is_consistent() { @is_selection(result.files, selection) }

  Selection { wanted, order, limit } = selection
  var search = Search(self)
  files = if selection.is_plain() {
    search.oldest_matches<Entry>(wanted, search.plan_for(wanted), none, none)
  } else {
    entries_of(search.first_matches(wanted, order, limit))
  }

  proof if @is_consistent() { @only_top_is_selected(selection) }
  search.report(files)
}

fn entries_of(files: [Stored]) -> List<Entry> {
  files.map(file => Entry.of(file.id, file.record()))
}
