// Asking a volume which files match a query, and the indexes that make that cheap.
part of livefolders

// Reads a query such as `side = "against" and year >= 2024`. To put someone else's text in a query,
// build the Query from its cases and not from a string.
pub fn parse(text: Str) -> Query fails ParseError { syntax.parse(text) }

pub data Entry { id: Int, name: Text }

// The files that match, in the query's order or else oldest first, and what it took to find them.
// `indexes` are those that gave candidates, starting with the first to be read. It's empty if
// only a scan did.
pub data Answer {
  files: List<Entry> = [],
  indexes: List<Text> = [],
  files_tested: Int = 0,
  blocks_read: Size = 0,
}

// No list can be longer than 2^48, so a row that is could never be read.
spec fn Volume.record_of(self, id: Int) -> Record? {
  bytes = try records.row(@store, id)
  if bytes.size <= 1 << 48 { Record { bytes } } else { none }
}

spec fn Volume.is_in_indexes(self, id: Int) -> Bool {
  not (@record_of(id) is some(file) and not @schema.indexes(@store, id, file))
}

// Whether the table of records is sound, and every index lists each file that has its attribute.
// `mount` is proved to check this. That edits keep it is only tested.
spec fn Volume.is_consistent(self) -> Bool {
  records.is_sound(@store) and every id in records.ids(@store) { @is_in_indexes(id) }
}

spec fn Volume.matching(self, wanted: Filter, ids: [Int]) -> [Int] {
  ids.filter(id => @record_of(id) is some(file) and wanted.accepts(file))
}

// Whether these are just the matches among some ids, in their order and under their names.
spec fn Volume.are_matches(self, files: [Entry], wanted: Filter, ids: [Int]) -> Bool {
  files.map(entry => entry.id) == @matching(wanted, ids) and every entry in files {
    @record_of(entry.id) is some(file) and file.value(record.name_id) == entry.name.bytes
  }
}

// Whether these are what testing every file would find.
spec fn Volume.is_listing(self, files: [Entry], wanted: Filter) -> Bool {
  @are_matches(files, wanted, records.ids(@store))
}

// Whether these are what testing every file would find, put in any order that's asked for and cut
// off at any limit.
spec fn Volume.is_selection(self, files: [Entry], selection: Selection) -> Bool {
  if selection.is_plain() {
    @is_listing(files, selection.wanted)
  } else {
    are_entries_of(files, @selected(selection))
  }
}

// Whether these are the files that the query is true of, going by the values that they store.
spec fn Volume.is_answer(self, files: [Entry], question: Query) -> Bool {
  every id in records.ids(@store) {
    every named: Map<Text, Value> {
      if @record_of(id) is some(file) and @schema.stores(file, named) {
        files.any(entry => entry.id == id) == question.is_true_of(named)
      }
    }
  }
}

fn Answer.consider(edit self, wanted: Filter, id: Int, file: Record) {
  claim has_considered(old @files, @files, wanted, id, file)

  @files_tested += 1
  if wanted.matches(file) { @files.push(Entry { id, name: file.name() }) }
}

// Answers a query, starting from its most selective index.
pub fn Volume.find(self, question: Query) -> Answer fails Problem {
  claim if succeeds and @is_consistent() {
    selection = Selection(question, @schema)
    @is_selection(result.files, selection)
      and (not selection.is_plain() or @is_answer(result.files, question))
  }

  @answer(Selection(question, @schema))
}

// Answers a query by testing every file, with no index.
pub fn Volume.scan(self, question: Query) -> Answer fails Problem {
  claim if succeeds and @is_consistent() {
    selection = Selection(question, @schema)
    @is_selection(result.files, selection)
      and (not selection.is_plain() or @is_answer(result.files, question))
  }

  selection = Selection(question, @schema)
  if not selection.is_plain() { return @scan_ranked(selection) }
  var reader = @store.reader()
  @test_all(selection.wanted, edit reader)
}

// Whichever indexes there are, they give the answer of a scan, which reads none.
pub proof fn indexes_change_no_answer(volume: Volume, question: Query) {
  require volume.is_consistent()

  claim if volume.find(question) returns found and volume.scan(question) returns scanned {
    found.files == scanned.files
  }
}

fn Volume.answer(self, selection: Selection) -> Answer {
  claim if @is_consistent() { @is_selection(result.files, selection) }

  if selection.is_plain() { @search(selection.wanted) } else { @search_ranked(selection) }
}

fn Volume.plan_for(self, wanted: Filter, edit reader: Reader) -> Plan? {
  spec store = old reader.disk
  claim if result is some(chosen) { chosen.covers(wanted, @schema, store) }
  claim terminates

  loose = wide.loosen(wanted, @schema, records, edit reader)
    else return plan.choose(wanted, @schema, edit reader)
  plan.choose(loose, @schema, edit reader)
}

fn Volume.search(self, wanted: Filter) -> Answer {
  claim if @is_consistent() { @is_listing(result.files, wanted) }

  var reader = @store.reader(), used = List<AttributeId>()
  chosen = @plan_for(wanted, edit reader) else return @test_all(wanted, edit reader)
  if chosen.files >= records.size(edit reader) { return @test_all(wanted, edit reader) }

  ids = chosen.candidates(records, edit reader, edit used)
  var answer = Answer { indexes: used.map(attribute => @schema.at(attribute).name) }
  var rows = records.rows(edit reader)
  for done, id in ids {
    invariant if @is_consistent() {
      rows.is_sound(@store)
        and @are_matches(answer.files, wanted, ids[..done])
        and every earlier in ids[..done] { records.ids(@store).has(earlier) }
    }

    rows.go_to(edit reader, id)
    file = Record { bytes: rows.row() }
    answer.consider(wanted, id, file)
  }

  proof if @is_consistent() { @candidates_are_enough(wanted, chosen, ids) }
  answer.blocks_read = reader.blocks_read
  answer
}

fn Volume.test_all(self, wanted: Filter, edit reader: Reader) -> Answer {
  proved require identical(reader.disk, @store)

  claim if records.is_sound(@store) { @is_listing(result.files, wanted) }

  var answer = Answer {}
  var rows = records.rows(edit reader)
  rows.rewind(edit reader)
  spec var tested: [Int] = []
  while rows.next(edit reader) is some(id) {
    invariant if records.is_sound(@store) {
      rows.ahead(@store) is some(rest)
        and tested + rest == records.ids(@store)
        and @are_matches(answer.files, wanted, tested)
    }

    spec before = answer.files
    file = Record { bytes: rows.row() }
    answer.consider(wanted, id, file)
    proof if records.is_sound(@store) {
      @one_more_is_tested(before, answer.files, wanted, tested, id, file)
    }

    spec tested = tested + [id]
  }

  answer.blocks_read = reader.blocks_read
  answer
}

// Indexes an attribute, unless it's indexed already. This reads every file's attributes once.
pub fn Volume.add_index(edit self, attribute: Str) fails Problem {
  indexed = @schema.id_of(attribute)
  if @schema.at(indexed).index is not none { return }
  var reader = @store.reader(), entries = List<(List<u8>, Int)>()
  records.each(edit reader, (id, bytes) => {
    if Record { bytes }.get(indexed) is some(value) { entries.push((value, id)) }
  })

  @schema.at(indexed).index = Index(edit @store, entries)
  @store_attribute(indexed)
}

// Frees an attribute's index, if it has one. The index of names can't be dropped.
pub fn Volume.drop_index(edit self, attribute: Str) fails Problem {
  indexed = @schema.id_of(attribute)
  if indexed == record.name_id { fail Problem.built_in(attribute) }
  if @schema.at(indexed).index.take() is some(dropped) { dropped.tree.destroy(edit @store) }
  @store_attribute(indexed)
}

pub data Attribute { name: Text, kind: Kind, is_indexed: Bool }

// Lists name, size and then the declared attributes.
pub fn Volume.attributes(self) -> List<Attribute> {
  List.filled_by(@schema.size(), id => {
    declared = @schema.at(Size(id))
    Attribute { name: declared.name, kind: declared.kind, is_indexed: declared.index is not none }
  })
}
