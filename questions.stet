// Asking a volume which files match a query, and the indexes that make that cheap.
part of livefolders

// Reads a query such as `side = "against" and year >= 2024`. To put someone else's text in a query,
// build the Query from its cases and not from a string.
pub fn parse(text: Str) -> Query fails ParseError { syntax.parse(text) }

pub data Entry { id: Int, name: Text }

// The files that match, oldest first, and what it took to find them. `indexes` are those that gave
// candidates, starting with the first to be read. It's empty after a full scan.
pub data Answer {
  files: List<Entry> = [],
  indexes: List<Text> = [],
  files_tested: Int = 0,
  blocks_read: Size = 0,
}

fn Answer.consider(edit self, wanted: Filter, id: Int, file: Record) {
  @files_tested += 1
  if wanted.matches(file) { @files.push(Entry { id, name: file.name() }) }
}

// Answers a query, starting from its most selective index.
pub fn Volume.find(self, question: Query) -> Answer fails Problem {
  @search(Filter(question, @schema))
}

// Answers a query by testing every file, with no index.
pub fn Volume.scan(self, question: Query) -> Answer fails Problem {
  var reader = @store.reader()
  @test_all(Filter(question, @schema), edit reader)
}

fn Volume.search(self, wanted: Filter) -> Answer {
  var reader = @store.reader(), used = List<AttributeId>()
  chosen = plan.choose(wanted, @schema, edit reader) else return @test_all(wanted, edit reader)
  if chosen.files >= records.size(edit reader) { return @test_all(wanted, edit reader) }

  ids = chosen.candidates(records, edit reader, edit used)
  var answer = Answer { indexes: used.map(attribute => @schema.at(attribute).name) }
  records.each_of(edit reader, ids, (id, bytes) => answer.consider(wanted, id, Record { bytes }))
  answer.blocks_read = reader.blocks_read
  answer
}

fn Volume.test_all(self, wanted: Filter, edit reader: Reader) -> Answer {
  var answer = Answer {}
  records.each(edit reader, (id, bytes) => answer.consider(wanted, id, Record { bytes }))
  answer.blocks_read = reader.blocks_read
  answer
}

// Indexes an attribute, unless it's indexed already. This reads every file's attributes once.
pub fn Volume.add_index(edit self, attribute: Str) fails Problem {
  indexed = @schema.id_of(attribute)
  if @schema.at(indexed).index is not none { return }
  var reader = @store.reader(), entries = List<(List<u8>, Int)>()
  records.each(edit reader, (id, bytes) => {
    if Record { bytes }.get(indexed) is some(value) { entries.push((value, id)) }
  })

  @schema.at(indexed).index = Index(edit @store, entries)
  @store_attribute(indexed)
}

// Frees an attribute's index, if it has one. The index of names can't be dropped.
pub fn Volume.drop_index(edit self, attribute: Str) fails Problem {
  indexed = @schema.id_of(attribute)
  if indexed == record.name_id { fail Problem.built_in(attribute) }
  if @schema.at(indexed).index.take() is some(dropped) { dropped.tree.destroy(edit @store) }
  @store_attribute(indexed)
}

pub data Attribute { name: Text, kind: Kind, is_indexed: Bool }

// Lists name, size and then the declared attributes.
pub fn Volume.attributes(self) -> List<Attribute> {
  List.filled_by(@schema.size(), id => {
    declared = @schema.at(Size(id))
    Attribute { name: declared.name, kind: declared.kind, is_indexed: declared.index is not none }
  })
}
