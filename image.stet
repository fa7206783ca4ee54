// Saving a volume's blocks, and opening a volume from nothing but them.
part of livefolders

// A row of the catalog's two tables. Its id is its position in the schema, or among the folders.
data AttributeRow is Bytes { name: Text, kind: Kind, index_root: u32? }
data FolderRow is Bytes { name: Text, question: Query }

// A volume's tables are the first things on its disk, so their roots are always in these blocks.
// Files' contents are kept apart from their records, so that a query never reads them.
const records = Table { heads: Tree { root: 1 }, tails: Tree { root: 2 } }
const file_contents = Table { heads: Tree { root: 3 }, tails: Tree { root: 4 } }
const attribute_rows = Table { heads: Tree { root: 5 }, tails: Tree { root: 6 } }
const folder_rows = Table { heads: Tree { root: 7 }, tails: Tree { root: 8 } }
const tables = [records, file_contents, attribute_rows, folder_rows]

fn Volume.store_attribute(edit self, id: AttributeId) {
  declared = @schema.at(id)
  row = AttributeRow {
    name: declared.name,
    kind: declared.kind,
    index_root: declared.index?.tree.root,
  }

  attribute_rows.put(edit @store, id, bytes.encode(row))
}

fn Volume.store_folder(edit self, position: Int) {
  row = FolderRow {
    name: @folders.by_name.key_at(position),
    question: @folders.by_name.value_at(position).question,
  }

  var encoded = List<u8>()
  bytes.encode_deep_to(row, edit encoded) catch _ { panic("a folder's query is within the limit") }
  folder_rows.put(edit @store, position, encoded)
}

// Returns a copy of all the blocks. They hold everything but the notices that haven't been taken.
pub fn Volume.image(self) -> List<u8> { @store.image() }

// Opens a volume from an image. All of it is checked first, so a volume that opens is sound, even
// if its checksum was forged.
pub fn Volume.mount(take image: List<u8>) -> Volume fails Damaged {
  claim if succeeds { result.is_consistent() }

  store = Disk.load(image)
  var checker = Audit(store)
  _ = checker.check_table(records)
  for checked in [attribute_rows, folder_rows] { _ = checker.check_table(checked) }
  content_sizes = checker.check_table(file_contents)
  attributes = load_schema(store)
  index_sizes = check_indexes(edit checker, attributes)
  checker.finish()
  folders = load_folders(store, attributes)
  var volume = Volume { store, schema: attributes, folders }
  volume.check_files(content_sizes, index_sizes)
  for position in 0..volume.folders.by_name.size { volume.refill(position) }
  volume
}

// Returns how many entries each attribute's index has.
fn check_indexes(edit checker: Audit, attributes: Schema) -> List<Int?> {
  claim if succeeds { are_sound(attributes, attributes.size(), checker.store) }

  var sizes = List<Int?>()
  for id in 0..attributes.size() {
    sizes.push(attributes.at(Size(id)).index.map(held => checker.check_tree(held.tree)))
  }

  sizes
}

// Whether the indexes of the first few attributes have sound trees.
spec fn are_sound(attributes: Schema, count: Int, store: Disk) -> Bool {
  every id in 0..min(count, attributes.size()) {
    if attributes.at(Size(id)).index is some(held) { held.tree.is_sound(store) }
  }
}

// Checks that each file has its contents, and that each index has its files and nothing else.
fn Volume.check_files(self, content_sizes: [(Int, Int)], index_sizes: [Int?]) {
  proved require records.is_sound(@store), are_sound(@schema, @schema.size(), @store)

  claim if succeeds { @is_consistent() }

  var reader = @store.reader(), sizes = List<(Int, Int)>(), names = Set<Text>()
  var holders = List.filled(@schema.size(), 0)
  var rows = records.rows(edit reader)
  rows.rewind(edit reader)
  while rows.next(edit reader) is some(id) {
    invariant rows.table == records
      and rows.ahead(@store) is some(rest)
      and every each in records.ids(@store) { rest.has(each) or @is_in_indexes(each) }

    file = Record { bytes: rows.row() }
    if not @is_sound_file(id, file) or not names.add(file.name()) {
      fail Damaged { what: "file {id}" }
    }

    sizes.push((id, file.file_size()))
    for field in file.fields() { holders[field.attribute] += 1 }
  }

  if sizes != content_sizes { fail Damaged { what: "the files' contents" } }
  for id, size in index_sizes {
    if size is some(entries) and entries != holders[id] { fail Damaged { what: "an index" } }
  }
}

// Whether it's a record that this volume could have written, and each of its indexes lists it.
fn Volume.is_sound_file(self, id: Int, file: Record) -> Bool {
  claim if result and are_sound(@schema, @schema.size(), @store) {
    @schema.indexes(@store, id, file)
  }

  if not 1 <= id <= @store.last_serial() or not file.is_well_formed() { return false }
  name = file.get(record.name_id) else return false
  size = file.get(record.size_id) else return false
  some(:int(byte_count)) = values.decode(:int, size) else return false
  if name.is_empty() or Size.of(byte_count) is none { return false }

  var reader = @store.reader()
  fields = file.fields()
  for done, Field { attribute, value } in fields {
    invariant every field in fields[..done] {
      if are_sound(@schema, @schema.size(), @store)
          and field.attribute < @schema.size()
          and @schema.at(field.attribute).index is some(held) {
        held.lists(@store, field.value, id)
      }
    }

    if attribute >= @schema.size() or values.decode(@schema.at(attribute).kind, value) is none {
      return false
    }

    if @schema.at(attribute).index is some(held) and not held.has(edit reader, value, id) {
      return false
    }
  }

  true
}

fn load_schema(store: Disk) -> Schema {
  var reader = store.reader(), attributes = Schema()
  attribute_rows.each(edit reader, (id, encoded) => {
    row = bytes.try_decode<AttributeRow>(encoded) else fail Damaged { what: "an attribute" }
    position = attributes.declare(row.name, row.kind) catch _ {
      fail Damaged { what: "an attribute" }
    }

    if position != id { fail Damaged { what: "the list of attributes" } }
    attributes.at(position).index = row.index_root.map(root => Index { tree: Tree { root } })
  })

  if attributes.at(record.name_id).index is none { fail Damaged { what: "the index of names" } }
  attributes
}

fn load_folders(store: Disk, attributes: Schema) -> Folders {
  var reader = store.reader(), folders = Folders()
  folder_rows.each(edit reader, (id, encoded) => {
    row = bytes.try_decode<FolderRow>(encoded) else fail Damaged { what: "a folder" }
    selection = Selection(row.question, attributes) catch _ {
      fail Damaged { what: "a folder's query" }
    }

    if id != folders.by_name.size or folders.put(row.name, row.question, selection) != id {
      fail Damaged { what: "the list of folders" }
    }
  })

  folders
}
