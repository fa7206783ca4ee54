// Saving a volume's blocks, and opening a volume from nothing but them.
part of livefolders

// A row of the catalog's two tables. Its id is its position in the schema, or among the folders.
data AttributeRow is Bytes { name: Text, kind: Kind, index_root: u32? }
data FolderRow is Bytes { name: Text, question: Query }

// A volume's tables are the first things on its disk, so their roots are always in these blocks.
// Files' contents are kept apart from their records, so that a query never reads them.
const records = Table { heads: Tree { root: 1 }, tails: Tree { root: 2 } }
const file_contents = Table { heads: Tree { root: 3 }, tails: Tree { root: 4 } }
const attribute_rows = Table { heads: Tree { root: 5 }, tails: Tree { root: 6 } }
const folder_rows = Table { heads: Tree { root: 7 }, tails: Tree { root: 8 } }
const tables = [records, file_contents, attribute_rows, folder_rows]

fn Volume.store_attribute(edit self, id: AttributeId) {
  declared = @schema.at(id)
  row = AttributeRow {
    name: declared.name,
    kind: declared.kind,
    index_root: declared.index?.tree.root,
  }

  attribute_rows.put(edit @store, id, bytes.encode(row))
}

fn Volume.store_folder(edit self, position: Int) {
  row = FolderRow {
    name: @folders.key_at(position),
    question: @folders.value_at(position).question,
  }

  var encoded = List<u8>()
  bytes.encode_deep_to(row, edit encoded) catch _ { panic("a folder's query is within the limit") }
  folder_rows.put(edit @store, position, encoded)
}

// Returns a copy of all the blocks. They hold everything but the notices that haven't been taken.
pub fn Volume.image(self) -> List<u8> { @store.image() }

// Opens a volume from an image.
pub fn Volume.mount(take image: List<u8>) -> Volume fails Damaged {
  store = Disk.load(image)
  attributes = load_schema(store)
  folders = load_folders(store, attributes)
  Volume { store, schema: attributes, folders }
}

fn load_schema(store: Disk) -> Schema {
  var reader = store.reader(), attributes = Schema()
  attribute_rows.each(edit reader, (id, encoded) => {
    row = bytes.try_decode<AttributeRow>(encoded) else fail Damaged { what: "an attribute" }
    position = attributes.declare(row.name, row.kind) catch _ {
      fail Damaged { what: "an attribute" }
    }

    if position != id { fail Damaged { what: "the list of attributes" } }
    attributes.at(position).index = row.index_root.map(root => Index { tree: Tree { root } })
  })

  attributes
}

fn load_folders(store: Disk, attributes: Schema) -> Map<Text, Folder> {
  var reader = store.reader(), folders = Map<Text, Folder>()
  folder_rows.each(edit reader, (id, encoded) => {
    row = bytes.try_decode<FolderRow>(encoded) else fail Damaged { what: "a folder" }
    wanted = Filter(row.question, attributes) catch _ { fail Damaged { what: "a folder's query" } }
    if id != folders.size or folders.has(row.name) { fail Damaged { what: "the list of folders" } }
    folders[row.name] = Folder { question: row.question, wanted }
  })

  folders
}
