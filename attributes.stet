// Declaring, listing, indexing and removing the attributes that files may have.
part of livefolders

// Adds an attribute that files may have. Declaring it again with the same kind does nothing.
pub fn Volume.declare(edit self, attribute: Str, kind: Kind) fails Problem {
  @store_attribute(@schema.declare(attribute, kind))
}

pub data Attribute { name: Text, kind: Kind, is_indexed: Bool }

// Lists name, size and then the declared attributes.
pub fn Volume.attributes(self) -> List<Attribute> {
  List.filled_by(@schema.size(), id => {
    declared = @schema.at(Size(id))
    Attribute { name: declared.name, kind: declared.kind, is_indexed: declared.index is not none }
  })
}

// Indexes an attribute, unless it's indexed already. This reads every file's attributes once.
pub fn Volume.add_index(edit self, attribute: Str) fails Problem {
  indexed = @schema.id_of(attribute)
  if @schema.at(indexed).index is not none { return }
  var reader = @store.reader(), entries = List<(List<u8>, Int)>()
  records.each(edit reader, (id, bytes) => {
    if Record { bytes }.get(indexed) is some(value) { entries.push((value, id)) }
  })

  @schema.at(indexed).index = Index(edit @store, entries)
  @store_attribute(indexed)
}

// Frees an attribute's index, if it has one. The index of names can't be dropped.
pub fn Volume.drop_index(edit self, attribute: Str) fails Problem {
  indexed = @schema.id_of(attribute)
  if indexed == record.name_id { fail Problem.built_in(attribute) }
  if @schema.at(indexed).index.take() is some(dropped) { dropped.tree.destroy(edit @store) }
  @store_attribute(indexed)
}

// Takes an attribute off every file, drops any index of it, and leaves it undeclared. This gives no
// notices, so it's refused while a folder's query mentions the attribute.
pub fn Volume.remove_attribute(edit self, attribute: Str) fails Problem {
  claim fails
    == (not ((old @schema).id_of(attribute) returns id and id > record.size_id)
      or any _, folder in (old @folders).by_name { folder.question.mentions(attribute) })
  claim if succeeds {
    not @schema.has(attribute)
      and @schema.is_without((old @schema).id_of(attribute), old @schema)
      and @folders.mean_their_questions(@schema)
  }

  claim @notices == old @notices and @folders.has_questions_of(old @folders)

  // No file is removed, and none has its contents written.
  claim Table.remove(records) never called and Table.remove(file_contents) never called
  claim Table.put(file_contents) never called

  // Each record that's written is a file's own, less the attribute, and none is left out.
  claim every Table.put(table, _, id, row) returned _ {
    if table == records and records.is_sound(old @store) {
      (old self).is_stripped(Stored { id, bytes: row }, (old @schema).id_of(attribute))
    }
  }

  claim if succeeds and records.is_sound(old @store) {
    every id in records.ids(old @store) {
      (old self).keeps_record(id, (old @schema).id_of(attribute))
        or Table.put(records, _, id) called
    }
  }

  removed = @schema.id_of(attribute)
  if removed <= record.size_id { fail Problem.built_in(attribute) }
  if @folders.first_using(attribute) is some(folder) {
    fail Problem.used_by_folder(attribute, folder)
  }

  changed = @records_without(removed)
  for done, file in changed {
    invariant every each in changed[..done] { Table.put(records, _, each.id) called }

    records.put(edit @store, file.id, file.bytes)
  }

  if @schema.at(removed).index is some(dropped) { dropped.tree.destroy(edit @store) }

  // The later attributes move down, on the disk as in memory. An index doesn't hold its
  // attribute's id, so theirs stay as they are.
  @schema.remove(attribute)
  attribute_rows.remove(edit @store, @schema.size())
  for id in removed..@schema.size() { @store_attribute(id) }
  @folders.renumber(removed, @schema)
}

// Returns the new form of each record that the attribute's removal changes.
fn Volume.records_without(self, removed: AttributeId) -> List<Stored> {
  claim if records.is_sound(@store) {
    changed = result
    changed.all(file => @is_stripped(file, removed)) and every id in records.ids(@store) {
      @keeps_record(id, removed) or changed.any(file => file.id == id)
    }
  }

  var reader = @store.reader(), changed = List<Stored>()
  var rows = records.rows(edit reader)
  rows.rewind(edit reader)
  while rows.next(edit reader) is some(id) {
    invariant if records.is_sound(@store) {
      rows.table == records
        and rows.ahead(@store) is some(rest)
        and changed.all(file => @is_stripped(file, removed))
        and every each in records.ids(@store) {
          rest.has(each) or @keeps_record(each, removed) or changed.any(file => file.id == each)
        }
    }

    bytes = Record { bytes: rows.row() }.without(removed)
    if bytes != rows.row() { changed.push(Stored { id, bytes }) }
  }

  changed
}

// Whether it's what a stored file's record should become when the attribute is removed.
spec fn Volume.is_stripped(self, file: Stored, removed: AttributeId) -> Bool {
  @record_of(file.id) is some(before)
    and (not before.is_in_order() or file.record().is_without(removed, before))
}

// Whether a file's record is already that.
spec fn Volume.keeps_record(self, id: Int, removed: AttributeId) -> Bool {
  not (@record_of(id) is some(file) and file.is_in_order() and not file.is_without(removed, file))
}
