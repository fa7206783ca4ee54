// A file system on simulated blocks, whose files have typed attributes and whose folders are saved
// queries. README.md shows how to use it. This file has the volume and the calls on files, and its
// parts have the rest.

pub module

part attributes
part questions
part search
part search_in_order
part folders
part image
part proofs/search
part proofs/search_in_order

import bytes { Bytes }
import scan
import ./files/index { Index }
import ./files/problem
import ./files/range
import ./files/ranges { Ranges }
import ./files/record { AttributeId, Change, Field, Record, Stored }
import ./files/schema { Schema }
import ./files/values
import ./queries/bands { Bands, Span }
import ./queries/costs { Aim, Census, Measure, Shortfall }
import ./queries/filter { Filter }
import ./queries/gather
import ./queries/plan { Plan }
import ./queries/query
import ./queries/ranking { Limit, Selection, SortKey }
import ./queries/shortlist { Shortlist }
import ./queries/syntax
import ./queries/walk { Route, Walk }
import ./queries/watch { Effects, Folder, Folders }
import ./queries/wide
import ./storage/audit { Audit }
import ./storage/disk { Disk, Reader }
import ./storage/table { Table }
import ./storage/tree { Tree }

pub type BlockSize = disk.BlockSize
pub type Kind = values.Kind
pub type Value = values.Value
pub type Comparison = query.Comparison
pub type Direction = query.Direction
pub type Query = query.Query
pub type Crossing = watch.Crossing
pub type Notice = watch.Notice
pub type Damaged = disk.Damaged
pub type ParseError = scan.ParseError
pub type Problem = problem.Problem

// A file's id stays the same when it's renamed, and is never given to another file.
pub data File { id: Int, name: Text, size: Size, attributes: Map<Text, Value> }

// The schema and the folders are read from the disk once, and each change to them is written back.
pub type Volume {
  store: Disk,
  schema: Schema,
  folders: Folders = Folders(),
  notices: List<Notice> = [],
}
  // A call that's refused changes nothing.
  claim every pub method {
    if fails { identical(self, old self) }
  }
  // Only saving or removing a folder changes which there are, or what they ask for.
  // Removing an attribute renumbers what they test, and has its own claim about that.
  claim every pub method except [save_folder, remove_folder, remove_attribute] {
    @folders.asks_as(old @folders)
  }
  // Any other call makes at most one change to a file's record, and gives no notices without one.
  claim every pub method except [save_folder, remove_folder, take_notices] {
    Volume.commit.calls.size <= 1 and (Volume.commit called or @notices == old @notices)
  }
  // No record is written or removed but by that change, or by removing an attribute.
  claim every pub method except [remove_attribute] {
    Table.put(records).calls.size + Table.remove(records).calls.size <= 1
      and (Volume.commit called
        or (Table.put(records) never called and Table.remove(records) never called))
  }
  // With one, it gives just that change's notices.
  claim every pub method except [save_folder, remove_folder, take_notices] {
    every Volume.commit(_, id, before, after) returned _ {
      any prepared: Folders {
        prepared.is_prepared(old @folders, id, before, after)
          and @notices == old @notices + prepared.effects(id, before, after).notices
      }
    }
  }

fn name_change(name: Str) -> Change { Change { attribute: record.name_id, value: copy name.bytes } }

fn size_change(size: Int) -> Change {
  Change { attribute: record.size_id, value: Value.int(size).encode(:int) }
}

// Makes an empty volume, which grows as it's filled.
pub fn Volume.new(block_size: BlockSize = 4096) -> Volume {
  var store = Disk(block_size)
  for expected in tables {
    if Table(edit store) != expected { panic("a new disk's blocks are handed out in order") }
  }

  var volume = Volume { store, schema: Schema() }
  volume.schema.at(record.name_id).index = Index(edit volume.store, [])
  volume.store_attribute(record.name_id)
  volume.store_attribute(record.size_id)
  volume
}

pub fn Volume.block_count(self) -> Size { @store.block_count() }

pub fn Volume.file_count(self) -> Int {
  var reader = @store.reader()
  records.size(edit reader)
}

// Makes a file, and returns its id. If an attribute is listed twice, its last value counts.
pub fn Volume.create(
  edit self,
  name: Str,
  contents: [u8] = [],
  attributes: [(Str, Value)] = [],
) -> ignorable Int fails Problem {
  @check_name_is_free(name)
  var changes: List<Change> = [name_change(name), size_change(contents.size)]
  for (attribute, value) in attributes { changes.push(@schema.change(attribute, value)) }

  id = @store.new_serial()
  file_contents.put(edit @store, id, contents)
  @commit(id, none, Record { bytes: Record { bytes: [] }.changed(changes) })
  id
}

pub fn Volume.remove(edit self, name: Str) fails Problem {
  file = @open(name)
  file_contents.remove(edit @store, file.id)
  @commit(file.id, file.record(), none)
}

// Fails if another file has the new name.
pub fn Volume.rename(edit self, name: Str, new_name: Str) fails Problem {
  file = @open(name)
  if new_name == name { return }
  @check_name_is_free(new_name)
  @change(file, [name_change(new_name)])
}

pub fn Volume.set(edit self, name: Str, attribute: Str, value: Value) fails Problem {
  @change(@open(name), [@schema.change(attribute, value)])
}

pub fn Volume.unset(edit self, name: Str, attribute: Str) fails Problem {
  @change(@open(name), [@schema.change(attribute, none)])
}

// Sets several attributes, and takes off those whose value is none, all as one edit.
pub fn Volume.update(edit self, name: Str, attributes: [(Str, Value?)]) fails Problem {
  @change(@open(name), attributes.map(((attribute, value)) => @schema.change(attribute, value)))
}

// Replaces a file's contents.
pub fn Volume.write(edit self, name: Str, contents: [u8]) fails Problem {
  file = @open(name)
  file_contents.put(edit @store, file.id, contents)
  @change(file, [size_change(contents.size)])
}

pub fn Volume.append(edit self, name: Str, more: [u8]) fails Problem {
  file = @open(name)
  size = file.record().file_size()
  file_contents.append(edit @store, file.id, size, more)
  @change(file, [size_change(size + more.size)])
}

// Returns a file's contents from `start`, up to `limit` bytes or else to its end.
pub fn Volume.read(self, name: Str, start: Size = 0, limit: Size? = none) -> List<u8>
    fails Problem {
  file = @open(name)
  size = file.record().file_size()
  if start >= size { return [] }
  end = if limit is some(count) { Size(min(start + count, size)) } else { size }
  var reader = @store.reader()
  file_contents.get_part(edit reader, file.id, start, end)
}

pub fn Volume.file(self, name: Str) -> File? { @describe(try @lookup(name)) }

pub fn Volume.file_by_id(self, id: Int) -> File? {
  var reader = @store.reader()
  @describe(Stored { id, bytes: try records.get(edit reader, id) })
}

fn Volume.describe(self, file: Stored) -> File {
  var attributes = Map<Text, Value>()
  for field in file.record().fields() {
    if field.attribute <= record.size_id { continue }
    attribute = @schema.at(field.attribute)
    attributes[attribute.name] = values.decode(attribute.kind, field.value)
      else panic("a stored value is of its attribute's kind")
  }

  File { id: file.id, name: file.record().name(), size: file.record().file_size(), attributes }
}

// The index of names is the volume's directory.
fn Volume.lookup(self, name: Str) -> Stored? {
  names = @schema.at(record.name_id).index else panic("names are always indexed")
  var reader = @store.reader(), ids = List<Int>()
  names.add_ids(edit reader, Ranges([range.exactly(name)]), edit ids)
  for id in ids {
    bytes = records.get(edit reader, id) else panic("an index only has files that exist")
    if Record { bytes }.get(record.name_id) == name.bytes { return Stored { id, bytes } }
  }

  none
}

fn Volume.open(self, name: Str) -> Stored { @lookup(name) else fail Problem.no_such_file(name) }

fn Volume.check_name_is_free(self, name: Str) {
  if name.is_empty() { fail Problem.empty_name }
  if @lookup(name) is not none { fail Problem.name_taken(name) }
}

fn Volume.change(edit self, file: Stored, changes: [Change]) {
  bytes = file.record().changed(changes)
  if bytes != file.bytes { @commit(file.id, file.record(), Record { bytes }) }
}

// Every edit of one file's record comes through here. A file that doesn't exist has none.
//
// The notices are worked out first, since a refill has to search the volume as it was. Then the
// record and its indexes are written, and last the shortlists follow the edit.
fn Volume.commit(edit self, id: Int, before: Record?, after: Record?) {
  claim any prepared: Folders {
    prepared.is_prepared(old @folders, id, before, after)
      and @notices == old @notices + prepared.effects(id, before, after).notices
  }

  claim @folders.asks_as(old @folders)
  claim if after is some(kept) {
    Table.put(records, _, id, kept.bytes) called
  } else {
    Table.remove(records, _, id) called
  }

  Effects { notices, limited } = @prepare_folders(id, before, after)
  if after is some(kept) {
    records.put(edit @store, id, kept.bytes)
  } else {
    records.remove(edit @store, id)
  }

  record.each_difference(before, after, (attribute, old_value, new_value) => {
    held = @schema.at(attribute).index else return
    if old_value is some(value) and not held.remove(edit @store, value, id) {
      panic("an index has every value")
    }

    if new_value is some(value) { held.add(edit @store, value, id) }
  })

  @notices.append(notices)
  for position in limited { @folders.follow(position, id, before, after) }
}
