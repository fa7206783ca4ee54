// All of one file's attributes, as they're stored: a field for each, in order of attribute. A field
// is the attribute's number, the value's size and then the value.
part proofs/record

import leb128
import ./values

// An attribute's position among those that its volume has declared.
pub type AttributeId = Size

// Every file has these two.
pub const name_id: AttributeId = 0
pub const size_id: AttributeId = 1

pub data Record { bytes: [u8] }

// A file as it's stored.
pub data Stored { id: Int, bytes: List<u8> }

pub fn Stored.record(self) -> Record { Record { bytes: @bytes } }

pub data Field { attribute: AttributeId, value: [u8] }

// Sets an attribute to a value in its stored form, or takes it off if there's none.
pub data Change { attribute: AttributeId, value: List<u8>? }

// The fields that the bytes spell, up to the first that isn't whole.
pub spec fn Record.spelled(self) -> [Field] { fields_in(@bytes) }

pub spec fn Record.value(self, attribute: AttributeId) -> [u8]? { value_in(@spelled(), attribute) }

// Whether its fields are in order of attribute, with none repeated.
pub spec fn Record.is_in_order(self) -> Bool { are_in_order(@spelled()) }

// Whether it has the other record's values but one, with each later attribute moved down by one.
pub spec fn Record.is_without(self, removed: AttributeId, before: Record) -> Bool {
  every attribute: AttributeId {
    (attribute >= removed or @value(attribute) == before.value(attribute))
      and (attribute <= removed or @value(attribute - 1) == before.value(attribute))
  }
}

// What an attribute's value becomes. The last change to it wins.
pub spec fn value_after(changes: [Change], attribute: AttributeId, before: [u8]?) -> [u8]? {
  last = changes.last() else return before
  if last.attribute != attribute {
    return value_after(changes[..changes.size - 1], attribute, before)
  }

  if last.value is some(value) { value[..] } else { none }
}

// Returns the field at `at`, and moves past it. Returns none if no whole field is there.
inline fn Record.field_at(self, edit at: Int) -> Field? {
  proved require 0 <= at <= @bytes.size

  claim if result is some(field) {
    old at < at <= @bytes.size and fields_in(@bytes[old at..]) == [field] + fields_in(@bytes[at..])
  } else {
    fields_in(@bytes[old at..]).is_empty()
  }

  attribute = try Size.of(try leb128.read(@bytes, edit at))
  size = try leb128.read(@bytes, edit at)
  if size > u64(@bytes.size - at) { return none }
  start = at
  at += Int(size)
  Field { attribute, value: @bytes[start..at] }
}

// It's inline because a scan calls it for each condition on each file.
pub inline fn Record.get(self, attribute: AttributeId) -> [u8]? {
  claim result == @value(attribute)

  var at = 0
  while @field_at(edit at) is some(field) and field.attribute <= attribute {
    invariant value_in(fields_in(@bytes[at..]), attribute) == @value(attribute)

    if field.attribute == attribute { return field.value }
  }

  none
}

pub fn Record.fields(self) -> List<Field> {
  claim result == @spelled()

  var fields = List<Field>(), at = 0
  while @field_at(edit at) is some(field) {
    invariant 0 <= at <= @bytes.size and fields + fields_in(@bytes[at..]) == @spelled()

    fields.push(field)
  }

  fields
}

// Whether these are bytes that `changed` could have written.
pub fn Record.is_well_formed(self) -> Bool {
  fields = @fields()
  @changed([]) == @bytes
    and every at in 1..fields.size { fields[at - 1].attribute < fields[at].attribute }
}

pub fn Record.name(self) -> Str {
  (@get(name_id) else panic("every file has a name")).utf8() else panic("a name is text")
}

pub fn Record.file_size(self) -> Size {
  stored = @get(size_id) else panic("every file has a size")
  some(:int(size)) = values.decode(:int, stored) else panic("a size is a whole number")
  Size(size)
}

// Returns the bytes of a new record. If two changes are to one attribute, the later one wins.
pub fn Record.changed(self, changes: [Change]) -> List<u8> {
  claim if @is_in_order() { Record { bytes: result }.is_in_order() }
  claim every attribute: AttributeId {
    if @is_in_order() {
      Record { bytes: result }.value(attribute)
        == value_after(changes, attribute, @value(attribute))
    }
  }

  var fields = @fields()
  for done, change in changes {
    invariant if @is_in_order() { are_in_order(fields) }
    invariant every attribute: AttributeId {
      if @is_in_order() {
        value_in(fields, attribute) == value_after(changes[..done], attribute, @value(attribute))
      }
    }

    spec before = fields
    at = fields.partition_point(field => field.attribute < change.attribute)
    if at < fields.size and fields[at].attribute == change.attribute { fields.remove(at) }
    if change.value is some(value) {
      fields.insert(at, Field { attribute: change.attribute, value })
    }

    proof if @is_in_order() {
      prove are_in_order(fields)
      prove every field in before { field.attribute == change.attribute or fields.has(field) }
      prove every field in fields {
        if field.attribute == change.attribute {
          change.value is some(value) and field.value == value
        } else {
          before.has(field)
        }
      }

      prove if change.value is some(value) {
        fields.has(Field { attribute: change.attribute, value })
      }

      prove every attribute: AttributeId {
        value_in(fields, attribute) == value_after([change], attribute, value_in(before, attribute))
      } by {
        finds_every_field(fields, attribute)
        finds_every_field(before, attribute)
      }
    }
  }

  write_fields(fields)
}

// Returns the bytes of a new record, for a volume that no longer has the attribute. Each later
// attribute moves down by one, as it does among those that are declared.
pub fn Record.without(self, removed: AttributeId) -> List<u8> {
  claim if @is_in_order() {
    Record { bytes: result }.is_in_order() and Record { bytes: result }.is_without(removed, self)
  }

  kept = @fields().filter(field => field.attribute != removed)
  moved = kept.map(field => field.renumbered(removed))
  proof if @is_in_order() { values_move_with_their_fields(@spelled(), moved, removed) }
  write_fields(moved)
}

fn Field.renumbered(self, removed: AttributeId) -> Field {
  Field { ..self, attribute: if @attribute > removed { @attribute - 1 } else { @attribute } }
}

fn write_fields(fields: [Field]) -> List<u8> {
  claim fields_in(result) == fields

  var bytes = List<u8>()
  bytes.reserve(fields.sum(field => field.value.size + 2))
  for field in fields {
    leb128.put(edit bytes, u64(field.attribute))
    leb128.put(edit bytes, u64(field.value.size))
    bytes.extend(field.value)
  }

  proof fields_read_back(fields, bytes)
  bytes
}

// Visits each attribute that the two records differ on, with its value in each.
pub fn each_difference(first: Record?, second: Record?, visit: fn(AttributeId, [u8]?, [u8]?)) {
  others = second.map(found => found.fields()) else []
  var at = 0
  for field in first.map(found => found.fields()) else [] {
    while at < others.size and others[at].attribute < field.attribute {
      visit(others[at].attribute, none, others[at].value)
      at += 1
    }

    if at < others.size and others[at].attribute == field.attribute {
      if others[at].value != field.value { visit(field.attribute, field.value, others[at].value) }
      at += 1
    } else {
      visit(field.attribute, field.value, none)
    }
  }

  for added in others[at..] { visit(added.attribute, none, added.value) }
}
