// All of one file's attributes, as they're stored: a field for each, in order of attribute. A field
// is the attribute's number, the value's size and then the value.
import leb128
import ./values

// An attribute's position among those that its volume has declared.
pub type AttributeId = Size

// Every file has these two.
pub const name_id: AttributeId = 0
pub const size_id: AttributeId = 1

pub data Record { bytes: [u8] }

pub data Field { attribute: AttributeId, value: [u8] }

// Sets an attribute to a value in its stored form, or takes it off if there's none.
pub data Change { attribute: AttributeId, value: List<u8>? }

// Returns the field at `at`, and moves past it. Returns none if no whole field is there.
inline fn Record.field_at(self, edit at: Int) -> Field? {
  attribute = try Size.of(try leb128.read(@bytes, edit at))
  size = try leb128.read(@bytes, edit at)
  if size > u64(@bytes.size - at) { return none }
  start = at
  at += Int(size)
  Field { attribute, value: @bytes[start..at] }
}

pub fn Record.get(self, attribute: AttributeId) -> [u8]? {
  var at = 0
  while @field_at(edit at) is some(field) and field.attribute <= attribute {
    if field.attribute == attribute { return field.value }
  }

  none
}

pub fn Record.fields(self) -> List<Field> {
  var fields = List<Field>(), at = 0
  while @field_at(edit at) is some(field) { fields.push(field) }
  fields
}

// Whether these are bytes that `changed` could have written.
pub fn Record.is_well_formed(self) -> Bool {
  fields = @fields()
  @changed([]) == @bytes
    and every at in 1..fields.size { fields[at - 1].attribute < fields[at].attribute }
}

pub fn Record.name(self) -> Str {
  (@get(name_id) else panic("every file has a name")).utf8() else panic("a name is text")
}

pub fn Record.file_size(self) -> Size {
  stored = @get(size_id) else panic("every file has a size")
  some(:int(size)) = values.decode(:int, stored) else panic("a size is a whole number")
  Size(size)
}

// Returns the bytes of a new record. If two changes are to one attribute, the later one wins.
pub fn Record.changed(self, changes: [Change]) -> List<u8> {
  var fields = @fields()
  for change in changes {
    at = fields.partition_point(field => field.attribute < change.attribute)
    if at < fields.size and fields[at].attribute == change.attribute { fields.remove(at) }
    if change.value is some(value) {
      fields.insert(at, Field { attribute: change.attribute, value })
    }
  }

  var bytes = List<u8>()
  bytes.reserve(fields.sum(field => field.value.size + 2))
  for field in fields {
    leb128.put(edit bytes, u64(field.attribute))
    leb128.put(edit bytes, u64(field.value.size))
    bytes.extend(field.value)
  }

  bytes
}

// Visits each attribute that the two records differ on, with its value in each.
pub fn each_difference(first: Record?, second: Record?, visit: fn(AttributeId, [u8]?, [u8]?)) {
  others = second.map(found => found.fields()) else []
  var at = 0
  for field in first.map(found => found.fields()) else [] {
    while at < others.size and others[at].attribute < field.attribute {
      visit(others[at].attribute, none, others[at].value)
      at += 1
    }

    if at < others.size and others[at].attribute == field.attribute {
      if others[at].value != field.value { visit(field.attribute, field.value, others[at].value) }
      at += 1
    } else {
      visit(field.attribute, field.value, none)
    }
  }

  for added in others[at..] { visit(added.attribute, none, added.value) }
}
