// The format of a record, as the claims see it.
part of record

spec fn field_bytes(field: Field) -> List<u8> {
  leb128.encoding(field.attribute) + leb128.encoding(field.value.size) + field.value
}

spec fn fields_in(bytes: [u8]) -> [Field] {
  decreases bytes.size

  size_at = leb128.end(bytes, 0)
  if size_at == 0 { return [] }
  attribute = Size.of(leb128.first(bytes)) else return []
  size_size = leb128.end(bytes[size_at..], 0)
  start = size_at + size_size
  end = start + Int(leb128.first(bytes[size_at..]))
  if size_size == 0 or end > bytes.size { return [] }
  [Field { attribute, value: bytes[start..end] }] + fields_in(bytes[end..])
}

spec fn are_in_order(fields: [Field]) -> Bool {
  every later in 0..fields.size {
    every earlier in 0..later { fields[earlier].attribute < fields[later].attribute }
  }
}

spec fn value_in(fields: [Field], attribute: AttributeId) -> [u8]? {
  claim if result is some(value) {
    any field in fields { field.attribute == attribute and field.value == value }
  }

  first = fields.first() else return none
  if first.attribute > attribute { return none }
  if first.attribute == attribute { first.value } else { value_in(fields[1..], attribute) }
}

proof fn finds_every_field(fields: [Field], attribute: AttributeId) {
  require are_in_order(fields)

  claim every field in fields {
    if field.attribute == attribute { value_in(fields, attribute) == field.value }
  }

  if fields.size > 0 { finds_every_field(fields[1..], attribute) }
}

proof fn fields_read_back(fields: [Field], bytes: [u8]) {
  require bytes == fields.flat_map(field_bytes)
  decreases fields.size

  claim fields_in(bytes) == fields

  if fields.first() is some(field) {
    end = field_bytes(field).size
    prove bytes == field_bytes(field) + fields[1..].flat_map(field_bytes)
    fields_read_back(fields[1..], bytes[end..])
  }
}

proof fn values_move_with_their_fields(fields: [Field], moved: [Field], removed: AttributeId) {
  require are_in_order(fields), are_in_order(moved)
  require every field in fields {
    field.attribute == removed or moved.has(field.renumbered(removed))
  }

  require every each in moved {
    any field in fields {
      field.attribute != removed and each == field.renumbered(removed)
    }
  }

  claim every attribute: AttributeId {
    if attribute < removed { value_in(moved, attribute) == value_in(fields, attribute) }
  } by {
    finds_every_field(moved, attribute)
  }

  claim every attribute: AttributeId {
    if attribute > removed {
      value_in(moved, attribute - 1) == value_in(fields, attribute)
    }
  } by {
    if attribute > removed {
      finds_every_field(fields, attribute)
      finds_every_field(moved, attribute - 1)
    }
  }
}
