// The attributes that a volume has declared.
import ../storage/disk { Disk }
import ./index { Index }
import ./problem { Problem }
import ./record { AttributeId, Change, Record }
import ./values { Kind, Value }

pub data Attribute { name: Text, kind: Kind, index: Index? = none }

// An attribute's id is its position in the map, so removing one changes the ids of those after it.
pub type Schema { attributes: Map<Text, Attribute> }

// Whether the record is the stored form of these values, for each attribute that's declared.
pub spec fn Schema.stores(self, file: Record, named: Map<Text, Value>) -> Bool {
  opaque
  every id in 0..@attributes.size {
    @stores_one(file, Size(id), named.get(@attributes.key_at(id)))
  }
}

pub spec fn Schema.stores_one(self, file: Record, id: AttributeId, given: Value?) -> Bool {
  value = given else return file.value(id) is none
  id < @size()
    and value.is_of(@at(id).kind)
    and file.value(id) is some(stored)
    and stored == value.stored()
}

// Whether each index lists the file, if the file has that attribute.
pub spec fn Schema.indexes(self, store: Disk, id: Int, file: Record) -> Bool {
  every attribute in 0..@attributes.size {
    if @attributes.value_at(attribute).index is some(held)
        and file.value(Size(attribute)) is some(value) {
      held.lists(store, value, id)
    }
  }
}

// An attribute's name has to be a word of these that isn't a keyword, so that a query can spell it.
pub fn is_word_char(c: Char) -> Bool {
  c is 'a'..='z' | 'A'..='Z' | '0'..='9' | '_' or Int(c) > 127
}

const keywords: List<Text> = ["and", "or", "not", "has"]

pub fn is_attribute_name(name: Str) -> Bool {
  name.size > 0
    and not name[0].is_digit()
    and name.chars.all(is_word_char)
    and not keywords.has(name)
}

pub fn Schema.new() -> Schema {
  Schema {
    attributes: Map.of_pairs([
      ("name", Attribute { name: "name", kind: :text }),
      ("size", Attribute { name: "size", kind: :int }),
    ]),
  }
}

pub fn Schema.size(self) -> Size { @attributes.size }

pub fn Schema.at(self, id: AttributeId) -> edit Attribute { @attributes.value_at(id) }

pub fn Schema.id_of(self, name: Str) -> AttributeId {
  claim if succeeds { result < @size() }
  claim every file: Record {
    every named: Map<Text, Value> {
      if succeeds and @stores(file, named) { @stores_one(file, result, named.get(name)) }
    }
  }

  Size(@attributes.position(name) else fail Problem.no_such_attribute(name))
}

// Adds an attribute, unless it's there already with the same kind, and returns its id.
pub fn Schema.declare(edit self, name: Str, kind: Kind) -> AttributeId {
  if not is_attribute_name(name) { fail Problem.bad_attribute_name(name) }
  id = Size(@attributes.position_or_insert(name, Attribute { name, kind }))
  if @at(id).kind != kind { fail Problem.wrong_kind(name, @at(id).kind) }
  id
}

// The others keep their order.
pub fn Schema.remove(edit self, name: Str) { @attributes.retain((other, _) => other != name) }

pub fn Attribute.encode(self, value: Value) -> List<u8> {
  value.encode(@kind) else fail Problem.wrong_kind(@name, @kind)
}

// Checks a change that a caller asks for.
pub fn Schema.change(self, name: Str, value: read Value?) -> Change {
  // A record that has the change stores the value that was asked for.
  claim every file: Record {
    if succeeds
        and file.value(result.attribute) == record.value_after([result], result.attribute, none) {
      result.attribute == @id_of(name)
        and @stores_one(
          file,
          result.attribute,
          if value is some(given) { given.as_kind(@at(result.attribute).kind) } else { none },
        )
    }
  }

  attribute = @id_of(name)
  if attribute <= record.size_id { fail Problem.built_in(name) }
  Change { attribute, value: value.map(given => @at(attribute).encode(given)) }
}
