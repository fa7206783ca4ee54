// The attributes that a volume has declared.
import ../storage/disk { Disk }
import ./index { Index }
import ./problem { Problem }
import ./record { AttributeId, Change, Record }
import ./values { Kind, Value }

pub data Attribute { name: Text, kind: Kind, index: Index? = none }

// An attribute's id is its position in the map, so removing one changes the ids of those after it.
pub type Schema { attributes: Map<Text, Attribute> }

// Whether the record is the stored form of these values, for each attribute that's declared.
pub spec fn Schema.stores(self, file: Record, named: Map<Text, Value>) -> Bool {
  opaque
  every id in 0..@attributes.size {
    @stores_one(file, Size(id), named.get(@attributes.key_at(id)))
  }
}

pub spec fn Schema.stores_one(self, file: Record, id: AttributeId, given: Value?) -> Bool {
  value = given else return file.value(id) is none
  id < @size()
    and value.is_of(@at(id).kind)
    and file.value(id) is some(stored)
    and stored == value.stored()
}

// Whether each index lists the file, if the file has that attribute.
pub spec fn Schema.indexes(self, store: Disk, id: Int, file: Record) -> Bool {
  every attribute in 0..@attributes.size {
    if @attributes.value_at(attribute).index is some(held)
        and file.value(Size(attribute)) is some(value) {
      held.lists(store, value, id)
    }
  }
}

pub spec fn Schema.has(self, name: Str) -> Bool { @attributes.has(name) }

// Whether it has the other schema's attributes but one, in order and with their kinds and indexes.
pub spec fn Schema.is_without(self, removed: AttributeId, before: Schema) -> Bool {
  @attributes.size == before.attributes.size - 1 and every id in 0..@attributes.size {
    was = if id < removed { id } else { id + 1 }
    @attributes.key_at(id) == before.attributes.key_at(was)
      and @attributes.value_at(id) == before.attributes.value_at(was)
  }
}

// An attribute's name has to be a word of these that isn't a keyword, so that a query can spell it.
pub fn is_word_char(c: Char) -> Bool {
  c is 'a'..='z' | 'A'..='Z' | '0'..='9' | '_' or Int(c) > 127
}

const keywords: List<Text> = ["and", "or", "not", "has"]

pub fn is_attribute_name(name: Str) -> Bool {
  name.size > 0
    and not name[0].is_digit()
    and name.chars.all(is_word_char)
    and not keywords.has(name)
}

pub fn Schema.new() -> Schema {
  Schema {
    attributes: Map.of_pairs([
      ("name", Attribute { name: "name", kind: :text }),
      ("size", Attribute { name: "size", kind: :int }),
    ]),
  }
}

pub fn Schema.size(self) -> Size { @attributes.size }

pub fn Schema.at(self, id: AttributeId) -> edit Attribute { @attributes.value_at(id) }

pub fn Schema.id_of(self, name: Str) -> AttributeId {
  claim if succeeds { result < @size() }
  claim every file: Record {
    every named: Map<Text, Value> {
      if succeeds and @stores(file, named) { @stores_one(file, result, named.get(name)) }
    }
  }

  Size(@attributes.position(name) else fail Problem.no_such_attribute(name))
}

// Adds an attribute, unless it's there already with the same kind, and returns its id.
pub fn Schema.declare(edit self, name: Str, kind: Kind) -> AttributeId {
  if not is_attribute_name(name) { fail Problem.bad_attribute_name(name) }
  id = Size(@attributes.position_or_insert(name, Attribute { name, kind }))
  if @at(id).kind != kind { fail Problem.wrong_kind(name, @at(id).kind) }
  id
}

// The others keep their order.
pub fn Schema.remove(edit self, name: Str) {
  claim not @has(name)
  claim if (old self).id_of(name) returns removed { @is_without(removed, old self) }

  @attributes.retain((other, _) => other != name)
}

// Once an attribute is removed, a file has just the values of the others that it had before. If the
// name is declared again, as any kind, the file has no value for it.
pub fn values_never_come_back(
  take attributes: Schema,
  name: Str,
  kind: Kind,
  file: Record,
  named: Map<Text, Value>,
) -> ProofOnly<Bool> {
  claim if succeeds { result }

  spec was_sound =
    file.is_in_order() and file.value(attributes.size()) is none and attributes.stores(file, named)
  after = Record { bytes: file.without(attributes.id_of(name)) }
  attributes.remove(name)
  spec keeps_others = attributes.stores(after, named)
  renewed = attributes.declare(name, kind)
  proof_only(not was_sound or (keeps_others and after.value(renewed) is none))
}

pub fn Attribute.encode(self, value: Value) -> List<u8> {
  value.encode(@kind) else fail Problem.wrong_kind(@name, @kind)
}

// Checks a change that a caller asks for.
pub fn Schema.change(self, name: Str, value: read Value?) -> Change {
  // A record that has the change stores the value that was asked for.
  claim every file: Record {
    if succeeds
        and file.value(result.attribute) == record.value_after([result], result.attribute, none) {
      result.attribute == @id_of(name)
        and @stores_one(
          file,
          result.attribute,
          if value is some(given) { given.as_kind(@at(result.attribute).kind) } else { none },
        )
    }
  }

  attribute = @id_of(name)
  if attribute <= record.size_id { fail Problem.built_in(name) }
  Change { attribute, value: value.map(given => @at(attribute).encode(given)) }
}
