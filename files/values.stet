// The values that attributes have, and their stored form.
//
// Two values of one kind compare as their stored bytes do, so that indexes and queries only ever
// compare bytes.

pub type Kind = text | int | real | flag

pub type Value = text(Text) | int(Int) | real(F64) | flag(Bool)

const sign_bit: u64 = 1 << 63

// Every whole number up to this size is exactly a real number.
const max_exact = 1 << 53

// What the value means for an attribute of this kind, or none if such an attribute can't have it.
pub spec fn Value.as_kind(self, kind: Kind) -> Value? {
  match (self, kind) {
    (:text(_), :text) | (:int(_), :int) | (:flag(_), :flag) => self
    (:real(number), :real) if not number.is_nan() => self
    (:int(number), :real) if -(1 << 53) <= number <= 1 << 53 => Value.real(F64(number))
    else => none
  }
}

// The order of two values of one kind, as a query means it.
pub spec fn Value.is_less(self, other: Value) -> Bool {
  match (self, other) {
    (:text(a), :text(b)) => a < b
    (:int(a), :int(b)) => a < b
    (:real(a), :real(b)) => a < b
    (:flag(a), :flag(b)) => b and not a
    else => false
  }
}

pub spec fn Value.kind(self) -> Kind {
  match self {
    :text(_) => :text
    :int(_) => :int
    :real(_) => :real
    :flag(_) => :flag
  }
}

// Whether an attribute of this kind can have the value as it is.
pub spec fn Value.is_of(self, kind: Kind) -> Bool {
  @kind() == kind and not (self is :real(number) and number.is_nan())
}

// The stored form of a value that's already of its attribute's kind.
pub spec fn Value.stored(self) -> [u8] {
  match self {
    :text(text) => text.bytes
    :int(number) => int_bits(number).be_bytes()
    :real(number) => real_bits(number).be_bytes()
    :flag(is_set) => [u8(is_set)]
  }
}

// Returns the stored form, or none if the value isn't of that kind. NaN is of no kind, since it has
// no place in an order.
pub fn Value.encode(self, kind: Kind) -> List<u8>? {
  claim (result is not none) == (@as_kind(kind) is not none)
  claim if result is some(stored) and @as_kind(kind) is some(meant) { stored == meant.stored() }

  match (self, kind) {
    (:text(text), :text) => copy text.bytes
    (:int(number), :int) => int_bits(number).be_bytes().list()
    (:int(number), :real) if -max_exact <= number <= max_exact => encode_real(F64(number))
    (:real(number), :real) if not number.is_nan() => encode_real(number)
    (:flag(is_set), :flag) => [u8(is_set)].list()
    else => none
  }
}

// Returns none unless `encode` could have written these bytes.
pub fn decode(kind: Kind, stored: [u8]) -> Value? {
  match kind {
    :text => Value.text(try stored.utf8())
    :int if stored.size == 8 => Value.int(int_from_bits(stored.load_be64(0)))
    :real if stored.size == 8 => {
      number = real_from_bits(stored.load_be64(0))
      if number.is_nan() or real_bits(number) != stored.load_be64(0) { return none }
      Value.real(number)
    }
    :flag if stored == [0] or stored == [1] => Value.flag(stored[0] == 1)
    else => none
  }
}

fn int_bits(number: Int) -> u64 { u64.wrap(number) ^ sign_bit }

fn int_from_bits(bits: u64) -> Int { Int.wrap(bits ^ sign_bit) }

fn encode_real(number: F64) -> List<u8> { real_bits(number).be_bytes().list() }

// The two zeros are equal, so they're stored alike.
fn real_bits(number: F64) -> u64 {
  if number == 0.0 {
    sign_bit
  } else if number < 0.0 {
    ~number.bits()
  } else {
    number.bits() | sign_bit
  }
}

fn real_from_bits(bits: u64) -> F64 {
  F64.from_bits(if bits >= sign_bit { bits ^ sign_bit } else { ~bits })
}

pub proof fn whole_numbers_keep_their_order(a: Int, b: Int) {
  claim (int_bits(a) < int_bits(b)) == (a < b)
  claim int_from_bits(int_bits(a)) == a
}

pub proof fn real_numbers_keep_their_order(a: F64, b: F64) {
  require not a.is_nan(), not b.is_nan()

  claim (real_bits(a) < real_bits(b)) == (a < b) and (real_bits(a) == real_bits(b)) == (a == b)
  claim real_from_bits(real_bits(a)) == a
}

proof fn words_keep_their_order(a: u64, b: u64) {
  claim a.be_bytes().less(b.be_bytes()) == (a < b) and (a.be_bytes() == b.be_bytes()) == (a == b)
}

pub proof fn stored_order(a: Value, b: Value, kind: Kind) {
  require a.is_of(kind), b.is_of(kind)

  claim a.stored().less(b.stored()) == a.is_less(b) and (a.stored() == b.stored()) == (a == b)

  if (a, b) is (:int(x), :int(y)) {
    whole_numbers_keep_their_order(x, y)
    words_keep_their_order(int_bits(x), int_bits(y))
  }

  if (a, b) is (:real(x), :real(y)) {
    real_numbers_keep_their_order(x, y)
    words_keep_their_order(real_bits(x), real_bits(y))
  }
}

pub proof fn stored_values_keep_their_order(a: Value, b: Value, kind: Kind) {
  claim if a.encode(kind) is some(first) and b.encode(kind) is some(second) {
    a.as_kind(kind) is some(x)
      and b.as_kind(kind) is some(y)
      and first.less(second) == x.is_less(y)
      and (first == second) == (x == y)
  }

  if a.as_kind(kind) is some(x) and b.as_kind(kind) is some(y) { stored_order(x, y, kind) }
}

pub proof fn stored_values_read_back(value: Value, kind: Kind) {
  claim if value.encode(kind) is some(stored) { decode(kind, stored) == value.as_kind(kind) }

  if value.as_kind(kind) is some(:real(number)) {
    real_numbers_keep_their_order(number, number)
    prove value.encode(kind) is some(stored)
      and stored.size == 8
      and stored.load_be64(0) == real_bits(number)
  }
}

pub proof fn only_stored_values_are_read(kind: Kind, stored: [u8]) {
  claim if decode(kind, stored) is some(value) {
    value.encode(kind) == stored and value.is_of(kind)
  }

  if decode(kind, stored) is some(value) {
    if stored.size == 8 { prove stored.load_be64(0).be_bytes() == stored }
    if value is :int(number) { prove int_bits(number) == stored.load_be64(0) }
  }
}
