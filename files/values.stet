// The values that attributes have, and their stored form.
//
// Two values of one kind compare as their stored bytes do, so that indexes and queries only ever
// compare bytes.

pub type Kind = text | int | real | flag

pub type Value = text(Text) | int(Int) | real(F64) | flag(Bool)

const sign_bit: u64 = 1 << 63

// Every whole number up to this size is exactly a real number.
const max_exact = 1 << 53

// Returns the stored form, or none if the value isn't of that kind. NaN is of no kind, since it has
// no place in an order.
pub fn Value.encode(self, kind: Kind) -> List<u8>? {
  match (self, kind) {
    (:text(text), :text) => copy text.bytes
    (:int(number), :int) => int_bits(number).be_bytes().list()
    (:int(number), :real) if -max_exact <= number <= max_exact => encode_real(F64(number))
    (:real(number), :real) if not number.is_nan() => encode_real(number)
    (:flag(is_set), :flag) => [u8(is_set)].list()
    else => none
  }
}

// Returns none unless `encode` could have written these bytes.
pub fn decode(kind: Kind, stored: [u8]) -> Value? {
  match kind {
    :text => Value.text(try stored.utf8())
    :int if stored.size == 8 => Value.int(int_from_bits(stored.load_be64(0)))
    :real if stored.size == 8 => {
      number = real_from_bits(stored.load_be64(0))
      if number.is_nan() or real_bits(number) != stored.load_be64(0) { return none }
      Value.real(number)
    }
    :flag if stored == [0] or stored == [1] => Value.flag(stored[0] == 1)
    else => none
  }
}

fn int_bits(number: Int) -> u64 { u64.wrap(number) ^ sign_bit }

fn int_from_bits(bits: u64) -> Int { Int.wrap(bits ^ sign_bit) }

fn encode_real(number: F64) -> List<u8> { real_bits(number).be_bytes().list() }

// The two zeros are equal, so they're stored alike.
fn real_bits(number: F64) -> u64 {
  if number == 0.0 {
    sign_bit
  } else if number < 0.0 {
    ~number.bits()
  } else {
    number.bits() | sign_bit
  }
}

fn real_from_bits(bits: u64) -> F64 {
  F64.from_bits(if bits >= sign_bit { bits ^ sign_bit } else { ~bits })
}

pub proof fn whole_numbers_keep_their_order(a: Int, b: Int) {
  claim (int_bits(a) < int_bits(b)) == (a < b)
  claim int_from_bits(int_bits(a)) == a
}
