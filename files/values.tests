fn stored(value: Value, kind: Kind) -> List<u8> {
  value.encode(kind) else panic("it's of that kind")
}

test "whole numbers read back, and sort as their bytes do" (a: Int, b: Int) {
  expect decode(:int, stored(:int(a), :int)) == Value.int(a)
  expect stored(:int(a), :int).less(stored(:int(b), :int)) == (a < b)
}

test "real numbers read back, and sort as their bytes do" {
  reals = [-F64.infinity(), -2.5, -1.0, -5e-324, -0.0, 0.0, 5e-324, 0.1, 1e300, F64.infinity()]
  for a in reals {
    expect decode(:real, stored(:real(a), :real)) == Value.real(a)
    for b in reals {
      expect stored(:real(a), :real).less(stored(:real(b), :real)) == (a < b)
    }
  }
}

test "texts and flags read back" (text: Text, is_set: Bool) {
  expect decode(:text, stored(:text(text), :text)) == Value.text(text)
  expect decode(:flag, stored(:flag(is_set), :flag)) == Value.flag(is_set)
}

test "a whole number is also a real one, as long as nothing is lost" {
  expect stored(:int(3), :real) == stored(:real(3.0), :real)
  expect Value.int((1 << 53) + 1).encode(:real) is none
}

expect Value.real(0.0 / 0.0).encode(:real) is none
expect Value.real(3.0).encode(:int) is none and Value.text("3").encode(:int) is none

test "only a value's own stored form is read" (kind: Kind, bytes: List<u8>, word: u64) {
  for form in [bytes, word.be_bytes().list(), (~sign_bit).be_bytes().list()] {
    if decode(kind, form) is some(value) { expect stored(value, kind) == form }
  }
}
