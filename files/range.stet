// Ranges of stored values. Every comparison in a query comes down to one of these.
import ./byte_order

// It starts at `low`, and stops short of `high` if there is one.
pub data Range { low: List<u8> = [], high: List<u8>? = none }

pub inline fn Range.has(self, value: [u8]) -> Bool { not value.less(@low) and @ends_after(value) }

pub inline fn Range.ends_after(self, value: [u8]) -> Bool {
  if @high is some(high) { value.less(high) } else { true }
}

// Nothing sorts between a value and this.
fn just_after(value: [u8]) -> List<u8> {
  claim every other: [u8] { other.less(result) == not value.less(other) }

  next = concat([value, [0]])
  prove every other: [u8] { other.less(next) == not value.less(other) } by {
    byte_order.nothing_between(value, next, other)
  }

  next
}

pub fn exactly(value: [u8]) -> Range {
  claim every other: [u8] { result.has(other) == (other == value) }

  Range { low: value, high: just_after(value) }
}

pub fn below(value: [u8]) -> Range {
  claim every other: [u8] { result.has(other) == (other.less(value)) }

  Range { high: value }
}

pub fn at_most(value: [u8]) -> Range {
  claim every other: [u8] { result.has(other) == (not value.less(other)) }

  Range { high: just_after(value) }
}

pub fn above(value: [u8]) -> Range {
  claim every other: [u8] { result.has(other) == (value.less(other)) }

  Range { low: just_after(value) }
}

pub fn at_least(value: [u8]) -> Range {
  claim every other: [u8] { result.has(other) == (not other.less(value)) }

  Range { low: value }
}

// This is for texts, in which the byte 0xff never appears.
pub fn starting_with(prefix: Str) -> Range {
  claim every text: Str { result.has(text) == text.starts_with(prefix) } by {
    byte_order.text_has_no_0xff(text.bytes)
    byte_order.prefixed_values_are_together(prefix.bytes, text.bytes)
  }

  Range { low: prefix.bytes, high: concat([prefix, [0xff]]) }
}

pub fn Range.is_empty(self) -> Bool {
  claim result == every value: [u8] { not @has(value) }

  @high is some(high) and not @low.less(high)
}

// Whether `low` is the only value in it.
pub fn Range.is_single(self) -> Bool {
  claim every value: [u8] {
    if result { @has(value) == (value == @low) }
  } by {
    if @high is some(high) { byte_order.nothing_between(@low, high, value) }
  }

  @high is some(high)
    and high.size == @low.size + 1
    and high.starts_with(@low)
    and high[@low.size] == 0
}
