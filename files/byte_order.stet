// Lemmas about the order of byte strings, for the proofs about ranges and indexes.

// How many bytes the two have in common before they first differ.
spec fn shared_size(a: [u8], b: [u8]) -> Int {
  claim 0 <= result <= min(a.size, b.size) and a[..result] == b[..result]
  claim result == min(a.size, b.size) or a[result] != b[result]

  if a.size == 0 or b.size == 0 or a[0] != b[0] { 0 } else { 1 + shared_size(a[1..], b[1..]) }
}

pub proof fn nothing_between(value: [u8], next: [u8], other: [u8]) {
  require next == value + [0]

  claim other.less(next) == not value.less(other)
}

// What starts with a prefix comes straight after it, and before the prefix with 0xff added.
pub proof fn prefixed_values_are_together(prefix: [u8], value: [u8]) {
  require not value.has(0xff)

  claim value.starts_with(prefix) == (not value.less(prefix) and value.less(prefix + [0xff]))
}

pub proof fn text_has_no_0xff(text: [u8]) {
  require is_utf8(text)

  claim not text.has(0xff)
}

// A value that's cut short, whatever is then added to it, stays above a lower one that's cut too.
pub proof fn cut_stays_above(low: [u8], value: [u8], kept: Int, added: [u8]) {
  require kept >= 0, not value.less(low)

  claim not (value[..min(kept, value.size)] + added).less(low[..min(kept, low.size)])

  at = shared_size(value, low)
  less_past(value[..min(kept, value.size)] + added, low[..min(kept, low.size)], min(at, kept))
}

// It also stays below a higher one that's cut, if that has an ending above what's added to the
// value.
pub proof fn cut_stays_below_cut(value: [u8], high: [u8], kept: Int, added: [u8], ending: [u8]) {
  require 0 <= kept <= high.size, value.less(high), added.less(ending)
  require kept <= value.size or added.size == 0

  claim (value[..min(kept, value.size)] + added).less(high[..kept] + ending)
}
