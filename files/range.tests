const samples: List<Text> = ["", "\0", "a", "a\0", "a\0\0", "ab", "a\u{10ffff}", "b"]

test "each range has just the values that its comparison allows" {
  for bound in samples {
    for value in samples {
      expect exactly(bound).has(value) == (value == bound)
      expect below(bound).has(value) == (value < bound)
      expect at_most(bound).has(value) == (value <= bound)
      expect above(bound).has(value) == (value > bound)
      expect at_least(bound).has(value) == (value >= bound)
      expect starting_with(bound).has(value) == value.starts_with(bound)

      both = Range { low: bound.bytes, high: at_most(value).high }
      expect both.is_empty() == (value < bound) and both.is_single() == (value == bound)
    }
  }
}
