const samples: List<Text> = ["", "\0", "a", "a\0", "a\0\0", "ab", "b", "c"]

type Sample = Int where 0 <= it < 8

test "a set has just the values of its ranges, in as few as will do" (
  bounds: List<(Sample, Sample?)>,
) {
  given = bounds.map(((low, high)) => Range {
    low: samples[low].bytes,
    high: high.map(at => copy samples[at].bytes),
  })

  is_given = samples.map(value => given.any(part => part.has(value)))
  expect samples.map(value => Ranges(given).has(value)) == is_given
  expect samples.map(value => not outside(given).has(value)) == is_given

  // Every bound is a sample, so each run of samples takes one range.
  runs = is_given.chunks_by(is_in => is_in).count(run => run[0])
  expect Ranges(given).parts.size == runs
}
