// Splits a ranked query's matches at one value of its first key, so that its first files can be
// found without reading the rest.
//
// Each band is an ordinary filter, which is planned like any other. Wherever the edge is put, the
// bands have every match once and are in order, so a bad guess can only cost blocks.
import ../files/index { Index }
import ../files/range { Range }
import ../files/ranges { Ranges }
import ../files/record { Record }
import ../files/schema { Schema }
import ../storage/disk { Reader }
import ./filter { Filter }
import ./ranking { SortKey }

// The matches whose values come before the edge, those that tie with it, and the rest.
pub data Bands { ahead: Filter, level: Filter, behind: Filter }

// Whether they have just the wanted files between them, in the key's order.
pub spec fn Bands.divide(self, wanted: Filter, key: SortKey) -> Bool {
  every file: Record {
    wanted.accepts(file) == (@ahead.accepts(file) or @level.accepts(file) or @behind.accepts(file))
      and every other: Record {
        (value, rival) = (file.value(key.attribute), other.value(key.attribute))
        (not (@level.accepts(file) and @level.accepts(other)) or value == rival)
          and (not @are_apart(file, other) or key.puts_first(value, rival))
      }
  }
}

// Whether the middle band has the wanted files with this value, and the last those after it.
pub spec fn Bands.are_split_at(self, edge: [u8]?, wanted: Filter, key: SortKey) -> Bool {
  every file: Record {
    value = file.value(key.attribute)
    @level.accepts(file) == (wanted.accepts(file) and value == edge)
      and @behind.accepts(file) == (wanted.accepts(file) and key.puts_first(edge, value))
  }
}

// Whether the first file is in an earlier band than the second.
spec fn Bands.are_apart(self, file: Record, other: Record) -> Bool {
  (@ahead.accepts(file) and (@level.accepts(other) or @behind.accepts(other)))
    or (@level.accepts(file) and @behind.accepts(other))
}

// The stretch of a key's index that a filter's matches can be in. Unless the filter requires the
// key's attribute, it may also have matches that the index doesn't list.
pub data Span { key: SortKey, index: Index, values: Ranges, is_required: Bool }

// Returns none if the key has no index.
pub fn Span.new(wanted: Filter, key: SortKey, attributes: Schema) -> Span? {
  index = try attributes.at(key.attribute).index
  (values, is_required) = match wanted.condition_on(key.attribute) {
    some(:within(_, allowed)) => (allowed, true)
    some(:not_within(_, barred)) => (ranges.outside(barred.parts), false)
    else => (Ranges([Range {}]), false)
  }

  Span { key, index, values, is_required }
}

// How many matches should be ahead of the edge, how many of the span's files that's likely to take,
// and the most that are worth passing to find them.
pub data BandSize { matches: Int, files: Int, max_files: Int }

// Returns bands whose first has about that size. If the candidates have been `listed`, the edge is
// put by counting them, and there are no bands if they're too far down.
pub fn choose(
  wanted: Filter,
  span: Span,
  size: BandSize,
  listed: [Int]?,
  edit reader: Reader,
) -> Bands? {
  claim if result is some(chosen) { chosen.divide(wanted, span.key) }

  Span { key, index, values, .. } = span
  is_from_top = key.direction == :descending
  skipped = if listed is some(ids) {
    try index.files_until(edit reader, values, ids, size.matches, is_from_top, size.max_files)
  } else {
    size.files
  }

  split(wanted, key, index.value_at(edit reader, values, skipped, is_from_top))
}

// With no edge, the files that have the attribute are ahead, and those that lack it tie.
pub fn split(wanted: Filter, key: SortKey, edge: [u8]?) -> Bands {
  claim result.divide(wanted, key) and result.are_split_at(edge, wanted, key)

  value = edge else return Bands {
    ahead: filter.conjunction([wanted, :within(key.attribute, Ranges([Range {}]))]),
    level: filter.conjunction([wanted, :not_within(key.attribute, Ranges([Range {}]))]),
    behind: :any_of([]),
  }

  (before, through) = match key.direction {
    :ascending => (range.below(value), range.at_most(value))
    :descending => (range.above(value), range.at_least(value))
  }

  Bands {
    ahead: filter.conjunction([wanted, :within(key.attribute, Ranges([before]))]),
    level: filter.conjunction([wanted, :within(key.attribute, Ranges([range.exactly(value)]))]),
    behind: filter.conjunction([wanted, :not_within(key.attribute, Ranges([through]))]),
  }
}
