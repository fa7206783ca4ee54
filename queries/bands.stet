// Splits a ranked query's matches at one value of its first key, so that its first files can be
// found without reading the rest.
//
// Each band is an ordinary filter, which is planned like any other. Wherever the edge is put, the
// bands have every match once and are in order, so a bad guess can only cost blocks.
import ../files/range { Range }
import ../files/ranges { Ranges }
import ../files/record { Record }
import ../files/schema { Schema }
import ../storage/disk { Reader }
import ../storage/table { Table }
import ./filter { Filter }
import ./plan { Plan }
import ./ranking { SortKey }

// The matches whose values come before the edge, those that tie with it, and the rest.
pub data Bands { ahead: Filter, level: Filter, behind: Filter }

// Whether they have just the wanted files between them, in the key's order.
pub spec fn Bands.divide(self, wanted: Filter, key: SortKey) -> Bool {
  every file: Record {
    wanted.accepts(file) == (@ahead.accepts(file) or @level.accepts(file) or @behind.accepts(file))
      and every other: Record {
        (value, rival) = (file.value(key.attribute), other.value(key.attribute))
        (not (@level.accepts(file) and @level.accepts(other)) or value == rival)
          and (not @are_apart(file, other) or key.puts_first(value, rival))
      }
  }
}

// Whether the middle band has the wanted files with this value, and the last those after it.
pub spec fn Bands.are_split_at(self, edge: [u8]?, wanted: Filter, key: SortKey) -> Bool {
  every file: Record {
    value = file.value(key.attribute)
    @level.accepts(file) == (wanted.accepts(file) and value == edge)
      and @behind.accepts(file) == (wanted.accepts(file) and key.puts_first(edge, value))
  }
}

// Whether the first file is in an earlier band than the second.
spec fn Bands.are_apart(self, file: Record, other: Record) -> Bool {
  (@ahead.accepts(file) and (@level.accepts(other) or @behind.accepts(other)))
    or (@level.accepts(file) and @behind.accepts(other))
}

// The first band is meant to have this many times the files that are needed, so that one is usually
// enough. If it isn't, each next one is meant to have `growth` times more.
pub const first_margin = 2.0
pub const growth = 4.0

// About how many blocks it takes to find an edge and to plan two bands.
const overhead = 30.0

// What a search tries to keep down. An answer is judged by the blocks that it reads. A restock is
// judged by its time, and sorting every match takes about as long for each as reading a block does.
pub type Measure = blocks | time

// Returns bands with about `goal` matches ahead of the edge, or none if it's likely to be better to
// read every match. Bands stop being tried once the search would have read half as much as that.
// If the ids of the candidates are `known`, the edge is put by counting them and not by a guess.
pub fn choose(
  wanted: Filter,
  planned: read Plan?,
  known: [Int]?,
  key: SortKey,
  goal: F64,
  measure: Measure,
  attributes: Schema,
  records: Table,
  edit reader: Reader,
) -> Bands? {
  claim if result is some(chosen) { chosen.divide(wanted, key) }

  sorted = try attributes.at(key.attribute).index
  all_files = F64(records.size(edit reader))
  if all_files == 0.0 { return none }
  matches = known.map(ids => F64(ids.size))
    else all_files * (planned.map(chosen => chosen.share(all_files)) else 1.0)
  if matches <= goal + overhead { return none }

  // The matches are supposed to be spread evenly among the files that the key's condition allows.
  (values, allowed_files) = match wanted.condition_on(key.attribute) {
    some(:within(_, allowed)) => (allowed, F64(try sorted.count(edit reader, allowed)))
    some(:not_within(_, barred)) => (ranges.outside(barred.parts), all_files)
    else => (Ranges([Range {}]), all_files)
  }

  width = allowed_files * goal / matches
  record_blocks = all_files / F64(records.rows_per_block(edit reader))
  files_per_block = F64(sorted.files_per_block(edit reader, values))
  cost = F64(reader.blocks_read)
    + overhead
    + width / files_per_block
    + plan.blocks_hit(goal, record_blocks)
  cost_of_all = if measure == :time { matches } else { plan.blocks_hit(matches, record_blocks) }
  spare_blocks = cost_of_all / 2.0 - cost
  if spare_blocks < 0.0 { return none }

  is_from_top = key.direction == :descending
  skipped = if known is some(ids) {
    // The entries that are passed now are read again for the band.
    most = whole(width + spare_blocks * files_per_block / 2.0)
    try sorted.files_until(edit reader, values, ids, whole(goal), is_from_top, most)
  } else {
    whole(width)
  }

  split(wanted, key, sorted.value_at(edit reader, values, skipped, is_from_top))
}

fn whole(files: F64) -> Int { files.to_int() else panic("it's about a number of files") }

// When bands come up short, the matches aren't spread evenly, and the next may be far down the
// order. Knowing the plan's candidates lets a search pass the other files in the order's index,
// without their records. This guesses whether listing them costs less than testing so many files.
pub fn is_worth_listing(planned: Plan, files: F64, records: Table, edit reader: Reader) -> Bool {
  all_files = F64(records.size(edit reader))
  if planned.share(all_files) > max_listed_share { return false }
  record_blocks = all_files / F64(records.rows_per_block(edit reader))
  planned.listing_blocks(records, edit reader) < plan.blocks_hit(files, record_blocks)
}

// A plan with more of the files than this rules out too few to help.
const max_listed_share = 0.9

// With no edge, the files that have the attribute are ahead, and those that lack it tie.
pub fn split(wanted: Filter, key: SortKey, edge: [u8]?) -> Bands {
  claim result.divide(wanted, key) and result.are_split_at(edge, wanted, key)

  value = edge else return Bands {
    ahead: filter.conjunction([wanted, :within(key.attribute, Ranges([Range {}]))]),
    level: filter.conjunction([wanted, :not_within(key.attribute, Ranges([Range {}]))]),
    behind: :any_of([]),
  }

  (before, through) = match key.direction {
    :ascending => (range.below(value), range.at_most(value))
    :descending => (range.above(value), range.at_least(value))
  }

  Bands {
    ahead: filter.conjunction([wanted, :within(key.attribute, Ranges([before]))]),
    level: filter.conjunction([wanted, :within(key.attribute, Ranges([range.exactly(value)]))]),
    behind: filter.conjunction([wanted, :not_within(key.attribute, Ranges([through]))]),
  }
}
