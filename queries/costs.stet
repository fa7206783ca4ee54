// Guesses how many blocks each way of searching would read, and so which is worth taking.
//
// Every way finds the same files, so a wrong guess only costs blocks. The guesses suppose that
// attributes are unrelated, and that matches are spread evenly. They read a few blocks themselves,
// so each looks up no more than it needs.
import ../storage/disk { Reader }
import ../storage/table { Table }
import ./bands { BandSize, Span }
import ./plan { Plan }

// The size of a volume, which most guesses start from.
pub type Census { records: Table, files: F64 }

pub fn Census.new(records: Table, edit reader: Reader) -> Census {
  Census { records, files: F64(records.size(edit reader)) }
}

// How many blocks the records fill, which is what a scan reads.
fn Census.record_blocks(self, edit reader: Reader) -> F64 {
  @files / F64(@records.rows_per_block(edit reader))
}

// What share of all the files meet every part of the plan.
fn Census.share_of(self, planned: Plan) -> F64 {
  :intersection(parts) = planned.source else return min(F64(planned.files) / @files, 1.0)
  var share = 1.0
  for part in parts { share *= min(F64(part.files) / @files, 1.0) }
  share
}

// With no plan, any file may match.
pub fn Census.matches(self, planned: read Plan?) -> F64 {
  @files * (planned.map(chosen => @share_of(chosen)) else 1.0)
}

// How many of the blocks some files that are chosen at random are likely to be in.
fn blocks_hit(files: F64, blocks: F64) -> F64 { blocks * (1.0 - (-files / blocks).exp()) }

fn whole(count: F64) -> Int {
  count.to_int() else panic("it's a number of files or blocks")
}

// How many blocks of indexes a plan reads at the least.
fn index_blocks(planned: Plan, edit reader: Reader) -> F64 {
  claim terminates

  match planned.source {
    :lookup(_, found, allowed) =>
      1.0 + F64(planned.files) / F64(found.files_per_block(edit reader, allowed))
    :listed(_) => 0.0
    :union(parts) => parts.sum(part => index_blocks(part, edit reader))
    :intersection(parts) => index_blocks(parts[0], edit reader)
  }
}

// How many blocks it takes to list a plan's candidates.
fn listing_blocks(planned: Plan, records: Table, edit reader: Reader) -> F64 {
  var total = index_blocks(planned, edit reader)
  for part in planned.parts()[1..] {
    if is_worth_reading(part, planned.files, 1.0, records, edit reader) {
      total += index_blocks(part, edit reader)
    }
  }

  total
}

// With no more candidates than this, weighing another index takes about as many reads as they do.
const few_candidates = 8

// Whether reading one more part of an `and` would save more than it costs. A block of an index
// covers hundreds of files, and each candidate may cost a block of its own, so it often does.
//
// The sides of an `or` have their files in the same blocks, which can only be saved once. So a side
// may only count on as much of them as its `weight` in the `or`, which is from 0 to 1.
pub fn is_worth_reading(
  part: Plan,
  candidates: Int,
  weight: F64,
  records: Table,
  edit reader: Reader,
) -> Bool {
  if candidates <= few_candidates { return false }
  census = Census(records, edit reader)
  blocks = weight * census.record_blocks(edit reader)
  remaining = F64(candidates) * F64(part.files) / census.files
  saved = blocks_hit(F64(candidates), blocks) - blocks_hit(remaining, blocks)
  index_blocks(part, edit reader) < saved
}

// This many conditions are always weighed, which saves looking up the size of a scan.
const few_conditions = 16

// About how many blocks it takes to count and read one.
const blocks_per_condition = 10

// Returns how many of the conditions in a query's `or`s are worth weighing one by one. They're
// allowed half a scan in all, since a ranked search plans them again for each band.
pub fn affordable_conditions(total: Int, records: Table, edit reader: Reader) -> Int {
  if total <= few_conditions { return total }
  scan_blocks = whole(Census(records, edit reader).record_blocks(edit reader).floor())
  min(max((scan_blocks / 2 - reader.blocks_read) / blocks_per_condition, few_conditions), total)
}

// A plan is selective if it offers less than this share of the files.
const selective_share = 0.01

// A range's index has to be read in full to know which of its files is oldest. If many files match,
// it's cheaper to test the oldest of the runs' files, or of all files. Returns how many blocks to
// spend on that before reading the indexes after all, or none if that's unlikely to be enough.
// A selective query always starts from its best index, unless it's going on from an earlier search,
// which it may do many times.
pub fn patience(
  planned: Plan,
  needed: Int,
  is_resumed: Bool,
  records: Table,
  edit reader: Reader,
) -> Int? {
  census = Census(records, edit reader)
  matches = census.matches(planned)
  if matches <= F64(needed) { return none }
  if census.share_of(planned) < selective_share and not is_resumed { return none }
  offered = planned.parts().first_where(part => part.is_one_value()).map(part => F64(part.files))
    else census.files
  expected = blocks_hit(offered, census.record_blocks(edit reader)) * F64(needed) / matches
  allowed = listing_blocks(planned, records, edit reader) / 2.0
  if expected > allowed { none } else { whole(allowed) }
}

// What a search tries to keep down. An answer is judged by the blocks that it reads. A refill is
// judged by its time, and sorting every match takes about as long for each as reading a block does.
pub type Measure = blocks | time

// How a search sizes its next band, which is meant to have `margin` times the files that it needs.
// The first margin is usually enough. Once the candidates are `listed`, they can be counted.
pub data Aim { margin: F64 = 2.0, listed: List<Int>? = none }

pub fn Aim.goal(self, limit: Int) -> F64 { F64(limit) * @margin }

// If a band comes up short, the next has this many times its margin.
const growth = 4.0

pub fn Aim.widened(take self) -> Aim { Aim { margin: @margin * growth, listed: take @listed } }

// About how many blocks it takes to find an edge and to plan two bands.
const band_overhead = 30.0

// Returns the size of a band that has about `goal` of the matches, or none if it's likely to be
// better to read them all. Bands stop being tried once the search would have read half as much as
// that.
pub fn Census.band_size(
  self,
  span: Span,
  matches: F64,
  goal: F64,
  measure: Measure,
  edit reader: Reader,
) -> BandSize? {
  if @files == 0.0 or matches <= goal + band_overhead { return none }
  spanned = if span.is_required {
    F64(try span.index.count(edit reader, span.values))
  } else {
    @files
  }

  width = spanned * goal / matches
  blocks = @record_blocks(edit reader)
  files_per_block = F64(span.index.files_per_block(edit reader, span.values))
  cost =
    F64(reader.blocks_read) + band_overhead + width / files_per_block + blocks_hit(goal, blocks)
  cost_of_all = if measure == :time { matches } else { blocks_hit(matches, blocks) }
  spare_blocks = cost_of_all / 2.0 - cost
  if spare_blocks < 0.0 { return none }

  // The entries that are passed in looking for the edge are read again for the band.
  max_files = whole(width + spare_blocks * files_per_block / 2.0)
  BandSize { matches: whole(goal), files: whole(width), max_files }
}

// A plan with more of the files than this rules out too few to help.
const max_listed_share = 0.9

// How many files the bands so far have tested, and how many of the limit they didn't find.
pub data Shortfall { tested: Int, missing: Int, limit: Int }

// When bands come up short, the matches aren't spread evenly, and the next may be far down the
// order. Listing the plan's candidates lets a search pass the other files in the order's index,
// without their records. Returns whether that costs less than testing a wider band's files.
pub fn is_worth_listing(
  planned: Plan,
  shortfall: Shortfall,
  records: Table,
  edit reader: Reader,
) -> Bool {
  census = Census(records, edit reader)
  if census.share_of(planned) > max_listed_share { return false }
  to_test = F64(shortfall.tested) * growth * F64(shortfall.missing) / F64(shortfall.limit)
  testing = blocks_hit(to_test, census.record_blocks(edit reader))
  listing_blocks(planned, records, edit reader) < testing
}
