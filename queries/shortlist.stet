// The first few matches of a folder that has a limit, kept in memory so that an edit can tell whom
// it pushes out or lets in without running the folder's query.
//
// It holds more files than the folder does. The spare ones take the place of those that leave, so
// the query only has to be run again when they're used up.
import ../files/record { Stored }
import ./ranking { Limit, SortKey }

// `files` are the first matches, in order, and `is_whole` says that there are no others.
pub data Shortlist { files: List<Stored> = [], is_whole: Bool = false }

// How many files to hold. There are more spares for a larger limit, whose query costs more. None is
// as many as there are.
pub fn capacity(limit: Limit) -> Limit? { limit.checked_mul(3) }

// Whether it knows the folder's files, and which one would be let in next.
pub fn Shortlist.is_stocked(self, limit: Limit) -> Bool { @is_whole or @files.size > limit }

pub data Moves { left: Stored? = none, entered: Stored? = none }

// Returns who leaves and enters the folder when one file is edited. `before` and `after` are that
// file, whenever it matches the folder's condition.
pub fn Shortlist.moves(
  self,
  order: [SortKey],
  limit: Limit,
  before: read Stored?,
  after: read Stored?,
) -> Moves {
  last: read Stored? = @files.get(limit - 1)
  next: read Stored? = @files.get(limit)
  if before is some(file) and is_ahead_of(order, file, next) {
    if after is some(edited) and is_ahead_of(order, edited, next) { return Moves {} }
    return Moves { left: file, entered: next }
  }

  if after is some(edited) and is_ahead_of(order, edited, last) {
    return Moves { left: last, entered: edited }
  }

  Moves {}
}

fn is_ahead_of(order: [SortKey], file: Stored, rival: read Stored?) -> Bool {
  if rival is some(other) { ranking.is_before(order, file, other) } else { true }
}

// Follows the same edit. A file that goes behind all of those held is let go, since others may be
// ahead of it.
pub fn Shortlist.follow(
  edit self,
  order: [SortKey],
  limit: Limit,
  before: read Stored?,
  after: read Stored?,
) {
  if before is some(file) {
    at = @place_of(order, file)
    if at < @files.size { @files.remove(at) }
  }

  if after is some(file) {
    at = @place_of(order, file)
    if at < @files.size or @is_whole { @files.insert(at, file) }
  }

  if capacity(limit) is some(most) and @files.size > most {
    @files.truncate(most)
    @is_whole = false
  }
}

fn Shortlist.place_of(self, order: [SortKey], file: Stored) -> Int {
  @files.partition_point(held => ranking.is_before(order, held, file))
}
