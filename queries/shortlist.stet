// The first few matches of a folder that has a limit, kept in memory so that an edit can tell whom
// it pushes out or lets in without running the folder's query.
//
// It holds more files than the folder does. The spare ones take the place of those that leave, so
// the query only has to be run again when one leaves and they're used up.

part proofs/shortlist

import ../files/record { Stored }
import ./ranking { Limit, SortKey }

// `files` are the first matches, in order, and `is_whole` says that there are no others.
pub data Shortlist { files: List<Stored> = [], is_whole: Bool = false }

// Whether it's right for a folder that has these matches.
pub spec fn Shortlist.leads(self, matches: [Stored], order: [SortKey]) -> Bool {
  ranking.are_first(@files, matches, order)
    and (not @is_whole or every file in matches { @files.has(file) })
}

// Whether an edit of one file turns one list of matches into the other. `before` and `after` are
// that file, whenever it's a match.
pub spec fn is_edit(was: [Stored], now: [Stored], before: Stored?, after: Stored?) -> Bool {
  ranking.have_own_ids(was)
    and ranking.have_own_ids(now)
    and not (before is some(file) and not was.has(file))
    and not (before is some(file) and after is some(edited) and file.id != edited.id)
    and not (before is none and after is some(edited) and was.any(file => file.id == edited.id))
    and every file: Stored {
      now.has(file) == (after == file or (was.has(file) and before != file))
    }
}

// How many files to hold. There are more spares for a larger limit, whose query costs more. No
// volume has as many files as the largest Int.
pub fn capacity(limit: Limit) -> Limit { limit.checked_mul(3) else Int.max_value() }

// Whether it knows the folder's files, and which one would be let in next.
pub fn Shortlist.is_filled(self, limit: Limit) -> Bool { @is_whole or @files.size > limit }

// Whether it knows enough for one edit. That takes no spare, unless the edit sends one of the
// folder's own files past the last of them. `before` and `after` are the file, whenever it's a
// match.
pub fn Shortlist.is_ready(
  self,
  order: [SortKey],
  limit: Limit,
  before: read Stored?,
  after: read Stored?,
) -> Bool {
  @is_filled(limit)
    or (@files.size == limit and (@reaches(order, after) or not @reaches(order, before)))
}

// Whether it knows every match that's ahead of this one.
fn Shortlist.reaches(self, order: [SortKey], entrant: read Stored?) -> Bool {
  claim result == @knows_up_to(order, entrant)

  file = entrant else return false
  @is_whole or (@files.last() is some(last) and not ranking.is_before(order, last, file))
}

pub data Moves { left: Stored? = none, entered: Stored? = none }

// Whether they name just the files that are in one listing and not the other, as they are in it.
pub spec fn Moves.lead_from(self, was: [Stored], now: [Stored]) -> Bool {
  every file: Stored {
    (@left == file) == (was.has(file) and not now.any(other => other.id == file.id))
      and (@entered == file) == (now.has(file) and not was.any(other => other.id == file.id))
  }
}

// Returns who leaves and enters the folder when one file is edited. `before` and `after` are that
// file, whenever it matches the folder's condition.
pub fn Shortlist.moves(
  self,
  order: [SortKey],
  limit: Limit,
  before: read Stored?,
  after: read Stored?,
) -> Moves {
  claim every was: [Stored] {
    every now: [Stored] {
      if @is_ready(order, limit, before, after)
          and @leads(was, order)
          and is_edit(was, now, before, after) {
        result.lead_from(ranking.top(was, order, limit), ranking.top(now, order, limit))
      }
    }
  } by {
    @tops_after_edit(order, limit, was, now, before, after)
  }

  last: read Stored? = @files.get(limit - 1)
  next: read Stored? = @files.get(limit)
  if before is some(file) and @reaches(order, file) and is_ahead_of(order, file, next) {
    if after is some(edited) and is_ahead_of(order, edited, next) { return Moves {} }
    return Moves { left: file, entered: next }
  }

  if after is some(edited) and is_ahead_of(order, edited, last) {
    return Moves { left: last, entered: edited }
  }

  Moves {}
}

fn is_ahead_of(order: [SortKey], file: Stored, rival: read Stored?) -> Bool {
  claim result == beats(order, file, rival)

  if rival is some(other) { ranking.is_before(order, file, other) } else { true }
}

// Follows the same edit. A file that goes behind all of those held is let go, since others may be
// ahead of it.
pub fn Shortlist.follow(
  edit self,
  order: [SortKey],
  limit: Limit,
  before: read Stored?,
  after: read Stored?,
) {
  claim every was: [Stored] {
    every now: [Stored] {
      if (old self).leads(was, order) and is_edit(was, now, before, after) {
        // It's still right, and if it was ready, it still has all of the folder's files.
        @leads(now, order)
          and (not (old self).is_ready(order, limit, before, after)
            or @is_whole
            or @files.size >= limit)
      }
    }
  }

  proof ranking.is_total_order(order)

  // This goes by the last file before the edit, which may be the edited one.
  is_kept = @reaches(order, after)
  if before is some(file) {
    at = @place_of(order, file)
    if at < @files.size { @files.remove(at) }
  }

  spec others = @files
  prove every was: [Stored] {
    every now: [Stored] {
      if (old self).leads(was, order) and is_edit(was, now, before, after) {
        ranking.are_in_order(others, order)
          and (others.size == old @files.size or (old self).knows_up_to(order, before))
          and every file: Stored {
            others.has(file) == ((old @files).has(file) and before != file)
          }
      }
    }
  }

  if is_kept and after is some(file) { @files.insert(@place_of(order, file), file) }

  prove every was: [Stored] {
    every now: [Stored] {
      if (old self).leads(was, order) and is_edit(was, now, before, after) { @leads(now, order) }
    }
  } by {
    (old self).knows_just_its_files(order, was)
    prove ranking.are_in_order(@files, order)
    prove every file: Stored {
      @files.has(file) == (others.has(file) or (is_kept and after == file))
    }
  }

  if @files.size > capacity(limit) {
    @files.truncate(capacity(limit))
    @is_whole = false
  }
}

fn Shortlist.place_of(self, order: [SortKey], file: Stored) -> Int {
  claim 0 <= result <= @files.size
  claim if ranking.are_in_order(@files, order) {
    every at in 0..@files.size { ranking.precedes(order, @files[at], file) == (at < result) }
  }

  proof ranking.is_total_order(order)
  @files.partition_point(held => ranking.is_before(order, held, file))
}
