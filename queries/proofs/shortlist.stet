// Why a folder's last file and the next one are enough to tell what an edit does to it.
part of shortlist

spec fn beats(order: [SortKey], entrant: Stored?, rival: Stored?) -> Bool {
  entrant is some(file) and not (rival is some(other) and not ranking.precedes(order, file, other))
}

spec fn Shortlist.knows_up_to(self, order: [SortKey], entrant: Stored?) -> Bool {
  entrant is some(file)
    and (@is_whole or (@files.last() is some(last) and not ranking.precedes(order, last, file)))
}

proof fn Shortlist.knows_just_its_files(self, order: [SortKey], matches: [Stored]) {
  require @leads(matches, order), ranking.have_own_ids(matches)

  claim every file: Stored {
    @files.has(file) == (matches.has(file) and @knows_up_to(order, file))
  }

  ranking.is_total_order(order)
}

// The folder's files are those that are ahead of the next one.
proof fn Shortlist.knows_the_top(self, order: [SortKey], limit: Limit, matches: [Stored]) {
  require @is_whole or @files.size >= limit
  require @leads(matches, order), ranking.have_own_ids(matches)

  spec listed = @files.first_items(limit)
  claim ranking.top(matches, order, limit) == listed
  claim every file: Stored {
    listed.has(file)
      == (matches.has(file) and @knows_up_to(order, file) and beats(order, file, @files.get(limit)))
  }

  ranking.is_total_order(order)
  ranking.only_top(listed, matches, order, limit)
}

// Puts a file in its place among some that are in order.
spec fn with_file(files: [Stored], order: [SortKey], added: Stored) -> [Stored] {
  files.filter(file => ranking.precedes(order, file, added))
    + [added]
    + files.filter(file => not ranking.precedes(order, file, added))
}

proof fn Shortlist.tops_after_edit(
  self,
  order: [SortKey],
  limit: Limit,
  was: [Stored],
  now: [Stored],
  before: Stored?,
  after: Stored?,
) {
  require @is_ready(order, limit, before, after),
    @leads(was, order),
    is_edit(was, now, before, after)

  spec (last, next) = (@files.get(limit - 1), @files.get(limit))
  spec (old_top, new_top) = (ranking.top(was, order, limit), ranking.top(now, order, limit))
  spec was_in = @knows_up_to(order, before) and beats(order, before, next)
  spec is_in = beats(order, after, if was_in { next } else { last })
  claim every file: Stored {
    old_top.has(file) == (was.has(file) and @knows_up_to(order, file) and beats(order, file, next))
  }

  claim if last is some(file) { old_top.has(file) }
  claim if next is some(file) { was.has(file) and not old_top.has(file) }
  claim every file: Stored {
    new_top.has(file)
      == ((is_in and after == file)
        or (was_in and not is_in and next == file)
        or (old_top.has(file) and before != file and not (is_in and not was_in and last == file)))
  }

  @knows_the_top(order, limit, was)
  ranking.is_total_order(order)
  kept: [Stored] = if before is some(gone) and old_top.find(gone) is some(at) {
    if is_in or next is none { old_top.without(at) } else { @files[..=limit].without(at) }
  } else if is_in {
    @files.first_items(limit - 1)
  } else {
    old_top
  }

  prove ranking.are_in_order(kept, order)
  prove every file: Stored {
    kept.has(file)
      == ((was_in and not is_in and next == file)
        or (old_top.has(file) and before != file and not (is_in and not was_in and last == file)))
  }

  if is_in and after is some(added) {
    listed = with_file(kept, order, added)
    prove every file in kept { file.id != added.id }
    prove ranking.are_in_order(listed, order) and listed.size == kept.size + 1
    prove every file: Stored { listed.has(file) == (kept.has(file) or file == added) }
    prove ranking.is_top(listed, now, order, limit)
    ranking.only_top(listed, now, order, limit)
  } else {
    prove ranking.is_top(kept, now, order, limit)
    ranking.only_top(kept, now, order, limit)
  }
}
