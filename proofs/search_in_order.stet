// Why a search by bands finds what sorting every match does.
part of livefolders

proof fn Volume.bands_join(
  self,
  wanted: Filter,
  split: Bands,
  order: [SortKey],
  limit: Limit,
  ahead: [Stored],
  level: [Stored],
  behind: [Stored],
) {
  spec (first, second, third) =
    (@matches_of(split.ahead), @matches_of(split.level), @matches_of(split.behind))

  require records.is_sound(@store), order.size > 0, split.divide(wanted, order[0])
  require ranking.is_top(ahead, first, order, limit)
  require ranking.fills(level, second, order[1..], limit - ahead.size)
  require ranking.fills(behind, third, order, limit - ahead.size - level.size)

  claim ranking.is_top(ahead + level + behind, @matches_of(wanted), order, limit)

  @matches_are_stored(wanted)
  @matches_are_stored(split.ahead)
  @matches_are_stored(split.level)
  @matches_are_stored(split.behind)

  // The middle band's files tie on the first key, so the other keys put them in order.
  prove ranking.fills(level, second, order, limit - ahead.size)
  ranking.tops_join(ahead, level, first, second, order, limit)
  ranking.tops_join(ahead + level, behind, first + second, third, order, limit)
  prove every file in @matches_of(wanted) { (first + second + third).has(file) }
}

proof fn Volume.rest_joins(
  self,
  last: Stored,
  wanted: Filter,
  split: Bands,
  order: [SortKey],
  limit: Limit,
  level: [Stored],
  behind: [Stored],
) {
  require records.is_sound(@store), order.size > 0
  require split.are_split_at(order[0].of(last), wanted, order[0])
  require ranking.is_top(level, @matches_behind(last, split.level, order[1..]), order[1..], limit)
  require ranking.fills(behind, @matches_of(split.behind), order, limit - level.size)

  claim ranking.is_top(level + behind, @matches_behind(last, wanted, order), order, limit)

  spec (first, second) = (@matches_behind(last, split.level, order[1..]), @matches_of(split.behind))
  @matches_are_stored(wanted)
  @matches_are_stored(split.level)
  @matches_are_stored(split.behind)
  prove every file in first { order[0].of(file) == order[0].of(last) }
  prove every file in second { order[0].puts_first(order[0].of(last), order[0].of(file)) }
  ranking.tops_join(level, behind, first, second, order, limit)
  prove every file in @matches_behind(last, wanted, order) { (first + second).has(file) }
  prove every file in first + second { @matches_behind(last, wanted, order).has(file) }
}
