// Finding a filter's first matches in an order, without reading the rest where that can be helped.
part of livefolders

// Whether the ids that it has listed, if any, have every match among them.
spec fn Volume.is_aimed_at(self, aim: Aim, wanted: Filter) -> Bool {
  every file in @matches_of(wanted) { not (aim.listed is some(ids) and not ids.has(file.id)) }
}

// Returns the first matches in order. Where it's likely to save blocks, it splits them into bands
// by the first key, and only searches a band if those before it fall short of the limit.
fn Search.first_matches(
  edit self,
  wanted: Filter,
  order: [SortKey],
  limit: Limit?,
  take aim: Aim = Aim {},
) -> List<Stored> {
  proved require if @volume.is_consistent() { @volume.is_aimed_at(aim, wanted) }

  claim if @volume.is_consistent() {
    ranking.is_top(result, @volume.matches_of(wanted), order, limit)
  }

  planned = @plan_for(wanted)
  key = order.first() else return @oldest_records(wanted, planned, none, limit)
  most = limit else return @sort_matches(wanted, planned, order, none)
  split = @choose_bands(wanted, planned, key, most, aim)
    else return @sort_matches(wanted, plan.narrow(planned, aim.listed, key.attribute), order, most)

  proof if @volume.is_consistent() { @volume.matches_are_stored(split.behind) }

  tested_before = @files_tested
  plan_ahead = plan.narrow(@plan_for(split.ahead), aim.listed, key.attribute)
  ahead = @sort_matches(split.ahead, plan_ahead, order, most)

  // allow(may-not-terminate): each call reads blocks, and bands are only chosen until enough are.
  level: List<Stored> = if Limit.of(most - ahead.size) is some(room) {
    @first_matches(split.level, order[1..], room)
  } else {
    []
  }

  behind: List<Stored> = if Limit.of(most - ahead.size - level.size) is some(room) {
    shortfall = Shortfall { tested: @files_tested - tested_before, missing: room, limit: most }
    @first_matches(split.behind, order, room, @aim_again(aim, planned, shortfall))
  } else {
    []
  }

  proof if @volume.is_consistent() {
    @volume.bands_join(wanted, split, order, most, ahead, level, behind)
  }

  ahead + level + behind
}

// Returns bands whose first should fill the limit, or none if it's better to read every match.
fn Search.choose_bands(
  edit self,
  wanted: Filter,
  planned: read Plan?,
  key: SortKey,
  limit: Limit,
  aim: Aim,
) -> Bands? {
  claim if result is some(split) { split.divide(wanted, key) }

  span = try Span(wanted, key, @volume.schema)
  census = Census(records, edit @reader)
  matches = if aim.listed is some(ids) { F64(ids.size) } else { census.matches(planned) }
  size = try census.band_size(span, matches, aim.goal(limit), @measure, edit @reader)
  bands.choose(wanted, span, size, aim.listed, edit @reader)
}

// Returns the aim for the next band, after some have come up short. The search lists its candidates
// once that's worth it, and otherwise makes the band wider.
fn Search.aim_again(edit self, take aim: Aim, planned: read Plan?, shortfall: Shortfall) -> Aim {
  claim result.listed == old aim.listed
    or (planned is some(chosen)
      and result.listed is some(ids)
      and chosen.is_among(ids, @volume.store))

  if aim.listed is none
      and planned is some(chosen)
      and costs.is_worth_listing(chosen, shortfall, records, edit @reader) {
    return Aim { listed: gather.candidates(chosen, records, edit @reader, edit @indexes) }
  }

  aim.widened()
}

spec fn Volume.matches_behind(self, last: Stored, wanted: Filter, order: [SortKey]) -> [Stored] {
  @matches_of(wanted).filter(file => ranking.precedes(order, last, file))
}

// Returns the first of the matches that come after a file, which are the rest of those that tie
// with it on the first key and then those behind that.
fn Search.matches_after(
  edit self,
  last: Stored,
  wanted: Filter,
  order: [SortKey],
  limit: Limit,
) -> List<Stored> {
  claim if @volume.is_consistent() {
    ranking.is_top(result, @volume.matches_behind(last, wanted, order), order, limit)
  }

  key = order.first() else return @oldest_records(wanted, @plan_for(wanted), last.id, limit)

  split = bands.split(wanted, key, last.record().get(key.attribute))

  // allow(may-not-terminate): each call has one key fewer.
  level = @matches_after(last, split.level, order[1..], limit)
  behind: List<Stored> = if Limit.of(limit - level.size) is some(room) {
    @first_matches(split.behind, order, room)
  } else {
    []
  }

  proof if @volume.is_consistent() {
    @volume.rest_joins(last, wanted, split, order, limit, level, behind)
  }

  level + behind
}

// Finds the first matches by reading them all.
fn Search.sort_matches(
  edit self,
  wanted: Filter,
  planned: read Plan?,
  order: [SortKey],
  limit: Limit?,
) -> List<Stored> {
  proved require if @volume.is_consistent() { @volume.is_offered(wanted, planned) }

  claim if @volume.is_consistent() {
    ranking.is_top(result, @volume.matches_of(wanted), order, limit)
  }

  matches = @oldest_records(wanted, planned, none, none)
  ranking.first_of(matches, order, limit)
}

// Returns the oldest matches with their whole records, which is what an order compares.
fn Search.oldest_records(
  edit self,
  wanted: Filter,
  planned: read Plan?,
  after: Int?,
  limit: Limit?,
) -> List<Stored> {
  proved require if @volume.is_consistent() { @volume.is_offered(wanted, planned) }

  claim if @volume.is_consistent() {
    ranking.is_top(result, @volume.matches_newer(wanted, after), [], limit)
  }

  files = @oldest_matches<Stored>(wanted, planned, after, limit)
  proof if @volume.is_consistent() {
    @volume.matches_are_stored(wanted)
    ranking.top_is_top(@volume.matches_newer(wanted, after), [], limit)
  }

  files
}
