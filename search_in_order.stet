// Answering a query that has an order or a limit.
part of livefolders

spec fn Volume.matches_behind(self, last: Stored, wanted: Filter, order: [SortKey]) -> [Stored] {
  @matches_of(wanted).filter(file => ranking.precedes(order, last, file))
}

// Returns the first matches in order. Where it's likely to save blocks, it splits them into bands
// by the first key, and only searches a band if those before it fall short of the limit. Any
// ids that are `known` have every match among them.
fn Search.first_matches(
  edit self,
  wanted: Filter,
  order: [SortKey],
  limit: Limit?,
  margin: F64 = costs.first_margin,
  known: [Int]? = none,
) -> List<Stored> {
  proved require if @volume.is_consistent() and known is some(ids) {
    every file in @volume.matches_of(wanted) { ids.has(file.id) }
  }

  claim if @volume.is_consistent() {
    ranking.is_top(result, @volume.matches_of(wanted), order, limit)
  }

  proof if @volume.is_consistent() { @volume.matches_are_stored(wanted) }
  planned = @plan_for(wanted)
  key = order.first() else return @oldest_records(wanted, planned, none, limit)
  most = limit else return @sort_matches(wanted, planned, order, none)
  split = @choose_bands(wanted, planned, known, key, F64(most) * margin) else {
    narrowed = plan.narrow(planned, known, key.attribute)
    return @sort_matches(wanted, narrowed, order, most)
  }

  proof if @volume.is_consistent() { @volume.matches_are_stored(split.ahead) }

  tested_before = @files_tested
  plan_ahead = plan.narrow(@plan_for(split.ahead), known, key.attribute)
  ahead = @sort_matches(split.ahead, plan_ahead, order, most)

  // allow(may-not-terminate): each call reads blocks, and bands are only chosen until enough are.
  level: List<Stored> = if Limit.of(most - ahead.size) is some(room) {
    @first_matches(split.level, order[1..], room)
  } else {
    []
  }

  behind: List<Stored> = if Limit.of(most - ahead.size - level.size) is some(room) {
    // The next band is likely to test this many files, going by those so far.
    to_test = F64(@files_tested - tested_before) * costs.growth * F64(room) / F64(most)
    if known is none
        and planned is some(chosen)
        and costs.is_worth_listing(chosen, to_test, records, edit @reader) {
      ids = gather.candidates(chosen, records, edit @reader, edit @indexes)
      @first_matches(split.behind, order, room, known: ids[..])
    } else {
      wider = margin * costs.growth
      @first_matches(split.behind, order, room, wider, known)
    }
  } else {
    []
  }

  proof if @volume.is_consistent() {
    @volume.bands_join(wanted, split, order, most, ahead, level, behind)
  }

  ahead + level + behind
}

// Returns bands with about `goal` matches in the first, or none if it's better to read every match.
fn Search.choose_bands(
  edit self,
  wanted: Filter,
  planned: read Plan?,
  known: [Int]?,
  key: SortKey,
  goal: F64,
) -> Bands? {
  claim if result is some(split) { split.divide(wanted, key) }

  span = try Span(wanted, key, @volume.schema)
  census = Census(records, edit @reader)
  matches = known.map(ids => F64(ids.size)) else census.matches(planned)
  size = try census.band_size(span, matches, goal, @measure, edit @reader)
  bands.choose(wanted, span, size, known, edit @reader)
}

// Returns the first of the matches that come after a file, which are the rest of those that tie
// with it on the first key and then those behind that.
fn Search.matches_after(
  edit self,
  last: Stored,
  wanted: Filter,
  order: [SortKey],
  limit: Limit,
) -> List<Stored> {
  claim if @volume.is_consistent() {
    ranking.is_top(result, @volume.matches_behind(last, wanted, order), order, limit)
  }

  proof if @volume.is_consistent() { @volume.matches_are_stored(wanted) }
  key = order.first() else return @oldest_records(wanted, @plan_for(wanted), last.id, limit)

  split = bands.split(wanted, key, last.record().get(key.attribute))

  // allow(may-not-terminate): each call has one key fewer.
  level = @matches_after(last, split.level, order[1..], limit)
  behind: List<Stored> = if Limit.of(limit - level.size) is some(room) {
    @first_matches(split.behind, order, room)
  } else {
    []
  }

  proof if @volume.is_consistent() {
    @volume.rest_joins(last, wanted, split, order, limit, level, behind)
  }

  level + behind
}

// Finds the first matches by reading them all.
fn Search.sort_matches(
  edit self,
  wanted: Filter,
  planned: read Plan?,
  order: [SortKey],
  limit: Limit?,
) -> List<Stored> {
  proved require if @volume.is_consistent() { @volume.is_offered(wanted, planned) }

  claim if @volume.is_consistent() {
    ranking.is_top(result, @volume.matches_of(wanted), order, limit)
  }

  matches = @oldest_records(wanted, planned, none, none)
  ranking.first_of(matches, order, limit)
}

// Returns the oldest matches with their whole records, which is what an order compares.
fn Search.oldest_records(
  edit self,
  wanted: Filter,
  planned: read Plan?,
  after: Int?,
  limit: Limit?,
) -> List<Stored> {
  proved require if @volume.is_consistent() { @volume.is_offered(wanted, planned) }

  claim if @volume.is_consistent() {
    ranking.is_top(result, @volume.matches_newer(wanted, after), [], limit)
  }

  files = @oldest_matches<Stored>(wanted, planned, after, limit)
  proof if @volume.is_consistent() {
    @volume.matches_are_stored(wanted)
    ranking.top_is_top(@volume.matches_newer(wanted, after), [], limit)
    prove files == ranking.top(@volume.matches_newer(wanted, after), [], limit)
  }

  files
}
