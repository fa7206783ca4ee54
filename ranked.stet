// Answering a query that has an order or a limit.
part of livefolders

// The stored files that a filter accepts, oldest first.
spec fn Volume.matches_of(self, wanted: Filter) -> [Stored] {
  opaque
  @matching(wanted, records.ids(@store))
    .map(id => Stored { id, bytes: @record_of(id)?.bytes else [] })
}

spec fn Volume.matches_from(self, wanted: Filter, start: Int) -> [Stored] {
  @matches_of(wanted).filter(file => file.id >= start)
}

spec fn Volume.matches_behind(self, last: Stored, wanted: Filter, order: [SortKey]) -> [Stored] {
  @matches_of(wanted).filter(file => ranking.precedes(order, last, file))
}

// Whether the plan offers every stored match.
spec fn Volume.is_offered(self, wanted: Filter, chosen: Plan) -> Bool {
  every file in @matches_of(wanted) { chosen.offers(@store, file.id, file.record()) }
}

// The first files, up to the limit, of a full scan that's put in order.
spec fn Volume.selected(self, selection: Selection) -> [Stored] {
  ranking.top(@matches_of(selection.wanted), selection.order, selection.limit)
}

// Whether they're just these files, in their order and under their names.
spec fn are_entries_of(entries: [Entry], files: [Stored]) -> Bool {
  entries.size == files.size and every at in 0..files.size {
    entries[at].id == files[at].id
      and files[at].record().value(record.name_id) == entries[at].name.bytes
  }
}

// What a search has cost so far, apart from the blocks that its reader counts, and what to save.
data Effort {
  indexes: List<AttributeId> = [],
  files_tested: Int = 0,
  measure: bands.Measure = :blocks,
}

fn Volume.search_ranked(self, selection: Selection) -> Answer {
  claim if @is_consistent() { are_entries_of(result.files, @selected(selection)) }

  Selection { wanted, order, limit } = selection
  var reader = @store.reader(), effort = Effort {}
  files = @first_matches(wanted, order, limit, edit reader, edit effort)
  proof if @is_consistent() { @top_is_selected(files, selection) }
  @report(files, reader, effort)
}

fn Volume.scan_ranked(self, selection: Selection) -> Answer {
  claim if @is_consistent() { are_entries_of(result.files, @selected(selection)) }

  Selection { wanted, order, limit } = selection
  var reader = @store.reader(), effort = Effort {}
  matches = @oldest_by_scan(wanted, 0, none, edit reader, edit effort)
  files = ranking.first_of(matches, order, limit)
  proof if @is_consistent() { @top_is_selected(files, selection) }
  @report(files, reader, effort)
}

fn Volume.report(self, files: [Stored], reader: Reader, effort: Effort) -> Answer {
  claim are_entries_of(result.files, files)

  Answer {
    files: files.map(file => Entry { id: file.id, name: file.record().name() }),
    indexes: effort.indexes.map(attribute => @schema.at(attribute).name),
    files_tested: effort.files_tested,
    blocks_read: reader.blocks_read,
  }
}

// Returns the first matches in order. Where it's likely to save blocks, it splits them into bands
// by the first key, and only searches a band if those before it fall short of the limit. Any
// ids that are `known` have every match among them.
fn Volume.first_matches(
  self,
  wanted: Filter,
  order: [SortKey],
  limit: Limit?,
  edit reader: Reader,
  edit effort: Effort,
  margin: F64 = bands.first_margin,
  known: [Int]? = none,
) -> List<Stored> {
  proved require identical(reader.disk, @store)
  proved require if @is_consistent() and known is some(ids) {
    every file in @matches_of(wanted) { ids.has(file.id) }
  }

  claim if @is_consistent() { ranking.is_top(result, @matches_of(wanted), order, limit) }

  proof if @is_consistent() { @matches_are_stored(wanted) }
  planned = @plan_for(wanted, edit reader)
  key = order.first()
    else return @oldest_matches(wanted, planned, 0, limit, edit reader, edit effort)
  most = limit else return @sort_matches(wanted, planned, order, none, edit reader, edit effort)
  (goal, measure) = (F64(most) * margin, effort.measure)
  split = bands.choose(
    wanted,
    planned,
    known,
    key,
    goal,
    measure,
    @schema,
    records,
    edit reader,
  ) else {
    narrowed = plan.narrow(planned, known, key.attribute)
    return @sort_matches(wanted, narrowed, order, most, edit reader, edit effort)
  }

  proof if @is_consistent() { @matches_are_stored(split.ahead) }

  tested_before = effort.files_tested
  plan_ahead = plan.narrow(@plan_for(split.ahead, edit reader), known, key.attribute)
  ahead = @sort_matches(split.ahead, plan_ahead, order, most, edit reader, edit effort)

  // allow(may-not-terminate): each call reads blocks, and bands are only chosen until enough are.
  level: List<Stored> = if Limit.of(most - ahead.size) is some(room) {
    @first_matches(split.level, order[1..], room, edit reader, edit effort)
  } else {
    []
  }

  behind: List<Stored> = if Limit.of(most - ahead.size - level.size) is some(room) {
    // The next band is likely to test this many files, going by those so far.
    to_test = F64(effort.files_tested - tested_before) * bands.growth * F64(room) / F64(most)
    if known is none
        and planned is some(chosen)
        and bands.is_worth_listing(chosen, to_test, records, edit reader) {
      ids = chosen.candidates(records, edit reader, edit effort.indexes)
      @first_matches(split.behind, order, room, edit reader, edit effort, known: ids[..])
    } else {
      wider = margin * bands.growth
      @first_matches(split.behind, order, room, edit reader, edit effort, wider, known)
    }
  } else {
    []
  }

  proof if @is_consistent() {
    @bands_join(wanted, split, order, most, ahead, level, behind)
  }

  ahead + level + behind
}

// Returns the first of the matches that come after a file, which are the rest of those that tie
// with it on the first key and then those behind that.
fn Volume.matches_after(
  self,
  last: Stored,
  wanted: Filter,
  order: [SortKey],
  limit: Limit,
  edit reader: Reader,
  edit effort: Effort,
) -> List<Stored> {
  proved require identical(reader.disk, @store)

  claim if @is_consistent() {
    ranking.is_top(result, @matches_behind(last, wanted, order), order, limit)
  }

  proof if @is_consistent() { @matches_are_stored(wanted) }
  key = order.first() else {
    planned = @plan_for(wanted, edit reader)
    return @oldest_matches(wanted, planned, last.id + 1, limit, edit reader, edit effort)
  }

  split = bands.split(wanted, key, last.record().get(key.attribute))

  // allow(may-not-terminate): each call has one key fewer.
  level = @matches_after(last, split.level, order[1..], limit, edit reader, edit effort)
  behind: List<Stored> = if Limit.of(limit - level.size) is some(room) {
    @first_matches(split.behind, order, room, edit reader, edit effort)
  } else {
    []
  }

  proof if @is_consistent() {
    @rest_joins(last, wanted, split, order, limit, level, behind)
  }

  level + behind
}

// Finds the first matches by reading them all.
fn Volume.sort_matches(
  self,
  wanted: Filter,
  planned: read Plan?,
  order: [SortKey],
  limit: Limit?,
  edit reader: Reader,
  edit effort: Effort,
) -> List<Stored> {
  proved require identical(reader.disk, @store)
  proved require if @is_consistent() and planned is some(chosen) { @is_offered(wanted, chosen) }

  claim if @is_consistent() { ranking.is_top(result, @matches_of(wanted), order, limit) }

  matches = @oldest_matches(wanted, planned, 0, none, edit reader, edit effort)
  ranking.first_of(matches, order, limit)
}

// Returns the oldest matches whose ids aren't below `start`. Unlike `search`, it keeps the files'
// records, to sort them by, and stops at the limit.
fn Volume.oldest_matches(
  self,
  wanted: Filter,
  planned: read Plan?,
  start: Int,
  limit: Limit?,
  edit reader: Reader,
  edit effort: Effort,
) -> List<Stored> {
  proved require identical(reader.disk, @store)
  proved require if @is_consistent() and planned is some(chosen) { @is_offered(wanted, chosen) }

  claim if @is_consistent() {
    ranking.is_top(result, @matches_from(wanted, start), [], limit)
  }

  if planned is not some(chosen) or chosen.files >= records.size(edit reader) {
    return @oldest_by_scan(wanted, start, limit, edit reader, edit effort)
  }

  proof if @is_consistent() { @matches_are_stored(wanted) }
  if limit is some(most) {
    if chosen.is_all_runs() and chosen.runs(edit reader, edit effort.indexes) is some(runs) {
      return @oldest_among(wanted, runs, start, most, edit reader, edit effort)
    }

    if chosen.patience(most, start > 0, records, edit reader) is some(blocks) {
      stop = reader.blocks_read + blocks
      found = if chosen.runs(edit reader, edit effort.indexes) is some(runs) {
        @oldest_among(wanted, runs, start, most, edit reader, edit effort, stop)
      } else {
        @oldest_by_scan(wanted, start, most, edit reader, edit effort, stop)
      }

      if not has_passed(reader, stop) { return found }
    }
  }

  ids = chosen.candidates(records, edit reader, edit effort.indexes)
  @oldest_among(wanted, :listed(ids), start, limit, edit reader, edit effort)
}

// A search that's given a `stop` gives up once the reader has read more blocks than that.
fn has_passed(reader: Reader, stop: Int?) -> Bool {
  stop is some(most) and reader.blocks_read > most
}

fn Volume.oldest_among(
  self,
  wanted: Filter,
  take stream: Stream,
  start: Int,
  limit: Limit?,
  edit reader: Reader,
  edit effort: Effort,
  stop: Int? = none,
) -> List<Stored> {
  proved require identical(reader.disk, @store)
  proved require if @is_consistent() {
    every file in @matches_of(wanted) { stream.has(@store, file.id) }
  }

  claim if @is_consistent() and not has_passed(reader, stop) {
    ranking.is_top(result, @matches_from(wanted, start), [], limit)
  }

  proof if @is_consistent() { @matches_are_stored(wanted) }
  var found = List<Stored>(), rows = records.rows(edit reader), next = start
  while limit != found.size
      and not has_passed(reader, stop)
      and stream.first_from(edit reader, next) is some(id) {
    invariant next >= start and not (limit is some(most) and found.size > most)
    invariant if @is_consistent() {
      rows.is_sound(@store)
        and are_those_below(found, @matches_from(wanted, start), next)
        and every file in @matches_of(wanted) { stream.has(@store, file.id) }
    }

    rows.go_to(edit reader, id)
    effort.files_tested += 1
    if wanted.matches(Record { bytes: rows.row() }) { found.push(Stored { id, bytes: rows.row() }) }
    next = id + 1
  }

  found
}

fn Volume.oldest_by_scan(
  self,
  wanted: Filter,
  start: Int,
  limit: Limit?,
  edit reader: Reader,
  edit effort: Effort,
  stop: Int? = none,
) -> List<Stored> {
  proved require identical(reader.disk, @store)

  claim if @is_consistent() and not has_passed(reader, stop) {
    ranking.is_top(result, @matches_from(wanted, start), [], limit)
  }

  proof if @is_consistent() {
    @matches_are_stored(wanted)
    records.ids_rise(@store)
  }

  var found = List<Stored>(), rows = records.rows(edit reader)
  rows.skip_to(edit reader, start)
  prove if @is_consistent() { rows.ahead(@store) is some(rest) and plan.are_rising(rest) }
  spec var next = start
  while limit != found.size
      and not has_passed(reader, stop)
      and rows.next(edit reader) is some(id) {
    invariant not (limit is some(most) and found.size > most)
    invariant if @is_consistent() {
      next >= start
        and are_those_below(found, @matches_from(wanted, start), next)
        and rows.ahead(@store) is some(rest)
        and plan.are_rising(rest)
        and (every later in rest { later >= next and records.ids(@store).has(later) })
        and every file in @matches_of(wanted) { file.id < next or rest.has(file.id) }
    }

    prove if @is_consistent() { id >= next and records.ids(@store).has(id) }

    spec next = id + 1
    effort.files_tested += 1
    if wanted.matches(Record { bytes: rows.row() }) { found.push(Stored { id, bytes: rows.row() }) }
  }

  found
}
