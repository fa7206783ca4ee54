// Finding a filter's matches, oldest first. Every query reads its records here, whether it scans or
// uses indexes, and whether or not it goes on to put them in another order.
part of livefolders

// One search of a volume. It's made with the `measure` that it tries to keep down, and the fields
// after that tally what it has cost so far.
type Search {
  volume: read Volume,
  measure: Measure,
  reader: Reader,
  indexes: List<AttributeId> = [],
  files_tested: Int = 0,
}
  claim identical(@reader.disk, @volume.store)

fn Search.new(volume: Volume, measure: Measure = :blocks) -> Search {
  Search { volume, measure, reader: volume.store.reader() }
}

fn Search.report(self, take files: List<Entry>) -> Answer {
  Answer {
    files,
    indexes: @indexes.map(attribute => @volume.schema.at(attribute).name),
    files_tested: @files_tested,
    blocks_read: @reader.blocks_read,
  }
}

// Whether the plan, if there is one, offers every stored match.
spec fn Volume.is_offered(self, wanted: Filter, planned: Plan?) -> Bool {
  every file in @matches_of(wanted) {
    not (planned is some(chosen) and not chosen.offers(@store, file.id, file.record()))
  }
}

fn Search.plan_for(edit self, wanted: Filter) -> Plan? {
  claim if result is some(chosen) { chosen.covers(wanted, @volume.schema, @volume.store) }
  claim if @volume.is_consistent() { @volume.is_offered(wanted, result) }
  claim terminates

  proof if @volume.is_consistent() { @volume.matches_are_stored(wanted) }
  loose = wide.loosen(wanted, @volume.schema, records, edit @reader)
    else return plan.choose(wanted, @volume.schema, edit @reader)
  plan.choose(loose, @volume.schema, edit @reader)
}

spec fn Volume.matches_newer(self, wanted: Filter, after: Int?) -> [Stored] {
  id = after else return @matches_of(wanted)
  @matches_of(wanted).filter(file => file.id > id)
}

// What a search keeps of each match. Only an order needs whole records, which cost more to copy.
trait Match: Owned {
  of(id: Int, file: Record) -> Self
    claim result.stands_for(Stored { id, bytes: file.bytes })

  spec stands_for(self, file: Stored) -> Bool
}

Entry is Match {
  fn of(id: Int, file: Record) -> Entry { Entry { id, name: file.name() } }

  spec fn stands_for(self, file: Stored) -> Bool {
    @id == file.id and file.record().value(record.name_id) == @name.bytes
  }
}

Stored is Match {
  fn of(id: Int, file: Record) -> Stored { Stored { id, bytes: file.bytes } }

  spec fn stands_for(self, file: Stored) -> Bool { self == file }
}

spec fn stand_for<T: Match>(kept: [T], files: [Stored]) -> Bool {
  kept.size == files.size and every at in 0..files.size { kept[at].stands_for(files[at]) }
}

// Returns the oldest matches. A search that's resumed takes only those newer than the id `after`.
fn Search.oldest_matches<T: Match>(
  edit self,
  wanted: Filter,
  planned: read Plan?,
  after: Int?,
  limit: Limit?,
) -> List<T> {
  proved require if @volume.is_consistent() { @volume.is_offered(wanted, planned) }

  claim if @volume.is_consistent() {
    stand_for(result, ranking.top(@volume.matches_newer(wanted, after), [], limit))
  }

  proof if @volume.is_consistent() { @volume.matches_are_stored(wanted) }
  route: Route = if planned is not some(chosen) or chosen.files >= records.size(edit @reader) {
    :every_file
  } else if limit is not none and chosen.is_all_runs() {
    walk.along(gather.runs(chosen, edit @reader, edit @indexes))
  } else {
    // The first few matches may turn up in less than it takes to list the candidates.
    if limit is some(most)
        and costs.patience(chosen, most, after is not none, records, edit @reader) is some(blocks) {
      stop = @reader.blocks_read + blocks
      shortcut = walk.along(gather.runs(chosen, edit @reader, edit @indexes))
      if @test_files<T>(wanted, shortcut, after, most, stop) is some(found) { return found }
    }

    :listed(gather.candidates(chosen, records, edit @reader, edit @indexes))
  }

  @test_files<T>(wanted, route, after, limit, none) else panic("it had no reason to give up")
}

// Tests the route's files until it has as many matches as the limit. It gives up, and returns none,
// once the whole search has read more blocks than `stop`.
fn Search.test_files<T: Match>(
  edit self,
  wanted: Filter,
  take route: Route,
  after: Int?,
  limit: Limit?,
  stop: Int?,
) -> List<T>? {
  proved require if @volume.is_consistent() {
    every file in @volume.matches_of(wanted) { route.has(@volume.store, file.id) }
  }

  claim stop is not none or result is not none
  claim if @volume.is_consistent() and result is some(found) {
    stand_for(found, ranking.top(@volume.matches_newer(wanted, after), [], limit))
  }

  proof if @volume.is_consistent() { @volume.matches_are_stored(wanted) }
  start = after.map(id => id + 1) else 0
  var found = List<T>(), files = Walk(records, route, start, edit @reader)
  spec var oldest: [Stored] = []
  while limit != found.size and not @has_passed(stop) and files.next(edit @reader) is some(id) {
    invariant files.rows.table == records and not (limit is some(most) and found.size > most)
    invariant stand_for(found, oldest)
    invariant if @volume.is_consistent() {
      files.is_sound(@volume.store)
        and files.start >= start
        and are_those_below(oldest, @volume.matches_newer(wanted, after), files.start)
        and every file in @volume.matches_of(wanted) { files.route.has(@volume.store, file.id) }
    }

    @files_tested += 1
    file = Record { bytes: files.rows.row() }
    if wanted.matches(file) {
      found.push(T.of(id, file))
      spec oldest = oldest + [Stored { id, bytes: file.bytes }]
    }
  }

  if @has_passed(stop) { return none }
  proof if @volume.is_consistent() {
    ranking.only_top(oldest, @volume.matches_newer(wanted, after), [], limit)
  }

  found
}

fn Search.has_passed(self, stop: Int?) -> Bool { stop is some(most) and @reader.blocks_read > most }
