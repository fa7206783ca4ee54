// Answering a query that has an order or a limit.
part of livefolders

// What a search has cost so far, apart from the blocks that its reader counts.
data Effort { indexes: List<AttributeId> = [], files_tested: Int = 0 }

fn Volume.search_ranked(self, selection: Selection) -> Answer {
  Selection { wanted, order, limit } = selection
  var reader = @store.reader(), effort = Effort {}
  files = @first_matches(wanted, order, limit, edit reader, edit effort)
  @report(files, reader, effort)
}

fn Volume.scan_ranked(self, selection: Selection) -> Answer {
  Selection { wanted, order, limit } = selection
  var reader = @store.reader(), effort = Effort {}
  matches = @oldest_by_scan(wanted, none, edit reader, edit effort)
  @report(ranking.first_of(matches, order, limit), reader, effort)
}

fn Volume.report(self, files: [Stored], reader: Reader, effort: Effort) -> Answer {
  Answer {
    files: files.map(file => Entry { id: file.id, name: file.record().name() }),
    indexes: effort.indexes.map(attribute => @schema.at(attribute).name),
    files_tested: effort.files_tested,
    blocks_read: reader.blocks_read,
  }
}

// Returns the first matches in order. Where it's likely to save blocks, it splits them into bands
// by the first key, and only searches a band if those before it fall short of the limit.
fn Volume.first_matches(
  self,
  wanted: Filter,
  order: [SortKey],
  limit: Limit?,
  edit reader: Reader,
  edit effort: Effort,
  margin: F64 = bands.first_margin,
) -> List<Stored> {
  planned = plan.choose(wanted, @schema, edit reader)
  key = order.first() else return @oldest_matches(wanted, planned, limit, edit reader, edit effort)
  if limit is not some(most)
      or bands.choose(wanted, planned, key, F64(most) * margin, @schema, records, edit reader)
        is not some(split) {
    return ranking.first_of(
      @oldest_matches(wanted, planned, none, edit reader, edit effort),
      order,
      limit,
    )
  }

  ahead = plan.choose(split.ahead, @schema, edit reader)
  var found = ranking.first_of(
    @oldest_matches(split.ahead, ahead, none, edit reader, edit effort),
    order,
    most,
  )

  // allow(may-not-terminate): each call reads blocks, and bands are only chosen until enough are.
  if Limit.of(most - found.size) is some(more) {
    found.append(@first_matches(split.level, order[1..], more, edit reader, edit effort))
  }

  if Limit.of(most - found.size) is some(more) {
    found.append(
      @first_matches(split.behind, order, more, edit reader, edit effort, margin * bands.growth)
    )
  }

  found
}

// Unlike `search`, it keeps the files' records, to sort them by, and stops at the limit.
fn Volume.oldest_matches(
  self,
  wanted: Filter,
  planned: read Plan?,
  limit: Limit?,
  edit reader: Reader,
  edit effort: Effort,
) -> List<Stored> {
  if planned is not some(chosen) or chosen.files >= records.size(edit reader) {
    return @oldest_by_scan(wanted, limit, edit reader, edit effort)
  }

  // With no limit, the plan can weigh up which of its indexes are worth reading in full.
  var stream: Stream = if limit is none {
    :listed(chosen.candidates(records, edit reader, edit effort.indexes))
  } else {
    chosen.stream(records, edit reader, edit effort.indexes)
  }

  var found = List<Stored>(), rows = records.rows(edit reader), start = 0
  while limit != found.size and stream.first_from(edit reader, start) is some(id) {
    rows.go_to(edit reader, id)
    effort.files_tested += 1
    if wanted.matches(Record { bytes: rows.row() }) { found.push(Stored { id, bytes: rows.row() }) }
    start = id + 1
  }

  found
}

fn Volume.oldest_by_scan(
  self,
  wanted: Filter,
  limit: Limit?,
  edit reader: Reader,
  edit effort: Effort,
) -> List<Stored> {
  var found = List<Stored>(), rows = records.rows(edit reader)
  rows.rewind(edit reader)
  while limit != found.size and rows.next(edit reader) is some(id) {
    effort.files_tested += 1
    if wanted.matches(Record { bytes: rows.row() }) { found.push(Stored { id, bytes: rows.row() }) }
  }

  found
}
