// Answering a query that has an order or a limit.
part of livefolders

// What a search has cost so far, apart from the blocks that its reader counts.
data Effort { indexes: List<AttributeId> = [], files_tested: Int = 0 }

fn Volume.search_ranked(self, selection: Selection) -> Answer {
  Selection { wanted, order, limit } = selection
  var reader = @store.reader(), effort = Effort {}
  files = @first_matches(wanted, order, limit, edit reader, edit effort)
  @report(files, reader, effort)
}

fn Volume.scan_ranked(self, selection: Selection) -> Answer {
  Selection { wanted, order, limit } = selection
  var reader = @store.reader(), effort = Effort {}
  matches = @gather_by_scan(wanted, edit reader, edit effort)
  @report(ranking.first_of(matches, order, limit), reader, effort)
}

fn Volume.report(self, files: [Stored], reader: Reader, effort: Effort) -> Answer {
  Answer {
    files: files.map(file => Entry { id: file.id, name: file.record().name() }),
    indexes: effort.indexes.map(attribute => @schema.at(attribute).name),
    files_tested: effort.files_tested,
    blocks_read: reader.blocks_read,
  }
}

fn Volume.first_matches(
  self,
  wanted: Filter,
  order: [SortKey],
  limit: Limit?,
  edit reader: Reader,
  edit effort: Effort,
) -> List<Stored> {
  ranking.first_of(@gather(wanted, edit reader, edit effort), order, limit)
}

// Returns the matches, oldest first. Unlike `search`, it keeps their records, to sort them by.
fn Volume.gather(self, wanted: Filter, edit reader: Reader, edit effort: Effort) -> List<Stored> {
  planned = plan.choose(wanted, @schema, edit reader)
  if planned is not some(chosen) or chosen.files >= records.size(edit reader) {
    return @gather_by_scan(wanted, edit reader, edit effort)
  }

  var found = List<Stored>(), rows = records.rows(edit reader)
  for id in chosen.candidates(records, edit reader, edit effort.indexes) {
    rows.go_to(edit reader, id)
    effort.files_tested += 1
    if wanted.matches(Record { bytes: rows.row() }) { found.push(Stored { id, bytes: rows.row() }) }
  }

  found
}

fn Volume.gather_by_scan(
  self,
  wanted: Filter,
  edit reader: Reader,
  edit effort: Effort,
) -> List<Stored> {
  var found = List<Stored>(), rows = records.rows(edit reader)
  rows.rewind(edit reader)
  while rows.next(edit reader) is some(id) {
    effort.files_tested += 1
    if wanted.matches(Record { bytes: rows.row() }) { found.push(Stored { id, bytes: rows.row() }) }
  }

  found
}
