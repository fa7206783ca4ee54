// Asking a volume which files match a query.
part of livefolders

pub data Entry { id: Int, name: Text }

// The files that match, oldest first, and what it took to find them.
pub data Answer { files: List<Entry>, blocks_read: Size }

// Answers a query by testing every file, with no index.
pub fn Volume.scan(self, question: Query) -> Answer fails Problem {
  wanted = Filter(question, @schema)
  var reader = @store.reader(), files = List<Entry>()
  @records.each(edit reader, (id, bytes) => {
    if wanted.matches(Record { bytes }) { files.push(Entry { id, name: Record { bytes }.name() }) }
  })

  Answer { files, blocks_read: reader.blocks_read }
}
