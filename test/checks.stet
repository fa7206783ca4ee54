// Checks of a volume's answers and notices, for the scripts and the tests to share.
import livefolders { Answer, Volume }

pub data Wrong { what: Text }

pub Wrong is Shown {
  fn text(self) -> Text { @what }
}

pub fn names(answer: Answer) -> Text { answer.files.map(entry => entry.name).join(" ") }

// Finds a query and prints what that cost. It has to agree with a scan, and read no more than
// `max_percent` of the scan's blocks. A `label` is printed in place of a long query.
pub fn ask(volume: Volume, text: Str, max_percent: Int, label: Str? = none) -> ignorable Answer {
  (query, shown) = (livefolders.parse(text), label else text)
  start = Clock.monotonic()
  found = volume.find(query)
  between = Clock.monotonic()
  scanned = volume.scan(query)
  end = Clock.monotonic()
  Console.print("{shown}: {found.files.size} files, by {found.indexes}")
  Console.print(
    "  {found.blocks_read} of {volume.block_count()} blocks in {between - start}, "
      + "where a scan reads {scanned.blocks_read} in {end - between}"
  )

  if found.files != scanned.files { fail Wrong { what: "a scan disagrees on {shown}" } }
  if 100 * found.blocks_read > max_percent * scanned.blocks_read {
    fail Wrong { what: "too many blocks were read for {shown}" }
  }

  found
}

// Takes the notices, and returns them as "a left, b entered".
pub fn told(edit volume: Volume) -> Text {
  volume.take_notices().map(notice => "{notice.name} {notice.crossing.name}").join(", ")
}

pub fn expect_told(edit volume: Volume, expected: Str) {
  notices = told(edit volume)
  if notices != expected {
    fail Wrong {
      what: "the notices were [{notices.first_bytes(200)}], not [{expected.first_bytes(200)}]",
    }
  }
}

// Checks that the notices alone give each folder's files, and never more than its limit. None may
// have been taken since the first folder was saved.
pub fn expect_notices_to_add_up(edit volume: Volume) {
  queries = Map.of_pairs(volume.folders())
  var members = Map.of(queries.keys(), folder => (folder, Set<Int>()))
  for notice in volume.take_notices() {
    edit held = members[notice.folder]
    is_news = if notice.crossing == :entered {
      held.add(notice.id)
    } else {
      held.swap_remove(notice.id)
    }

    is_over = queries[notice.folder] is :ranked(_, _, some(limit)) and held.size > limit
    if not is_news or is_over { fail Wrong { what: "a notice for {notice.folder} is wrong" } }
  }

  for folder, held in members {
    var listed = volume.list(folder).files.map(entry => entry.id)
    if queries[folder] is :ranked(_, _, _) { listed.sort() }
    if listed != held.keys().sorted() {
      fail Wrong { what: "the notices don't add up to the folder {folder}" }
    }
  }
}
