import livefolders { Query, Value, Volume }
import random { Rng }

const file_count = 6000

// Files are labeled at random, so that those that match a query are spread over the whole volume.
fn random_labels(edit rng: Rng) -> List<(Str, Value)> {
  [("topic", :int(rng.below(1000))), ("side", :int(rng.below(2))), ("year", :int(rng.below(1000)))]
}

fn add_card(edit volume: Volume, number: Int, edit rng: Rng) {
  volume.create("card {number}", List.filled(300, u8(0)), random_labels(edit rng))
}

fn library(count: Int) -> Volume {
  var volume = Volume(512), rng = random.new(1)
  for attribute in ["topic", "side", "year"] {
    volume.declare(attribute, :int)
    volume.add_index(attribute)
  }

  for number in 0..count { add_card(edit volume, number, edit rng) }
  volume
}

fn equal(attribute: Str, value: Int) -> Query { :compare(attribute, :equal, :int(value)) }

fn below(attribute: Str, value: Int) -> Query { :compare(attribute, :less, :int(value)) }

fn at_least(attribute: Str, value: Int) -> Query { :compare(attribute, :at_least, :int(value)) }

test "a selective query starts from its best index, and reads little" {
  set_time_limit(120s)
  volume = library(file_count)
  cases: List<(Query, Text)> = [
    (:all_of([equal("side", 1), at_least("year", 500), equal("topic", 7)]), "topic"),
    (:all_of([below("topic", 500), equal("side", 1), at_least("year", 999)]), "year"),
    // Each bound on the year is wider than the topic's, but together they're narrower.
    (:all_of([at_least("year", 500), below("topic", 300), :all_of([below("year", 501)])]), "year"),
    (:all_of([equal("side", 0), :any_of([equal("topic", 1), equal("topic", 2)])]), "topic"),
    (:all_of([:none_of([equal("side", 0)]), :starts_with("name", "card 123")]), "name"),
  ]

  for (query, best) in cases {
    found = volume.find(query)
    scanned = volume.scan(query)
    expect found.files == scanned.files and found.files.size > 0 and found.indexes[0] == best
    expect found.files_tested <= 20 and scanned.files_tested == file_count
    expect found.blocks_read * 100 <= volume.block_count()
    expect found.blocks_read * 10 <= scanned.blocks_read
  }

  // Neither condition is selective alone, so the second index narrows what the first one offers.
  both = Query.all_of([below("year", 40), below("topic", 20), at_least("side", 0)])
  narrowed = volume.find(both)
  expect narrowed.files == volume.scan(both).files and narrowed.indexes == ["topic", "year"]
  expect narrowed.files_tested == narrowed.files.size
  expect narrowed.blocks_read * 10 <= volume.scan(both).blocks_read

  // An index that rules nothing out isn't worth reading.
  expect volume.find(:has("year")).indexes.is_empty()
}

test "conditions on one attribute that are only selective together still read little" {
  set_time_limit(120s)
  volume = library(file_count)
  cases: List<(Text, Text)> = [
    (`side != 0 and side != 1`, "side"),
    (`topic < 20 and side != 0 and side != 1`, "side"),
    (`year >= 500 and (year < 501 or year < 3)`, "year"),
    (`has year and not year < 999`, "year"),
    (`not (year != 7 or not has year)`, "year"),
    // Its sides overlap, so the `or` has fewer files than they add up to.
    (`topic < 3 and (year < 1 or year < 2 or year <= 1)`, "year"),
  ]

  for (text, best) in cases {
    found = volume.find(livefolders.parse(text))
    scanned = volume.scan(livefolders.parse(text))
    expect found.files == scanned.files and found.indexes.first() == best
    expect found.blocks_read * 10 <= scanned.blocks_read
  }
}

test "a selective query that names many files still reads little" {
  set_time_limit(120s)
  volume = library(file_count)
  picked =
    Query.any_of(List.filled_by(6, n => Query.compare("name", :equal, :text("card {n * 1000}"))))
  struck_out = List.filled_by(200, n => Query.compare("name", :not_equal, :text("card {n * 30}")))
  for query in [picked, :all_of(struck_out + [equal("topic", 7)])] {
    found = volume.find(query)
    scanned = volume.scan(query)
    expect found.files == scanned.files and found.files.size > 0
    expect found.blocks_read * 10 <= scanned.blocks_read
  }
}

const list_sizes = [1, 3, 10, 30, 100, 300, 1000, 3000]

test "however many values a query lists, it reads their index twice at most" {
  set_time_limit(120s)
  var volume = Volume(512), rng = random.new(3)
  volume.declare("serial", :int)
  for n in 0..file_count {
    volume.create("card {n}", "", [("serial", :int(rng.below(file_count)))])
  }

  // No block is free, so the volume grows by the whole index.
  unindexed = volume.block_count()
  volume.add_index("serial")
  index_blocks = volume.block_count() - unindexed

  for size in list_sizes {
    listed = List.filled_by(size, _ => equal("serial", rng.below(file_count)))
    for query in [Query.any_of(listed), :all_of([:has("serial"), :none_of(listed)])] {
      found = volume.find(query)
      scanned = volume.scan(query)
      expect found.files == scanned.files
      expect found.blocks_read <= 2 * index_blocks + scanned.blocks_read + 1
    }
  }
}

test "however many files are struck out of a selective query, it reads little more" {
  set_time_limit(120s)
  volume = library(file_count)
  var rng = random.new(4)
  for size in list_sizes {
    for _ in 0..10 {
      selective = equal("topic", rng.below(1000))
      var parts = List.filled_by(
        size,
        _ => Query.compare("name", :not_equal, :text("card {rng.below(file_count)}")),
      )
      parts.insert(rng.below(size + 1), selective)
      found = volume.find(:all_of(parts))
      expect found.files == volume.scan(:all_of(parts)).files and found.indexes[0] == "topic"
      expect found.blocks_read <= 3 * volume.find(selective).blocks_read
    }
  }
}

// Half of the topics that it may ask for are on no card, so a wide query can still be selective.
fn random_condition(edit rng: Rng) -> Query {
  match rng.below(8) {
    0 | 1 => equal("side", rng.below(2))
    2 => below("year", rng.below(300))
    3 => :starts_with("name", "card {rng.below(300)}")
    4 => :any_of([equal("topic", rng.below(2000)), equal("year", rng.below(1000))])
    5 => {
      first = rng.below(2000)
      :all_of([at_least("topic", first), below("topic", first + 20)])
    }
    else => equal("topic", rng.below(2000))
  }
}

type Shape = or_of_ands | or_of_ands_with_one_side | and_of_ors

fn wide_query(shape: Shape, width: Int, edit rng: Rng) -> Query {
  parts = List.filled_by(width, _ => {
    (first, second) = (random_condition(edit rng), random_condition(edit rng))
    match shape {
      :or_of_ands => Query.all_of([first, second])
      :or_of_ands_with_one_side => :all_of([first, equal("side", 1)])
      :and_of_ors => :any_of([first, second])
    }
  })

  if shape == :and_of_ors { :all_of(parts) } else { :any_of(parts) }
}

test "however wide a query is, and however it's joined, it reads two scans' blocks at most" {
  set_time_limit(120s)
  shape = each(Shape.all)
  volume = library(file_count)
  var rng = random.new(5)
  for width in [2, 4, 8, 12, 16, 24, 32, 64, 128, 512] {
    for _ in 0..(if width <= 32 { 5 } else { 1 }) {
      query = wide_query(shape, width, edit rng)
      (found, scanned) = (volume.find(query), volume.scan(query))
      expect found.files == scanned.files and found.blocks_read <= 2 * scanned.blocks_read
    }
  }
}

test "an `or` that's too wide to weigh side by side still tests few files, if it's selective" {
  set_time_limit(120s)
  volume = library(file_count)
  named = List.filled_by(200, n => {
    Query.all_of([equal("side", 1), :compare("name", :equal, :text("card {n * 30}"))])
  })

  query = Query.any_of(named + [:all_of([equal("topic", 7), below("year", 500)])])
  found = volume.find(query)
  expect found.files == volume.scan(query).files and found.indexes.sorted() == ["name", "topic"]
  expect found.files_tested <= 200 + volume.find(equal("topic", 7)).files.size
}

// A volume never shrinks, and a scan of a worn one may read more, so either could hide its wear. A
// fairer measure is the same files, with the same indexes, on a volume that has just been filled.
fn refilled(worn: Volume, take fresh: Volume) -> Volume {
  for entry in worn.scan(:all_of([])).files {
    file = worn.file(entry.name) else panic("it was just found")
    fresh.create(file.name, "", file.attributes.map((key, value) => (key[..], value)))
  }

  fresh
}

type Wear = relabeled | thinned | oldest_replaced

fn worn_library(wear: Wear) -> Volume {
  var rng = random.new(2)
  var volume = library(if wear == :thinned { 5 * file_count } else { file_count })
  match wear {
    // Every index's entries move to one end and back, and every record grows and shrinks.
    :relabeled => {
      for number in 0..file_count {
        volume.update("card {number}", ["topic", "side", "year"].map(key => (key, Value.int(-1))))
        volume.rename("card {number}", "{number}".pad_end(70, '.'))
      }

      for number in 0..file_count {
        volume.rename("{number}".pad_end(70, '.'), "card {number}")
        volume.update("card {number}", random_labels(edit rng).map(((key, to)) => (key, some(to))))
      }
    }
    :thinned => {
      var numbers = List.filled_by(5 * file_count, number => number)
      rng.shuffle(edit numbers)
      for number in numbers[file_count..] { volume.remove("card {number}") }
    }
    // One old file in twenty stays, to keep a nearly empty block in use if it can.
    :oldest_replaced => for number in 0..2 * file_count {
      if number % 20 == 0 or volume.file("card {number}") is none { continue }
      volume.remove("card {number}")
      add_card(edit volume, file_count + number, edit rng)
    }
  }

  volume
}

test "a selective query still reads little after heavy editing and removal" {
  set_time_limit(120s)
  wear = each(Wear.all)
  volume = worn_library(wear)
  fresh = refilled(volume, library(0))
  expect volume.file_count() == file_count

  // Blocks are merged when they fall below a third full.
  expect volume.scan(:all_of([])).blocks_read <= 3 * fresh.scan(:all_of([])).blocks_read
  for value in [0, 7, 500, 999] {
    cases: List<(Query, Text)> = [
      (:all_of([equal("side", 1), at_least("year", 100), equal("topic", value)]), "topic"),
      (:all_of([at_least("topic", 100), equal("side", 1), equal("year", value)]), "year"),
      (:all_of([equal("side", 0), :any_of([equal("topic", value), equal("topic", 2)])]), "topic"),
    ]

    for (query, best) in cases {
      found = volume.find(query)
      scanned = volume.scan(query)
      expect found.files == scanned.files and found.indexes[0] == best
      expect found.blocks_read * 10 <= scanned.blocks_read
      expect found.blocks_read * 2 <= fresh.find(query).blocks_read * 3
    }
  }
}

test "files that shrink give their blocks back, and are cheap to scan" {
  var volume = Volume()
  volume.declare("notes", :text)
  long = "x".repeat(900)
  for n in 0..1000 { volume.create("card {n}", long, [("notes", :text(long))]) }
  blocks = volume.block_count()
  for n in 0..1000 {
    volume.unset("card {n}", "notes")
    volume.write("card {n}", "")
  }

  expect volume.scan(:all_of([])).blocks_read
    <= 3 * refilled(volume, Volume()).scan(:all_of([])).blocks_read
  for n in 0..500 { volume.create("new {n}", long, [("notes", :text(long))]) }
  expect volume.block_count() == blocks
}

test "a limit with no order reads little of a condition that many files meet" {
  set_time_limit(120s)
  volume = library(file_count)
  wide = [
    at_least("year", 100),
    below("topic", 700),
    :starts_with("name", "card "),
    equal("side", 1),
  ]
  for first in wide {
    for second in wide {
      for condition in [Query.all_of([first, second]), :any_of([first, second])] {
        query = Query.ranked(condition, [], 3)
        (found, scanned) = (volume.find(query), volume.scan(query))
        expect found.files == scanned.files and found.blocks_read * 10 <= scanned.blocks_read
      }
    }
  }
}

test "a selective query with a limit still starts from its best index" {
  set_time_limit(120s)
  volume = library(file_count)
  for text in ["year < 60 and topic < 100", "side = 1 and year < 60 and topic < 200"] {
    query = livefolders.parse("{text} limit 1")
    found = volume.find(query)
    expect found.files == volume.scan(query).files and found.indexes.first() == "year"
  }
}

test "a limit with no order reads little, even if the only matches are the newest files" {
  set_time_limit(120s)
  var volume = library(file_count)
  for number in file_count / 2..file_count { volume.set("card {number}", "year", :int(2026)) }
  for text in ["side = 1", "year = 2026", "side = 1 and year = 2026", "not side = 1"] {
    query = livefolders.parse("{text} limit 5")
    found = volume.find(query)
    scanned = volume.scan(query)
    expect found.files == scanned.files and found.files.size == 5
    expect found.blocks_read * 10 <= scanned.blocks_read and scanned.files_tested == file_count
  }
}
