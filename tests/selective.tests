import livefolders { Query, Volume }
import random

const file_count = 6000

// Files are labeled at random, so that those that match a query are spread over the whole volume.
fn library() -> Volume {
  var volume = Volume(512), rng = random.new(1)
  for attribute in ["topic", "side", "year"] {
    volume.declare(attribute, :int)
    volume.add_index(attribute)
  }

  for n in 0..file_count {
    volume.create("card {n}", List.filled(300, u8(0)), [
      ("topic", :int(rng.below(1000))),
      ("side", :int(rng.below(2))),
      ("year", :int(rng.below(1000))),
    ])
  }

  volume
}

fn equal(attribute: Str, value: Int) -> Query { :compare(attribute, :equal, :int(value)) }

fn below(attribute: Str, value: Int) -> Query { :compare(attribute, :less, :int(value)) }

fn at_least(attribute: Str, value: Int) -> Query { :compare(attribute, :at_least, :int(value)) }

test "a selective query starts from its best index, and reads little" {
  set_time_limit(120s)
  volume = library()
  cases: List<(Query, Text)> = [
    (:all_of([equal("side", 1), at_least("year", 500), equal("topic", 7)]), "topic"),
    (:all_of([below("topic", 500), equal("side", 1), at_least("year", 999)]), "year"),
    // Each bound on the year is wider than the topic's, but together they're narrower.
    (:all_of([at_least("year", 500), below("topic", 300), :all_of([below("year", 501)])]), "year"),
    (:all_of([equal("side", 0), :any_of([equal("topic", 1), equal("topic", 2)])]), "topic"),
    (:all_of([:none_of([equal("side", 0)]), :starts_with("name", "card 123")]), "name"),
  ]

  for (query, best) in cases {
    found = volume.find(query)
    scanned = volume.scan(query)
    expect found.files == scanned.files and found.files.size > 0 and found.indexes[0] == best
    expect found.files_tested <= 20 and scanned.files_tested == file_count
    expect found.blocks_read * 100 <= volume.block_count()
    expect found.blocks_read * 10 <= scanned.blocks_read
  }

  // Neither condition is selective alone, so the second index narrows what the first one offers.
  both = Query.all_of([below("year", 40), below("topic", 20), at_least("side", 0)])
  narrowed = volume.find(both)
  expect narrowed.files == volume.scan(both).files and narrowed.indexes == ["topic", "year"]
  expect narrowed.files_tested == narrowed.files.size
  expect narrowed.blocks_read * 10 <= volume.scan(both).blocks_read

  // An index that rules nothing out isn't worth reading.
  expect volume.find(:has("year")).indexes.is_empty()
}
