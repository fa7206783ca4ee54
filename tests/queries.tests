import livefolders { Query, Volume }
import random
import ./model { Model }

test "after any edits, files read back and a scan finds what the plain version does" (seed: u32) {
  var rng = random.new(seed), volume = model.empty_volume(), plain = Model {}
  for _ in 0..150 { model.edit_at_random(edit volume, edit plain, edit rng) }
  model.expect_same_files(volume, plain)
  for _ in 0..20 {
    query = model.random_query(edit rng)
    expect volume.scan(query).files == plain.find(query)
  }
}

test "indexes come and go between edits, and no answer changes" (seed: u32) {
  var rng = random.new(seed), volume = model.empty_volume(), plain = Model {}
  for _ in 0..12 {
    for _ in 0..15 { model.edit_at_random(edit volume, edit plain, edit rng) }
    queries = List.filled_by(5, _ => model.random_query(edit rng))
    for query in queries { expect volume.find(query).files == plain.find(query) }
    model.toggle_an_index(edit volume, edit rng)
    for query in queries { expect volume.find(query).files == plain.find(query) }
  }
}

test "adding an index twice or dropping it twice does nothing, and its blocks are reused" {
  var volume = model.empty_volume()
  for n in 0..200 { volume.create("{n}", "", [("year", :int(n))]) }
  volume.add_index("year")
  blocks = volume.block_count()
  volume.add_index("year")
  volume.drop_index("year")
  volume.drop_index("year")
  volume.add_index("year")
  expect volume.block_count() == blocks
  expect volume.drop_index("name") fails :built_in("name")
  expect volume.add_index("yeer") fails :no_such_attribute("yeer")
}

test "a mistaken query is refused, and not answered with nothing" {
  volume = model.empty_volume()
  expect volume.scan(:has("yeer")) fails :no_such_attribute("yeer")
  expect volume.scan(:compare("year", :less, :text("2020"))) fails :wrong_kind("year", :int)
  expect volume.scan(:none_of([:starts_with("year", "20")])) fails :wrong_kind("year", :int)
  expect volume.scan(:compare("strength", :less, :real(0.0 / 0.0))) fails :wrong_kind(_, :real)
}

fn nested(depth: Int) -> Query {
  var query = Query.compare("year", :equal, :int(2025))
  for _ in 1..depth { query = :any_of([query]) }
  query
}

test "a query can be 64 levels deep, and no more" {
  var volume = model.empty_volume()
  expect volume.scan(nested(64)).files.is_empty()
  volume.save_folder("deep", nested(64))
  expect Volume.mount(volume.image()).folders() == [("deep", nested(64))]
  expect volume.scan(nested(65)) fails :too_deep
}

test "a ranked query's condition can be just as deep" {
  var volume = model.empty_volume()
  deepest = Query.ranked(nested(64), [("year", :ascending)], 1)
  volume.save_folder("deep", deepest)
  expect Volume.mount(volume.image()).folders() == [("deep", deepest)]
  expect volume.scan(:ranked(nested(65), [], 1)) fails :too_deep
}
