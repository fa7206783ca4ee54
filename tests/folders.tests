import livefolders { Crossing, Notice, Query, Value, Volume }
import random
import ./model { Model }

const recent_nuclear: Query =
  :all_of([:compare("topic", :equal, :text("nuclear")), :compare("year", :at_least, :int(2024))])

fn watched() -> Volume {
  var volume = model.empty_volume()
  volume.create("costs", "", [("topic", :text("nuclear")), ("year", :int(2025))])
  volume.create("safety", "", [("topic", :text("nuclear")), ("year", :int(2011))])
  volume.save_folder("recent", recent_nuclear)
  expect volume.take_notices() == [notice(:entered, 1, "costs")]
  volume
}

fn notice(crossing: Crossing, id: Int, name: Str) -> Notice {
  Notice { folder: "recent", crossing, id, name }
}

test "each crossing gives one notice, in the order of the edits" {
  var volume = watched()
  volume.set("safety", "year", :int(2024))
  volume.unset("safety", "topic")
  volume.set("safety", "topic", :text("nuclear"))
  volume.remove("costs")
  expect volume.take_notices() == [
    notice(:entered, 2, "safety"),
    notice(:left, 2, "safety"),
    notice(:entered, 2, "safety"),
    notice(:left, 1, "costs"),
  ]

  expect volume.take_notices().is_empty()
}

test "edits that move nothing give no notice" {
  var volume = watched()
  volume.set("costs", "year", :int(2026))
  volume.set("costs", "cited", :flag(true))
  volume.write("costs", "too dear")
  volume.rename("costs", "price")
  volume.add_index("year")
  volume.drop_index("year")
  volume.save_folder("recent", recent_nuclear)

  // It would match between these two changes, but they're one edit.
  volume.update("safety", [("year", Value.int(2025)), ("topic", Value.text("coal"))])
  volume.remove("safety")
  expect volume.take_notices().is_empty()
}

test "a rename moves a file between folders that ask about names" {
  var volume = model.empty_volume()
  volume.save_folder("recent", :starts_with("name", "new/"))
  volume.create("draft")
  volume.rename("draft", "new/draft")
  volume.rename("new/draft", "old/draft")
  expect volume.take_notices() == [notice(:entered, 1, "new/draft"), notice(:left, 1, "new/draft")]
}

test "one edit gives one notice for each folder, in order of name" {
  var volume = watched()
  volume.save_folder("either", livefolders.parse(`topic = "coal" or year = 2030 or topic = "coal"`))
  volume.update("costs", [("topic", Value.text("coal")), ("year", Value.int(2030))])
  expect volume.take_notices() == [
    Notice { folder: "either", crossing: :entered, id: 1, name: "costs" },
    notice(:left, 1, "costs"),
  ]
}

test "the order of notices is that of the names' bytes, and not of their lengths or their saving" {
  var volume = model.empty_volume()
  for name in ["b", "é", "a b", "9", "B", "a", "10"] {
    volume.save_folder(name, if name.size == 1 { :has("year") } else { recent_nuclear })
  }

  volume.create("costs", "", [("topic", :text("nuclear")), ("year", :int(2025))])
  expect volume.take_notices().map(each => each.folder) == ["10", "9", "B", "a", "a b", "b", "é"]
}

test "a folder that's refused leaves the old one as it was" {
  var volume = watched()
  expect volume.save_folder("recent", :has("yeer")) fails :no_such_attribute("yeer")
  expect volume.save_folder("", :has("year")) fails :empty_name
  expect volume.remove_folder("gone") fails :no_such_folder("gone")
  expect volume.list("gone") fails :no_such_folder("gone")
  expect volume.folders() == [("recent", recent_nuclear)] and volume.take_notices().is_empty()
}

test "after every step, the folders and the notices are the plain version's" (seed: u32) {
  set_time_limit(120s)
  var rng = random.new(seed), volume = model.empty_volume(), plain = Model {}
  var members = plain.members()
  for _ in 0..120 {
    match rng.below(12) {
      0 => model.toggle_an_index(edit volume, edit rng)
      1 | 2 => model.change_a_folder(edit volume, edit plain, edit rng)
      else => model.edit_at_random(edit volume, edit plain, edit rng)
    }

    before = replace(edit members, plain.members())
    model.expect_notices(volume.take_notices(), before, members)
    model.expect_same_folders(volume, plain)

    // The proofs about answers are for a consistent volume, and one that mounts is proved to be.
    expect Volume.mount(volume.image()) succeeds
  }
}
