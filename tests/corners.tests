// Corners where several rules meet, each worked out by hand.
import livefolders { Volume }
import ../test/checks { names, told }

fn labeled_volume() -> Volume {
  var volume = Volume()
  volume.declare("year", :int)
  volume.declare("strength", :real)
  volume
}

const strongest = "has name order by strength desc limit 1"

test "an attribute that's listed twice only ever has its last value" {
  var volume = labeled_volume()
  volume.add_index("year")
  volume.save_folder("old", livefolders.parse("year = 2019"))
  volume.save_folder("new", livefolders.parse("year >= 2024"))
  volume.create("a", "", [("year", :int(2019)), ("year", :int(2026))])
  expect volume.take_notices()
    == [livefolders.Notice { folder: "new", crossing: :entered, id: 1, name: "a" }]
  expect (try volume.file("a")).attributes["year"] == :int(2026)
  expect names(volume.find(livefolders.parse("year = 2019"))) == ""
}

test "a symbol can name an attribute, and rank a folder that's mounted" {
  var volume = labeled_volume()
  volume.declare("★", :int)
  for (name, stars) in [("a", 3), ("b", 5), ("c", 4)] {
    volume.create(name, "", [("★", :int(stars))])
  }

  volume.save_folder("best", livefolders.parse("★ >= 4 order by ★ desc limit 1"))
  volume = Volume.mount(volume.image())
  expect names(volume.list("best")) == "b"
  volume.remove("b")
  expect told(edit volume) == "b left, c entered"
  expect volume.remove_attribute("★") fails :used_by_folder("★", "best")
}

test "a folder can share a file's name, and follow its size" {
  var volume = labeled_volume()
  volume.create("a", "abc")
  volume.save_folder("a", livefolders.parse("size > 3"))
  volume.append("a", "")
  volume.write("a", "xyz")
  expect told(edit volume) == ""
  volume.append("a", "!")
  expect told(edit volume) == "a entered" and volume.read("a") == "xyz!".bytes
  volume.remove_folder("a")
  expect told(edit volume) == "a left" and (try volume.file("a")).size == 4
}

test "a folder goes on to the files that lack its order's attribute, oldest first" {
  var volume = labeled_volume()
  volume.add_index("strength")
  for name in ["a", "b", "c", "d", "e", "f", "g"] {
    match name {
      "b" => volume.create(name, "", [("strength", :real(0.2))])
      "d" => volume.create(name, "", [("strength", :real(0.9))])
      else => volume.create(name)
    }
  }

  volume.save_folder("top", livefolders.parse(strongest))
  expect told(edit volume) == "d entered"
  for (removed, next) in [("d", "b"), ("b", "a"), ("a", "c"), ("c", "e")] {
    volume.remove(removed)
    expect told(edit volume) == "{removed} left, {next} entered"
  }

  volume.set("g", "strength", :real(-1.0))
  expect told(edit volume) == "e left, g entered"
  volume.remove("g")
  expect told(edit volume) == "g left, e entered"
}

test "a folder that's being worked through outlasts an earlier attribute and its own index" {
  var volume = labeled_volume()
  volume.add_index("strength")
  for n in 0..100 {
    volume.create("c{n}", "", [("year", :int(2000 + n)), ("strength", :real(F64(n) / 100.0))])
  }

  volume.save_folder("top", livefolders.parse(strongest))
  for n in reverse 90..100 { volume.remove("c{n}") }
  _ = volume.take_notices()
  volume.remove_attribute("year")
  volume.drop_index("strength")
  expect told(edit volume) == ""
  for n in reverse 80..90 {
    volume.remove("c{n}")
    expect told(edit volume) == "c{n} left, c{n - 1} entered"
  }

  expect names(volume.list("top")) == "c79"
}

test "a removed file's id isn't used again after a mount" {
  var volume = labeled_volume()
  for name in ["a", "b"] { volume.create(name) }
  volume.remove("b")
  volume = Volume.mount(volume.image())
  expect volume.create("b") == 3 and volume.file_by_id(2) is none
}

test "a wide `or` keeps the side that no index can answer" {
  var volume = labeled_volume()
  for attribute in ["year", "strength"] { volume.add_index(attribute) }
  for n in 0..1000 {
    volume.create("c{n}", "", [("year", :int(n)), ("strength", :real(0.5))])
  }

  volume.create("undated")
  sides = List.filled_by(100, n => "(year = {10 * n} and strength = 0.5)")
  condition = "{sides.join(" or ")} or not has year"
  expect names(volume.find(livefolders.parse("{condition} order by year desc limit 2")))
    == "c990 c980"

  volume.save_folder("wide", livefolders.parse(condition))
  listed = volume.list("wide").files
  expect listed.size == 101 and listed[100].name == "undated"
  _ = volume.take_notices()
  for name in ["c5", "c10"] { volume.unset(name, "year") }
  expect told(edit volume) == "c5 entered"
}
