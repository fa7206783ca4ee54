// Removing an attribute.
import livefolders { Attribute, File, Value, Volume }
import random
import ../test/checks { names, told }
import ./model { Model }

fn cards() -> Volume {
  var volume = Volume()
  volume.declare("side", :text)
  volume.declare("year", :text)
  volume.declare("strength", :real)
  for (name, side, year, strength) in [
    ("a", "against", "2020", 0.9),
    ("b", "against", "2025", 0.7),
  ] {
    labels: List<(Str, Value)> = [
      ("side", :text(side)),
      ("year", :text(year)),
      ("strength", :real(strength)),
    ]
    volume.create(name, name.repeat(2), labels)
  }

  volume.create("c", "cc", [("side", :text("for")), ("strength", :real(1.0))])
  volume
}

fn found(volume: Volume, text: Str) -> Text { names(volume.find(livefolders.parse(text))) }

fn declared(volume: Volume) -> Text {
  volume.attributes().map(attribute => attribute.name).join(" ")
}

test "removing an attribute takes it off the files, and leaves the rest of them alone" {
  var volume = cards()
  id = (try volume.file("a")).id
  volume.remove_attribute("year")
  expect told(edit volume) == "" and declared(volume) == "name size side strength"
  attributes: Map<Text, Value> =
    Map.of_pairs([("side", Value.text("against")), ("strength", Value.real(0.9))])
  expect volume.file("a") == File { id, name: "a", size: 2, attributes }
  expect volume.read("a") == "aa".bytes
  expect found(volume, `side = "against" order by strength`) == "b a"
}

test "a removed attribute is refused like one that was never declared" {
  var volume = cards()
  volume.remove_attribute("year")
  expect found(volume, "has year") fails :no_such_attribute("year")
  expect found(volume, "has side order by year") fails :no_such_attribute("year")
  expect volume.set("a", "year", :text("2020")) fails :no_such_attribute("year")
  expect volume.create("d", "dd", [("year", :text("2020"))]) fails :no_such_attribute("year")
  expect volume.add_index("year") fails :no_such_attribute("year")
  expect volume.remove_attribute("year") fails :no_such_attribute("year")
  expect volume.unset("a", "year") fails :no_such_attribute("year")
  expect volume.drop_index("year") fails :no_such_attribute("year")
  expect volume.save_folder("dated", :has("year")) fails :no_such_attribute("year")
}

test "its name can be declared again with another kind, and comes last with no index" {
  var volume = cards()
  volume.add_index("year")
  volume.add_index("strength")
  volume.remove_attribute("year")
  expect found(volume, "strength > 0.8") == "a c"

  volume.declare("year", :int)
  expect declared(volume) == "name size side strength year"
  expect volume.attributes()[3..] == [
    Attribute { name: "strength", kind: :real, is_indexed: true },
    Attribute { name: "year", kind: :int, is_indexed: false },
  ]

  expect found(volume, "has year") == ""
  volume.set("b", "year", :int(2025))
  expect found(volume, "year >= 2024") == "b"
}

test "declaring it again with the same kind brings no value back" {
  var volume = cards()
  volume.remove_attribute("year")
  volume.declare("year", :text)
  if each(false, true) { volume = Volume.mount(volume.image()) }
  expect found(volume, `year = "2020"`) == "" and found(volume, "not has year") == "a b c"
}

test "an image doesn't bring an attribute back, and a mounted volume can lose the rest" {
  var volume = cards()
  volume.remove_attribute("side")
  volume = Volume.mount(volume.image())
  expect declared(volume) == "name size year strength"
  expect (try volume.file("b")).attributes
    == Map.of_pairs([("year", Value.text("2025")), ("strength", Value.real(0.7))])

  volume.remove_attribute("strength")
  volume.remove_attribute("year")
  volume = Volume.mount(volume.image())
  expect declared(volume) == "name size" and found(volume, "size = 2") == "a b c"
}

test "name, size and an undeclared attribute can't be removed" {
  var volume = cards()
  expect volume.remove_attribute("name") fails :built_in("name")
  expect volume.remove_attribute("size") fails :built_in("size")
  expect volume.remove_attribute("colour") fails :no_such_attribute("colour")
  expect declared(volume) == "name size side year strength" and found(volume, "has year") == "a b"
}

test "an attribute can't be removed until no folder mentions it" {
  query = livefolders.parse(
    each(
      `year = "1999"`,
      `year starts_with "20"`,
      `has side and (size > 9 or not year contains "5")`,
      "has year limit 1",
      "has side order by strength, year desc",
    )
  )

  var volume = cards()
  for folder in ["second", "first"] { volume.save_folder(folder, query) }
  image = volume.image()
  expect volume.remove_attribute("year") fails :used_by_folder("year", "first")
  expect volume.image() == image

  volume.remove_folder("first")
  expect volume.remove_attribute("year") fails :used_by_folder("year", "second")
  volume.save_folder("second", livefolders.parse(`side = "year"`))
  expect volume.remove_attribute("year") succeeds
}

test "folders on later attributes keep their files, and go on giving notices" {
  var volume = cards()
  volume.save_folder("best", livefolders.parse("has side order by strength desc limit 1"))
  volume.save_folder("half", livefolders.parse("strength = 0.5"))
  volume.remove_attribute("year")
  expect told(edit volume) == "c entered"  // This was waiting from before.

  volume.set("c", "strength", :real(0.5))
  expect told(edit volume) == "c left, a entered, c entered"
  expect volume.list("best").files.map(entry => entry.name) == ["a"]
}

// An id of 128 or more takes two bytes in a record.
test "an attribute can be removed from anywhere in a long list" {
  var volume = Volume(512), kept = Map<Text, Value>()
  for id in 2..132 { kept["a{id}"] = :int(id) }
  for name, _ in kept { volume.declare(name, :int) }
  volume.add_index("a128")
  volume.create("card", "", kept.map((name, value) => (name[..], value)))

  removed = "a{each(2, 127, 128, 131)}"
  volume.remove_attribute(removed)
  kept.swap_remove(removed)
  volume.declare(removed, :int)
  expect (try Volume.mount(volume.image()).file("card")).attributes == kept
}

test "attributes come and go, and files, folders and notices are the plain version's" (seed: u32) {
  set_time_limit(120s)
  var rng = random.new(seed), volume = model.empty_volume(), plain = Model {}
  for _ in 0..20 { model.edit_at_random(edit volume, edit plain, edit rng) }
  var members = plain.members()
  for _ in 0..80 {
    match rng.below(10) {
      0 => model.toggle_an_index(edit volume, edit rng)
      1 => model.change_a_folder(edit volume, edit plain, edit rng)
      2 | 3 => model.renew_an_attribute(edit volume, edit plain, edit rng)
      else => model.edit_at_random(edit volume, edit plain, edit rng)
    }

    before = replace(edit members, plain.members())
    model.expect_notices(volume.take_notices(), before, members)
    model.expect_same_folders(volume, plain)
  }

  model.expect_same_folders(Volume.mount(volume.image()), plain)
}
