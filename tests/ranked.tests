import livefolders { ParseError, Value, Volume }
import random
import ../test/checks { names, told }
import ./model { Model }

const against = `side = "against"`

fn add_card(edit volume: Volume, name: Str, side: Str, year: Int, strength: F64?) {
  var labels: List<(Str, Value)> = [("side", :text(side)), ("year", :int(year))]
  if strength is some(given) { labels.push(("strength", :real(given))) }
  volume.create(name, "", labels)
}

fn cards() -> Volume {
  var volume = Volume()
  volume.declare("side", :text)
  volume.declare("year", :int)
  volume.declare("strength", :real)
  add_card(edit volume, "a", "against", 2020, 0.9)
  add_card(edit volume, "b", "against", 2025, 0.7)
  add_card(edit volume, "c", "against", 2025, 0.9)
  add_card(edit volume, "d", "against", 2026, none)
  add_card(edit volume, "e", "for", 2026, 1.0)
  volume
}

test "matches come in order, with missing values last and ties oldest first" {
  (ranking, expected) = each(
    ("order by strength desc", "a c b d"),
    ("order by strength", "b a c d"),
    ("order by strength desc, year desc", "c a b d"),
    ("order by strength desc, year desc limit 2", "c a"),
    ("limit 3", "a b c"),
    ("order by name desc limit 9", "d c b a"),
  )

  var volume = cards()
  query = livefolders.parse("{against} {ranking}")
  expect names(volume.find(query)) == expected and names(volume.scan(query)) == expected
  for attribute in ["strength", "year", "side", "size"] {
    volume.add_index(attribute)
    expect names(volume.find(query)) == expected
  }
}

fn save(edit volume: Volume, folder: Str, text: Str) {
  volume.save_folder(folder, livefolders.parse(text))
}

const top_two = "{against} order by strength desc limit 2"

fn cards_with_top() -> Volume {
  var volume = cards()
  save(edit volume, "top", top_two)
  expect told(edit volume) == "a entered, c entered"
  volume
}

test "a stronger card pushes another out, and moving inside the folder gives no notice" {
  var volume = cards_with_top()
  volume.set("b", "strength", :real(0.95))
  expect told(edit volume) == "c left, b entered" and names(volume.list("top")) == "b a"
  volume.set("a", "strength", :real(0.99))
  expect told(edit volume) == "" and names(volume.list("top")) == "a b"
  volume.set("d", "strength", :real(0.1))
  expect told(edit volume) == ""
  volume.set("b", "strength", :real(0.5))
  expect told(edit volume) == "b left, c entered" and names(volume.list("top")) == "a c"
}

test "a card that goes lets the next one in" {
  var volume = cards_with_top()
  volume.remove("a")
  expect told(edit volume) == "a left, b entered" and names(volume.list("top")) == "c b"
  volume.unset("c", "strength")
  expect told(edit volume) == "" and names(volume.list("top")) == "b c"
  volume.set("c", "side", :text("for"))
  expect told(edit volume) == "c left, d entered" and names(volume.list("top")) == "b d"
}

test "the older card wins a tie, and a changed folder tells only of what it loses and gains" {
  var volume = cards_with_top()
  volume.set("b", "strength", :real(0.9))
  expect told(edit volume) == "c left, b entered"
  save(edit volume, "top", "{against} order by strength desc limit 3")
  expect told(edit volume) == "c entered"
  save(edit volume, "top", "{against} order by year desc limit 2")
  expect told(edit volume) == "a left, c left, d entered" and names(volume.list("top")) == "d b"
  volume.remove_folder("top")
  expect told(edit volume) == "b left, d left"
}

test "a file leaves under the name that it had in the folder" {
  var volume = cards()
  save(edit volume, "first", "has side order by name limit 2")
  expect told(edit volume) == "a entered, b entered" and names(volume.list("first")) == "a b"
  volume.rename("a", "z")
  expect told(edit volume) == "a left, c entered"
  volume.rename("e", "aa")
  expect told(edit volume) == "c left, aa entered" and names(volume.list("first")) == "aa b"
}

test "a file that's pushed out or let in is told of under its latest name" {
  var volume = cards_with_top()
  volume.rename("c", "see")
  volume.rename("b", "bee")
  volume.set("d", "strength", :real(1.0))
  volume.remove("a")
  volume.remove("d")
  expect told(edit volume) == "see left, d entered, a left, see entered, d left, bee entered"
}

test "a folder that's been worked through takes back a card that's newer or older than its own" {
  var volume = Volume()
  volume.declare("strength", :real)
  volume.declare("reviewed", :flag)
  volume.add_index("strength")
  for n in 0..1000 { volume.create("c{n}", "", [("strength", :real(0.5))]) }
  save(edit volume, "next", "not has reviewed order by strength desc limit 2")
  for n in 0..500 { volume.set("c{n}", "reviewed", :flag(true)) }
  _ = volume.take_notices()
  expect names(volume.list("next")) == "c500 c501"
  volume.set("c999", "strength", :real(0.9))
  expect told(edit volume) == "c501 left, c999 entered"
  volume.unset("c3", "reviewed")
  expect told(edit volume) == "c500 left, c3 entered" and names(volume.list("next")) == "c999 c3"
  expect names(Volume.mount(volume.image()).list("next")) == "c999 c3"
}

test "a folder is refilled in its order, however many attributes that names" {
  var volume = Volume(), keys = List.filled_by(each(3, 16, 17, 500), n => "k{n}")
  for key in keys { volume.declare(key, :int) }
  for n in 0..9 { volume.create("c{n}", "", [(keys[n / 4][..], :int(n % 4))]) }
  save(edit volume, "next", "has name order by {keys.join(" desc, ")} desc limit 1")
  expected = ["c3", "c2", "c1", "c0", "c7", "c6", "c5", "c4", "c8"]
  for name in expected { volume.remove(name) }
  expect told(edit volume) == expected.map(name => "{name} entered, {name} left").join(", ")
}

test "a ranked folder carries on from an image" {
  var volume = cards_with_top()
  save(edit volume, "all", against)
  volume = Volume.mount(volume.image())
  expect told(edit volume) == ""
  expect volume.folders()
    == [("all", livefolders.parse(against)), ("top", livefolders.parse(top_two))]
  add_card(edit volume, "f", "against", 2026, 1.0)
  expect volume.take_notices().map(notice => "{notice.name} {notice.crossing.name} {notice.folder}")
    == ["f entered all", "c left top", "f entered top"]
  expect names(volume.list("top")) == "f a"
}

test "a mistaken order or limit is refused, and leaves the folder as it was" {
  var volume = cards_with_top()
  expect save(edit volume, "top", "{against} limit 0") fails :bad_limit(0)
  expect save(edit volume, "top", "{against} order by colour") fails :no_such_attribute("colour")
  expect save(edit volume, "top", "{against} order by year, year desc") fails :ordered_twice("year")
  for text in [
    "{against} limit 2.5",
    "{against} limit 2 order by year",
    "({against} limit 2) and has year",
  ] {
    expect save(edit volume, "top", text) fails ParseError { .. }
  }

  expect told(edit volume) == "" and names(volume.list("top")) == "a c"
}

test "an attribute can be called limit" {
  var volume = cards()
  volume.declare("limit", :int)
  volume.set("b", "limit", :int(5))
  expect names(volume.find(livefolders.parse("has limit order by limit desc limit 1"))) == "b"
}

// Edits that are spread at random seldom use up a folder's spare files, so these keep at its first.
test "the notices follow a folder whose files are taken from it one after another" (seed: u32) {
  var rng = random.new(seed), volume = model.empty_volume(), plain = Model {}
  for _ in 0..90 { model.edit_at_random(edit volume, edit plain, edit rng) }
  for name in ["a", "b"] {
    plain.folders[name] = model.random_ranked(edit rng)
    volume.save_folder(name, plain.folders[name])
  }

  _ = volume.take_notices()
  while volume.list("a").files.first() is some(first) {
    before = plain.members()
    if rng.chance(0.2) {
      model.edit_at_random(edit volume, edit plain, edit rng)
    } else {
      volume.remove(first.name)
      plain.files.retain(file => file.id != first.id)
    }

    model.expect_notices(volume.take_notices(), before, plain.members())
  }
}

// A folder isn't refilled until it needs a spare, so these edits often find it with none.
test "the notices follow a folder whose files and spares are edited" (seed: u32) {
  var rng = random.new(seed), volume = model.empty_volume(), plain = Model {}
  for _ in 0..120 { model.edit_at_random(edit volume, edit plain, edit rng) }
  :ranked(condition, order, _) = model.random_ranked(edit rng) else panic("it's ranked")
  limit = 1 + rng.below(3)
  plain.folders["a"] = :ranked(condition, order, limit)
  volume.save_folder("a", plain.folders["a"])
  _ = volume.take_notices()
  for _ in 0..40 {
    nearest = plain.find(:ranked(condition, order, limit + 2))
    chosen = rng.choice(nearest) else return
    before = plain.members()
    at = try plain.files.find_where(file => file.id == chosen.id)
    model.edit_one(edit volume, edit plain, at, edit rng)
    model.expect_notices(volume.take_notices(), before, plain.members())
  }
}

test "ranked answers are the plain version's, as indexes come and go" (seed: u32) {
  var rng = random.new(seed), volume = model.empty_volume(), plain = Model {}
  for _ in 0..10 {
    for _ in 0..15 { model.edit_at_random(edit volume, edit plain, edit rng) }
    model.toggle_an_index(edit volume, edit rng)
    for _ in 0..5 {
      query = model.random_ranked(edit rng)
      expected = plain.find(query)
      expect volume.find(query).files == expected and volume.scan(query).files == expected
    }
  }
}

// Taking the first matches away leaves only other files at the top of the order, so the search has
// to list its candidates to get past them. On a much smaller volume that would cost half a scan,
// and it would give up.
test "a top ten that's been worked through is still the plain version's, and tests few files" {
  set_time_limit(120s)
  var rng = random.new(1), volume = model.empty_volume(), plain = Model {}
  for n in 0..10_000 {
    labels: List<(Text, Value)> = [
      ("cited", :flag(rng.chance(0.5))),
      ("year", :int(rng.below(1000))),
      ("strength", :real(rng.float())),
    ]

    model.create(edit volume, edit plain, "{n}", Map.of_pairs(labels))
  }

  for attribute in ["cited", "year", "strength"] { volume.add_index(attribute) }
  ranking = each(
    "cited = true order by strength desc",
    "cited = true order by year, strength desc",
    "cited = true and year != 990 and year != 900 order by year desc",
    "year < 500 order by name",
  )

  query = livefolders.parse("{ranking} limit 3")
  for _ in 0..3 {
    gone =
      Set.of(volume.find(livefolders.parse("{ranking} limit 200")).files.map(entry => entry.name))
    for name in gone { volume.remove(name) }
    plain.files.retain(file => not gone.has(file.name))
    found = volume.find(query)
    expect found.files == plain.find(query) and found.files_tested <= 100
  }
}

// Matches are only split into bands on a volume that's far larger than the other tests' random
// ones. Its values tie, are missing, and are too long for an index to order.
test "on a large volume, ranked answers that read few files are still the plain version's" {
  set_time_limit(120s)
  var rng = random.new(each(0..4)), volume = model.empty_volume(), plain = Model {}
  presence: List<(Text, F64)> = [("topic", 0.9), ("year", 0.9), ("strength", 0.5), ("cited", 0.01)]
  for n in 0..3000 {
    var attributes = Map<Text, Value>()
    for (attribute, chance) in presence {
      if rng.chance(chance) {
        attributes[attribute] = model.random_value(edit rng, attribute)
      }
    }

    name = "{n}".pad_end(model.pick(edit rng, [40, 70]), '.')
    model.create(edit volume, edit plain, name, attributes)
  }

  for attribute in volume.attributes() { volume.add_index(attribute.name) }
  var cut_short = 0
  for round in 1..=150 {
    if round % 50 == 0 { model.toggle_an_index(edit volume, edit rng) }
    query = model.random_ranked(edit rng)
    found = volume.find(query)
    expect found.files == plain.find(query)
    :ranked(condition, order, _) = query else panic("it's ranked")
    if order.size > 0 and found.files_tested < plain.find(condition).size { cut_short += 1 }
  }

  // If the search stopped using bands here, this test would no longer cover them.
  expect cut_short >= 20
}
