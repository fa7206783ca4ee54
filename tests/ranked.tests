import livefolders { Answer, Value, Volume }
import random
import ./model { Model }

const against = `side = "against"`

fn add_card(edit volume: Volume, name: Str, side: Str, year: Int, strength: F64?) {
  var labels: List<(Str, Value)> = [("side", :text(side)), ("year", :int(year))]
  if strength is some(given) { labels.push(("strength", :real(given))) }
  volume.create(name, "", labels)
}

fn cards() -> Volume {
  var volume = Volume()
  volume.declare("side", :text)
  volume.declare("year", :int)
  volume.declare("strength", :real)
  add_card(edit volume, "a", "against", 2020, 0.9)
  add_card(edit volume, "b", "against", 2025, 0.7)
  add_card(edit volume, "c", "against", 2025, 0.9)
  add_card(edit volume, "d", "against", 2026, none)
  add_card(edit volume, "e", "for", 2026, 1.0)
  volume
}

fn names(answer: Answer) -> Text { answer.files.map(entry => entry.name).join(" ") }

test "matches come in order, with missing values last and ties oldest first" {
  (ranking, expected) = each(
    ("order by strength desc", "a c b d"),
    ("order by strength", "b a c d"),
    ("order by strength desc, year desc", "c a b d"),
  )

  var volume = cards()
  query = livefolders.parse("{against} {ranking}")
  expect names(volume.find(query)) == expected and names(volume.scan(query)) == expected
  for attribute in ["strength", "year", "side", "size"] {
    volume.add_index(attribute)
    expect names(volume.find(query)) == expected
  }
}

test "ranked answers are the plain version's, as indexes come and go" (seed: u32) {
  var rng = random.new(seed), volume = model.empty_volume(), plain = Model {}
  for _ in 0..10 {
    for _ in 0..15 { model.edit_at_random(edit volume, edit plain, edit rng) }
    model.toggle_an_index(edit volume, edit rng)
    for _ in 0..5 {
      query = model.random_ranked(edit rng)
      expected = plain.find(query)
      expect volume.find(query).files == expected and volume.scan(query).files == expected
    }
  }
}
