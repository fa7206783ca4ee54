// Every way that a call can be refused, tried at random on volumes that are in use.
import livefolders { Kind, Problem, Query, Value, Volume }
import random { Rng }
import ./model { Model }

// Something that can't be set on a file, and why.
data BadChange { attribute: Text, value: Value, problem: Problem }

fn bad_change(edit rng: Rng) -> BadChange {
  choices: List<(Text, Value, Problem)> = [
    ("yeer", :int(1), :no_such_attribute("yeer")),
    ("", :int(1), :no_such_attribute("")),
    ("name", :text("other"), :built_in("name")),
    ("size", :int(0), :built_in("size")),
    ("topic", :flag(true), :wrong_kind("topic", :text)),
    ("year", :real(2025.0), :wrong_kind("year", :int)),
    ("cited", :int(1), :wrong_kind("cited", :flag)),
    ("strength", :real(0.0 / 0.0), :wrong_kind("strength", :real)),
    ("strength", :int(-(1 << 53) - 1), :wrong_kind("strength", :real)),
  ]

  (attribute, value, problem) = model.pick(edit rng, choices)
  BadChange { attribute, value, problem }
}

// The bad change is among good ones, which mustn't be made either.
fn with_good_changes(bad: BadChange, edit rng: Rng) -> List<(Text, Value)> {
  var changes = List.filled_by(rng.below(4), _ => {
    attribute: Text = model.pick(edit rng, ["topic", "year", "strength", "cited"])
    (attribute, model.random_value(edit rng, attribute))
  })

  changes.insert(rng.below(changes.size + 1), (bad.attribute, bad.value))
  changes
}

// The mistake is somewhere inside a query that's otherwise sound.
fn bad_query(edit rng: Rng) -> (Query, Problem) {
  var too_deep = Query.has("year")
  for _ in 0..64 { too_deep = :none_of([too_deep]) }
  choices: List<(Query, Problem)> = [
    (:has("yeer"), :no_such_attribute("yeer")),
    (:compare("year", :not_equal, :text("2025")), :wrong_kind("year", :int)),
    (:compare("strength", :less, :real(0.0 / 0.0)), :wrong_kind("strength", :real)),
    (:starts_with("size", "1"), :wrong_kind("size", :int)),
    (:contains("cited", ""), :wrong_kind("cited", :flag)),
    (too_deep, :too_deep),
    (:all_of([:ranked(:has("year"), [], 1)]), :nested_ranking),
  ]

  var (query, problem) = model.pick(edit rng, choices)
  for _ in 0..rng.below(3) {
    var parts = List.filled_by(rng.below(3), _ => model.random_query(edit rng))
    parts.insert(rng.below(parts.size + 1), query)
    query = model.pick(edit rng, [Query.all_of(parts), :any_of(parts), :none_of(parts)])
  }

  (query, problem)
}

fn bad_ranking(edit rng: Rng) -> (Query, Problem) {
  (mistaken, problem) = bad_query(edit rng)
  sound = model.random_query(edit rng)
  choices: List<(Query, Problem)> = [
    (:ranked(mistaken, [("year", :ascending)], 1), problem),
    (:ranked(sound, [("year", :ascending), ("yeer", :ascending)], 1), :no_such_attribute("yeer")),
    (
      :ranked(sound, [("size", :ascending), ("year", :ascending), ("size", :descending)], none),
      :ordered_twice("size"),
    ),
    (:ranked(model.random_ranked(edit rng), [], 1), :nested_ranking),
    (:ranked(sound, [], 0), :bad_limit(0)),
    (:ranked(sound, [("year", :ascending)], -1), :bad_limit(-1)),
  ]

  model.pick(edit rng, choices)
}

// No file, folder or attribute is ever given this name.
const unused = "unused"

fn refuse_a_change(edit volume: Volume, name: Str, edit rng: Rng) {
  bad = bad_change(edit rng)
  changes = with_good_changes(bad, edit rng)
  match rng.below(4) {
    0 => expect volume.set(name, bad.attribute, bad.value) fails bad.problem
    1 => expect volume.update(
      name,
      changes.map(((key, value)) => (key[..], some(value))),
    ) fails bad.problem
    2 => expect volume.create(
      unused,
      "text",
      changes.map(((key, value)) => (key[..], value)),
    ) fails bad.problem
    else => if bad.problem is not :wrong_kind(_, _) {
      expect volume.unset(name, bad.attribute) fails bad.problem
    }
  }
}

fn refuse_a_name(edit volume: Volume, name: Str, other: Str, edit rng: Rng) {
  match rng.below(12) {
    0 => expect volume.create("", "text") fails :empty_name
    1 => expect volume.create(name, "text", [("year", :int(1))]) fails :name_taken(name)
    2 => expect volume.rename(name, "") fails :empty_name
    3 => if other != name { expect volume.rename(name, other) fails :name_taken(other) }
    4 => expect volume.rename(unused, unused) fails :no_such_file(unused)
    5 => expect volume.remove(unused) fails :no_such_file(unused)
    6 => expect volume.write(unused, "text") fails :no_such_file(unused)
    7 => expect volume.append(unused, "text") fails :no_such_file(unused)
    8 => expect volume.set(unused, "year", :int(1)) fails :no_such_file(unused)
    9 => expect volume.unset(unused, "year") fails :no_such_file(unused)
    10 => expect volume.update(unused, []) fails :no_such_file(unused)
    else => expect volume.read(unused) fails :no_such_file(unused)
  }
}

fn refuse_an_attribute(edit volume: Volume, edit rng: Rng) {
  declared = model.pick(edit rng, volume.attributes())
  kind = model.pick(edit rng, Kind.all.filter(other => other != declared.kind))
  word: Text = model.pick(edit rng, ["", "two words", "2nd", "a-b", "and", "or", "not", "has"])
  built_in: Text = model.pick(edit rng, ["name", "size"])
  match rng.below(7) {
    0 => expect volume.declare(declared.name, kind) fails :wrong_kind(declared.name, declared.kind)
    1 => expect volume.declare(word, kind) fails :bad_attribute_name(word)
    2 => expect volume.add_index(unused) fails :no_such_attribute(unused)
    3 => expect volume.drop_index(unused) fails :no_such_attribute(unused)
    4 => expect volume.remove_attribute(unused) fails :no_such_attribute(unused)
    5 => expect volume.remove_attribute(built_in) fails :built_in(built_in)
    else => expect volume.drop_index("name") fails :built_in("name")
  }
}

fn refuse_a_folder(edit volume: Volume, edit rng: Rng) {
  (query, problem) = if rng.chance(0.5) { bad_query(edit rng) } else { bad_ranking(edit rng) }
  name = model.pick(edit rng, model.folder_names)
  match rng.below(6) {
    0 | 1 => expect volume.save_folder(name, query) fails problem
    2 => expect volume.find(query) fails problem
    3 => expect volume.save_folder("", model.random_query(edit rng)) fails :empty_name
    4 => expect volume.remove_folder(unused) fails :no_such_folder(unused)
    else => expect volume.list(unused) fails :no_such_folder(unused)
  }
}

test "any refused call says why, and leaves the blocks, folders and notices alone" (seed: u32) {
  var rng = random.new(seed), volume = model.empty_volume(), plain = Model {}
  for _ in 0..10 {
    model.toggle_an_index(edit volume, edit rng)
    model.change_a_folder(edit volume, edit plain, edit rng)
    for _ in 0..5 { model.edit_at_random(edit volume, edit plain, edit rng) }
    if plain.files.is_empty() { continue }

    var untouched = copy volume
    for _ in 0..12 {
      name = model.pick(edit rng, plain.files).name
      match rng.below(4) {
        0 => refuse_a_change(edit volume, name, edit rng)
        1 => refuse_a_name(edit volume, name, model.pick(edit rng, plain.files).name, edit rng)
        2 => refuse_an_attribute(edit volume, edit rng)
        else => refuse_a_folder(edit volume, edit rng)
      }
    }

    expect volume.image() == untouched.image() and volume.attributes() == untouched.attributes()
    expect volume.take_notices() == untouched.take_notices()
    model.expect_same_folders(volume, plain)
  }
}
