// A plain version of a volume, written from the spec, and random edits and queries to compare on.
import livefolders { Comparison, Direction, Entry, Kind, Notice, Query, Value, Volume }
import random { Rng }

pub data PlainFile { id: Int, name: Text, contents: List<u8>, attributes: Map<Text, Value> }

// Its files are oldest first.
pub data Model { files: List<PlainFile> = [], last_id: Int = 0, folders: Map<Text, Query> = Map() }

fn PlainFile.get(self, attribute: Str) -> Value? {
  match attribute {
    "name" => Value.text(@name)
    "size" => Value.int(@contents.size)
    else => @attributes.get(attribute)
  }
}

fn PlainFile.matches(self, query: Query) -> Bool {
  match query {
    :compare(attribute, comparison, bound) =>
      @get(attribute) is some(value) and holds(value, comparison, bound)
    :starts_with(attribute, prefix) =>
      @get(attribute) is some(:text(text)) and text.starts_with(prefix)
    :contains(attribute, part) => @get(attribute) is some(:text(text)) and text.contains(part)
    :has(attribute) => @get(attribute) is not none
    :all_of(parts) => parts.all(part => @matches(part))
    :any_of(parts) => parts.any(part => @matches(part))
    :none_of(parts) => parts.all(part => not @matches(part))
    :ranked(condition, _, _) => @matches(condition)
  }
}

fn holds(value: Value, comparison: Comparison, bound: Value) -> Bool {
  is_less = match (value, bound) {
    (:text(a), :text(b)) => a < b
    (:int(a), :int(b)) => a < b
    (:real(a), :real(b)) => a < b
    (:flag(a), :flag(b)) => b and not a
    else => panic("the generated queries are well typed")
  }

  match comparison {
    :equal => value == bound
    :not_equal => value != bound
    :less => is_less
    :at_most => is_less or value == bound
    :greater => not is_less and value != bound
    :at_least => not is_less
  }
}

pub fn Model.find(self, query: Query) -> List<Entry> {
  var found = @files.filter(file => file.matches(query))
  if query is :ranked(_, order, limit) {
    // Each sort keeps the order of ties, so the last attribute goes first.
    for (attribute, direction) in reverse order {
      found.sort_with((a, b) => goes_first(a.get(attribute), b.get(attribute), direction))
    }

    if limit is some(most) { found.truncate(most) }
  }

  found.map(file => Entry { id: file.id, name: file.name })
}

fn goes_first(value: read Value?, other: read Value?, direction: Direction) -> Bool {
  mine = value else return false
  theirs = other else return true
  holds(mine, if direction == :ascending { :less } else { :greater }, theirs)
}

const declared: List<(Text, Kind)> = [
  ("topic", :text),
  ("year", :int),
  ("strength", :real),
  ("cited", :flag),
]

const attribute_names: List<Text> = ["topic", "year", "strength", "cited", "size", "name"]

// The smallest blocks make the deepest trees.
pub fn empty_volume() -> Volume {
  var volume = Volume(512)
  for (attribute, kind) in declared { volume.declare(attribute, kind) }
  volume
}

pub fn pick<T: Copy>(edit rng: Rng, choices: [T]) -> T { choices[rng.below(choices.size)] }

// Some are about as long as an index's entries, and some are longer than a piece of a record.
fn random_text(edit rng: Rng) -> Text {
  "a".repeat(pick(edit rng, [0, 0, 1, 63, 64, 150])) + pick(edit rng, ["", "\0", "a", "b", "é"])
}

fn random_name(edit rng: Rng) -> Text { "{random_text(edit rng)}{rng.below(10)}" }

pub fn random_value(edit rng: Rng, attribute: Str) -> Value {
  match attribute {
    "name" => :text(random_name(edit rng))
    "topic" => :text(random_text(edit rng))
    "size" => :int(pick(edit rng, [0, 1, 88, 200]))
    "year" => :int(pick(edit rng, [Int.min_value(), -1, 0, 255, 256, 2025, 2026, Int.max_value()]))
    "strength" => :real(pick(edit rng, [-F64.infinity(), -1.5, -0.0, 0.0, 0.25, 0.9, 1e300]))
    else => :flag(rng.chance(0.5))
  }
}

fn random_contents(edit rng: Rng) -> List<u8> { rng.bytes(Size(pick(edit rng, [0, 1, 88, 200]))) }

pub fn random_query(edit rng: Rng, depth: Int = 3) -> Query {
  if depth > 0 and rng.chance(0.6) {
    parts =
      List.filled_by(pick(edit rng, [0, 1, 2, 2, 2, 3, 3]), _ => random_query(edit rng, depth - 1))
    return match rng.below(6) {
      0 => :none_of(parts)
      1 | 2 => :any_of(parts)
      else => :all_of(parts)
    }
  }

  attribute = pick(edit rng, attribute_names)
  match rng.below(10) {
    0 => :has(attribute)
    1 => :starts_with(pick(edit rng, ["name", "topic"]), random_text(edit rng))
    2 => :contains(pick(edit rng, ["name", "topic"]), random_text(edit rng))
    3 | 4 | 5 => :compare(attribute, :equal, random_value(edit rng, attribute))
    else => :compare(attribute, pick(edit rng, Comparison.all), random_value(edit rng, attribute))
  }
}

pub fn random_ranked(edit rng: Rng) -> Query {
  var attributes = copy attribute_names
  rng.shuffle(edit attributes)
  order = attributes[..rng.below(4)].map(attribute => (attribute, pick(edit rng, Direction.all)))
  limits: List<Int?> = [none, 1, 1, 2, 3, 10, Int.max_value()]
  :ranked(random_query(edit rng, rng.below(3)), order, pick(edit rng, limits))
}

// Makes the same file in both.
pub fn create(
  edit volume: Volume,
  edit model: Model,
  name: Str,
  attributes: Map<Text, Value>,
  contents: [u8] = [],
) {
  model.last_id += 1
  expect volume.create(name, contents, attributes.map((key, value) => (key[..], value)))
    == model.last_id
  model.files.push(PlainFile { id: model.last_id, name, contents, attributes })
}

// Makes the same edit to both. More files are made than removed.
pub fn edit_at_random(edit volume: Volume, edit model: Model, edit rng: Rng) {
  if model.files.is_empty() or rng.chance(0.35) {
    return create_at_random(edit volume, edit model, edit rng)
  }

  edit_one(edit volume, edit model, rng.below(model.files.size), edit rng)
}

pub fn edit_one(edit volume: Volume, edit model: Model, at: Int, edit rng: Rng) {
  name = copy model.files[at].name
  match rng.below(7) {
    0 => {
      volume.remove(name)
      model.files.remove(at)
    }
    1 => {
      new_name = random_name(edit rng)
      if new_name != name and model.files.any(file => file.name == new_name) {
        expect volume.rename(name, new_name) fails :name_taken(_)
        return
      }

      volume.rename(name, new_name)
      model.files[at].name = new_name
    }
    2 => {
      model.files[at].contents = random_contents(edit rng)
      volume.write(name, model.files[at].contents)
    }
    3 => {
      more = random_contents(edit rng)
      volume.append(name, more)
      model.files[at].contents.extend(more)
    }
    else => update_at_random(edit volume, edit model.files[at], edit rng)
  }
}

fn create_at_random(edit volume: Volume, edit model: Model, edit rng: Rng) {
  name = random_name(edit rng)
  contents = random_contents(edit rng)
  var attributes = Map<Text, Value>()
  for (attribute, _) in declared {
    if rng.chance(0.8) { attributes[attribute] = random_value(edit rng, attribute) }
  }

  if model.files.any(file => file.name == name) {
    expect volume.create(name, contents) fails :name_taken(_)
    return
  }

  create(edit volume, edit model, name, attributes, contents)
}

fn update_at_random(edit volume: Volume, edit file: PlainFile, edit rng: Rng) {
  var changes = List<(Str, Value?)>()
  for _ in 0..=rng.below(3) {
    attribute = declared[rng.below(declared.size)].0[..]
    value: Value? = if rng.chance(0.8) { random_value(edit rng, attribute) } else { none }
    changes.push((attribute, value))
    file.attributes.swap_remove(attribute)
    if value is some(given) { file.attributes[attribute] = given }
  }

  match changes {
    [(attribute, some(value))] => volume.set(file.name, attribute, value)
    [(attribute, none)] => volume.unset(file.name, attribute)
    else => volume.update(file.name, changes)
  }
}

pub fn expect_same_files(volume: Volume, model: Model) {
  expect volume.file_count() == model.files.size
  for PlainFile { id, name, contents, attributes } in model.files {
    expect volume.file(name) == livefolders.File { id, name, size: contents.size, attributes }
    expect volume.read(name) == contents
  }
}

// Adds or drops an index, which the plain version doesn't have.
pub fn toggle_an_index(edit volume: Volume, edit rng: Rng) {
  attribute = pick(edit rng, volume.attributes()[1..])
  if attribute.is_indexed {
    volume.drop_index(attribute.name)
  } else {
    volume.add_index(attribute.name)
  }
}

fn attributes_in(query: Query) -> List<Text> {
  match query {
    :compare(name, _, _) | :starts_with(name, _) | :contains(name, _) | :has(name) => [name]
    :all_of(parts) | :any_of(parts) | :none_of(parts) => parts.flat_map(part => attributes_in(part))
    :ranked(condition, order, _) => attributes_in(condition) + order.map(key => key.0)
  }
}

// Removes an attribute from both, unless a folder uses it. It's then declared again, so that later
// edits and queries can use the name.
pub fn renew_an_attribute(edit volume: Volume, edit model: Model, edit rng: Rng) {
  (name, kind) = pick(edit rng, declared)
  users = model.folders.keys().filter(folder => attributes_in(model.folders[folder]).has(name))
  if users.min() is some(first) {
    expect volume.remove_attribute(name) fails :used_by_folder(name, first)
    return
  }

  others = volume.attributes().filter(attribute => attribute.name != name)
  volume.remove_attribute(name)
  for edit file in model.files { file.attributes.swap_remove(name) }
  expect volume.attributes() == others
  expect_same_files(Volume.mount(volume.image()), model)

  volume.declare(name, kind)
  expect volume.attributes() == others + [livefolders.Attribute { name, kind, is_indexed: false }]
  expect_same_files(volume, model)
}

// Their order by bytes isn't their order by length, or by letters alone.
pub const folder_names: List<Text> = ["10", "9", "B", "a", "a b", "aa", "b", "é"]

// Saves, changes or removes a folder in both.
pub fn change_a_folder(edit volume: Volume, edit model: Model, edit rng: Rng) {
  name = pick(edit rng, folder_names)
  if model.folders.has(name) and rng.chance(0.3) {
    volume.remove_folder(name)
    model.folders.swap_remove(name)
  } else {
    model.folders[name] = if rng.chance(0.5) {
      random_ranked(edit rng)
    } else {
      random_query(edit rng)
    }

    volume.save_folder(name, model.folders[name])
  }
}

// For each folder and each file in it, the folder's name and the file's id, and the file's name.
pub type Members = Map<(Text, Int), Text>

pub fn Model.members(self) -> Members {
  var members = Members()
  for folder, query in @folders {
    for entry in @find(query) { members[(folder, entry.id)] = entry.name }
  }

  members
}

// Expects one notice for each difference between two listings of all the folders, and no others.
// They're the notices of one call, so they come in order of their folders' names. Within a folder,
// those that leave come first, and then those that enter, each oldest first.
pub fn expect_notices(notices: [Notice], before: Members, after: Members) {
  var expected = List<Notice>()
  for (folder, id), name in before {
    if not after.has((folder, id)) { expected.push(Notice { folder, crossing: :left, id, name }) }
  }

  for (folder, id), name in after {
    if not before.has((folder, id)) {
      expected.push(Notice { folder, crossing: :entered, id, name })
    }
  }

  expect notices
    == expected.sorted_by(notice => (notice.folder[..], notice.crossing == :entered, notice.id))
}

pub fn expect_same_folders(volume: Volume, model: Model) {
  expect Map.of_pairs(volume.folders()) == model.folders
  for name, query in model.folders { expect volume.list(name).files == model.find(query) }
}
