// A second index is only worth reading on a large volume, for a query that neither index narrows
// much alone. The small random volumes of the other tests hardly ever get that far.
import livefolders { Comparison, Query, Value, Volume }
import random { Rng }
import ./model { Model }

const labels: List<Text> = ["a", "b", "c", "d"]
const value_count = 30

// A label's values have no pattern, and one file in ten lacks it.
fn filled(edit rng: Rng) -> (Volume, Model) {
  var volume = Volume(512), plain = Model {}
  for label in labels { volume.declare(label, :int) }
  for n in 0..1000 {
    var attributes = Map<Text, Value>()
    for label in labels {
      if rng.chance(0.9) { attributes[label] = :int(rng.below(value_count)) }
    }

    model.create(edit volume, edit plain, "card {n}", attributes)
  }

  for label in labels { volume.add_index(label) }
  (volume, plain)
}

fn narrow_condition(edit rng: Rng) -> Query {
  label = labels[rng.below(labels.size)]
  match rng.below(4) {
    0 => :compare(label, :less, :int(1 + rng.below(3)))
    1 => :compare(label, :greater, :int(value_count - 2 - rng.below(3)))
    else => :compare(label, :equal, :int(rng.below(value_count)))
  }
}

fn narrow_query(edit rng: Rng, depth: Int) -> Query {
  if depth == 0 or rng.chance(0.3) { return narrow_condition(edit rng) }
  var parts = List.filled_by(2 + rng.below(2), _ => narrow_query(edit rng, depth - 1))
  if rng.chance(0.7) { return :any_of(parts) }
  if rng.chance(0.5) { parts[0] = :none_of([parts[0]]) }
  :all_of(parts)
}

test "an `or` that's read as the second index offers all of its sides" {
  var rng = random.new(1)
  (volume, plain) = filled(edit rng)
  query = livefolders.parse(`a < 2 and (b < 2 or c < 2)`)
  found = volume.find(query)
  expect found.indexes == ["a", "b", "c"] and found.files == plain.find(query)
  for side in [`a < 2 and b < 2 and not c < 2`, `a < 2 and c < 2 and not b < 2`] {
    expect plain.find(livefolders.parse(side)).size > 0
  }
}

test "a plan that reads several indexes keeps every match, as indexes are dropped" (seed: u32) {
  set_time_limit(120s)
  var rng = random.new(seed), narrowed = 0
  var (volume, plain) = filled(edit rng)
  cases = List.filled_by(30, _ => {
    query = Query.all_of([narrow_condition(edit rng), narrow_query(edit rng, 2)])
    (query, plain.find(query))
  })

  for (query, expected) in cases {
    found = volume.find(query)
    expect found.files == expected
    if found.indexes.size >= 2 and expected.size > 0 { narrowed += 1 }
  }

  // If the planner stopped reading further indexes here, this test would no longer cover them.
  expect narrowed >= 3

  volume.drop_index(labels[rng.below(labels.size)])
  for (query, expected) in cases { expect volume.find(query).files == expected }
}

test "a query starts from the condition that has the fewest files" (seed: u32) {
  set_time_limit(120s)
  var rng = random.new(seed)
  (volume, plain) = filled(edit rng)
  for _ in 0..10 {
    // An `or` of different values of one label has as many files as its sides have together.
    conditions = labels.map(label => {
      first = rng.below(value_count)
      Query.any_of(
        List.filled_by(1 + rng.below(3), n => Query.compare(label, :equal, :int(first + n)))
      )
    })

    sizes = conditions.map(condition => plain.find(condition).size)
    first_read = try labels.find(volume.find(:all_of(conditions)).indexes[0])
    expect sizes[first_read] == sizes.min()
  }
}

fn any_condition(label: Str, edit rng: Rng, depth: Int) -> Query {
  if depth == 0 or rng.chance(0.25) {
    if rng.chance(0.1) { return :has(label) }
    return :compare(label, model.pick(edit rng, Comparison.all), :int(rng.below(value_count)))
  }

  parts = List.filled_by(1 + rng.below(3), _ => any_condition(label, edit rng, depth - 1))
  model.pick(edit rng, [Query.all_of(parts), :any_of(parts), :none_of(parts)])
}

// It's false of the files that lack the label, so the label's index has all of its files.
fn indexed_condition(label: Str, plain: Model, edit rng: Rng) -> Query {
  loop {
    condition = any_condition(label, edit rng, 3)
    if plain.find(:all_of([:none_of([:has(label)]), condition])).is_empty() { return condition }
  }
}

test "however a condition on one label is spelled, it's counted exactly and tests no other file" (
  seed: u32,
) {
  set_time_limit(120s)
  var rng = random.new(seed)
  (volume, plain) = filled(edit rng)
  conditions = labels.map(label => indexed_condition(label, plain, edit rng))
  sizes = conditions.map(condition => plain.find(condition).size)
  for at, condition in conditions {
    found = volume.find(condition)
    expect found.files == plain.find(condition) and found.files_tested == sizes[at]
  }

  found = volume.find(:all_of(conditions))
  expect found.files == plain.find(:all_of(conditions))
  expect sizes[try labels.find(try found.indexes.first())] == sizes.min()
}
