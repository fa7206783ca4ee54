type Pick = Int where 0 <= it < 4
type Repeats = Int where 0 <= it <= 200

// The last two take more than a byte to write, as does a size of 128 or more.
const attributes: List<AttributeId> = [0, 1, 128, 70_000]

test "a record holds what a map would" (batches: List<List<(Pick, Repeats?)>>) {
  var bytes = List<u8>(), model = Map<AttributeId, List<u8>>()
  for batch in batches {
    changes = batch.map(((pick, size)) => Change {
      attribute: attributes[pick],
      value: size.map(n => List.filled(n, u8(n))),
    })

    bytes = Record { bytes }.changed(changes)
    for change in changes {
      model.swap_remove(change.attribute)
      if change.value is some(value) { model[change.attribute] = value }
    }

    record = Record { bytes }
    expect record.fields().map(field => field.attribute) == model.keys().sorted()
    for attribute in attributes {
      expect record.get(attribute).map(value => copy value) == model.get(attribute)
    }
  }
}

fn record_of(picks: [(Pick, Bool)]) -> List<u8> {
  Record { bytes: [] }.changed(picks.map(((pick, bit)) => Change {
    attribute: attributes[pick],
    value: [u8(bit)].list(),
  }))
}

test "each difference is visited once, and nothing else" (
  a: List<(Pick, Bool)>,
  b: List<(Pick, Bool)>,
) {
  (first_bytes, second_bytes) = (record_of(a), record_of(b))
  (first, second) = (Record { bytes: first_bytes }, Record { bytes: second_bytes })
  var visited = List<AttributeId>()
  each_difference(first, second, (attribute, in_first, in_second) => {
    expect in_first == first.get(attribute) and in_second == second.get(attribute)
    visited.push(attribute)
  })

  expect visited == attributes.filter(attribute => first.get(attribute) != second.get(attribute))
}
