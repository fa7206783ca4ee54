// Blocks of 512 bytes keep 64 bytes of a value, so these are on both sides of the cut.
fn sample_values() -> List<List<u8>> {
  var values: List<List<u8>> = [[], [0], [0xff]]
  for size in [63, 64, 65, 200] {
    for last in [u8(0), 7, 0xff] { values.push(concat([List.filled(size - 1, u8(7)), [last]])) }
  }

  values
}

fn offered(index: Index, store: Disk, parts: List<Range>) -> List<Int> {
  values = Ranges(parts)
  var reader = store.reader(), ids = List<Int>()
  index.add_ids(edit reader, values, edit ids)
  expect index.count(edit reader, values) == ids.size
  ids.sorted()
}

test "an index never misses a value, and offers no others except long ones near a bound" {
  values = sample_values()
  var store = Disk(512)
  index = Index(edit store, List.filled_by(values.size, id => (values[id], id)))
  for low in values {
    for high in values {
      for wanted in [
        Range { low },
        Range { low, high },
        Range { low: range.above(low).low, high: range.at_most(high).high },
      ] {
        ids = offered(index, store, [wanted])
        for id, value in values {
          if wanted.has(value) {
            expect ids.has(id)
          } else if value.size < 64 {
            expect not ids.has(id)
          }
        }
      }
    }
  }
}

test "a file is offered once, even if its long value is near several of the ranges" {
  values = sample_values()
  var store = Disk(512)
  index = Index(edit store, List.filled_by(values.size, id => (values[id], id)))
  for left_out, value in values {
    ids = offered(index, store, [range.below(value), range.above(value)])
    expect ids == Set.of(ids).keys()
    for id in 0..values.size { expect id == left_out or ids.has(id) }
  }
}

test "an exact value is found alone, however long it is, until it's removed" {
  values = sample_values()
  var store = Disk(512)
  index = Index(edit store, [])
  for id, value in values { index.add(edit store, value, id) }
  for id, value in values {
    expect offered(index, store, [range.exactly(value)]) == [id]
    expect index.remove(edit store, value, id)
    expect offered(index, store, [range.exactly(value)]).is_empty()
  }
}

test "the value at each place among some ranges is found from either end" {
  var store = Disk(512)
  index = Index(edit store, List.filled_by(3000, id => ([u8(id / 20)].list(), id)))
  values = Ranges([range.below([30]), range.at_least([100])])
  expected = List.filled_by(3000, id => u8(id / 20)).filter(value => value < 30 or value >= 100)
  var reader = store.reader()
  for skipped, value in expected {
    expect index.value_at(edit reader, values, skipped, is_from_top: false) == [value]
    expect index.value_at(edit reader, values, expected.size - 1 - skipped, is_from_top: true)
      == [value]
  }

  expect index.value_at(edit reader, values, expected.size, each(false, true)) is none
}
