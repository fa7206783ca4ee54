type Id = Int where 0 <= it < 4

// A length is some whole pieces, give or take a byte, since that's where a row's end is hard.
type Pieces = Int where 0 <= it <= 6
type Slack = Int where -1 <= it <= 1
type Step = put(Id, Pieces, Slack) | append(Id, Pieces, Slack) | remove(Id) | part(Id, u16, u16)

fn sample(pieces: Pieces, slack: Slack, salt: Int) -> List<u8> {
  List.filled_by((pieces * piece_size(512) + slack).abs(), at => u8.wrap(at + salt))
}

test "a table holds what a map would, and no piece outlives its row" (steps: List<Step>) {
  var store = Disk(512), model = Map<Int, List<u8>>()
  rows = Table(edit store)
  for salt, step in steps {
    match step {
      :put(id, pieces, slack) => {
        model[id] = sample(pieces, slack, salt)
        rows.put(edit store, id, model[id])
      }
      :append(id, pieces, slack) => if edit model.get(id) is some(row) {
        rows.append(edit store, id, row.size, sample(pieces, slack, salt))
        row.extend(sample(pieces, slack, salt))
      }
      :remove(id) => if model.swap_remove(id) is not none { rows.remove(edit store, id) }
      :part(id, a, b) => if model.get(id) is some(row) {
        end = Size(Int(b) % (row.size + 1))
        start = Size(Int(a) % (end + 1))
        var reader = store.reader()
        expect rows.get_part(edit reader, id, start, end) == row[start..end]
      }
    }

    expect_same(rows, store, model)
  }
}

fn expect_same(rows: Table, store: Disk, model: Map<Int, List<u8>>) {
  var reader = store.reader(), scanned = List<(Int, List<u8>)>(), picked = List<(Int, List<u8>)>()
  ids = model.keys().sorted()
  rows.each(edit reader, (id, row) => scanned.push((id, copy row)))
  var picker = rows.rows(edit reader)
  for id in ids {
    picker.go_to(edit reader, id)
    picked.push((id, copy picker.row()))
  }

  expect scanned == ids.map(id => (id, model[id])) and picked == scanned
  for id in 0..4 { expect rows.get(edit reader, id) == model.get(id) }
  expect rows.size(edit reader) == model.size
  expect rows.tails.size(edit reader) == model.values().sum(row => row.size / piece_size(512))
}
