type Short = List<u8> where it.size <= 20
type Step = insert(u8, Short, Int, Short) | remove(u8)

test "a page holds what a list would, and keeps nothing of a removed cell" (steps: List<Step>) {
  var bytes = [u8(0); 512], model = List<(List<u8>, Int, List<u8>)>()
  for step in steps {
    match step {
      :insert(pick, label, number, value) => {
        added = Cell { key: Key { label, number }, value }
        if added.size() > Page { bytes }.room() { continue }
        slot = Int(pick) % (model.size + 1)
        insert(edit bytes, slot, added)
        model.insert(slot, (label, number, value))
      }
      :remove(pick) => if model.size > 0 {
        remove(edit bytes, Int(pick) % model.size)
        model.remove(Int(pick) % model.size)
      }
    }

    expect Page { bytes }.count() == model.size
    for slot, (label, number, value) in model {
      expect Page { bytes }.cell(slot) == Cell { key: Key { label, number }, value }
    }
  }

  for _ in model { remove(edit bytes, 0) }
  expect bytes.all(byte => byte == 0)
}

test "keys are found by label, and then by number" {
  var bytes = [u8(0); 512]
  for (label, number) in [("a", 5), ("a", 9), ("ab", 1)] {
    push(edit bytes, Cell { key: Key { label: label.bytes, number }, value: [] })
  }

  for (label, number, slot, child) in [
    ("", 7, 0, 0),
    ("a", 9, 1, 1),
    ("a", 10, 2, 1),
    ("b", 0, 3, 2),
  ] {
    wanted = Key { label: label.bytes, number }
    expect Page { bytes }.find(wanted) == slot and Page { bytes }.find_child(wanted) == child
  }
}

test "a number of any width reads back, even from the lowest cell of a full page" {
  number = each(0, 255, 256, 1 << 56, Int.max_value(), -1)
  var bytes = [u8(0); 512]
  added = Key { label: [], number }
  value = List.filled(504 - added.size(), u8(9))
  push(edit bytes, Cell { key: added, value })
  expect Page { bytes }.room() == 0 and Page { bytes }.cell(0) == Cell { key: added, value }
}
