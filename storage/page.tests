type Short = List<u8> where it.size <= 20
type Step = insert(u8, Short, Int, Short) | remove(u8)

test "a page holds what a list would, and keeps nothing of a removed cell" (steps: List<Step>) {
  var page = [u8(0); 512], model = List<(List<u8>, Int, List<u8>)>()
  for step in steps {
    match step {
      :insert(pick, label, number, bytes) => {
        added = Cell { key: Key { label, number }, value: bytes }
        if added.size() > room(page) { continue }
        slot = Int(pick) % (model.size + 1)
        insert(edit page, slot, added)
        model.insert(slot, (label, number, bytes))
      }
      :remove(pick) => if model.size > 0 {
        remove(edit page, Int(pick) % model.size)
        model.remove(Int(pick) % model.size)
      }
    }

    expect count(page) == model.size
    for slot, (label, number, bytes) in model {
      expect cell(page, slot) == Cell { key: Key { label, number }, value: bytes }
    }
  }

  for _ in model { remove(edit page, 0) }
  expect page.all(byte => byte == 0)
}

test "keys are found by label, and then by number" {
  var page = [u8(0); 512]
  for (label, number) in [("a", 5), ("a", 9), ("ab", 1)] {
    push(edit page, Cell { key: Key { label: label.bytes, number }, value: [] })
  }

  for (label, number, slot, child) in [
    ("", 7, 0, 0),
    ("a", 9, 1, 1),
    ("a", 10, 2, 1),
    ("b", 0, 3, 2),
  ] {
    wanted = Key { label: label.bytes, number }
    expect find(page, wanted) == slot and find_child(page, wanted) == child
  }
}
