import ../files/range
import ../files/ranges { Ranges }
import ../files/record { Change }

fn equals(attribute: AttributeId, value: Str) -> Filter {
  :within(attribute, Ranges([range.exactly(value)]))
}

test "an edit tests few of many folders, and removing them leaves nothing behind" {
  var folders = Folders()
  for n in 0..100 {
    wanted = Filter.all_of([equals(2, "against"), equals(3, "motion {n}")])
    _ = folders.put("{n}", :all_of([]), Selection { wanted })
  }

  bytes = Record { bytes: [] }.changed([
    Change { attribute: 2, value: copy "against".bytes },
    Change { attribute: 3, value: copy "motion 7".bytes },
  ])

  expect folders.concerned(none, Record { bytes }) == ["0", "7"]
  _ = folders.put("7", :all_of([]), Selection { wanted: equals(3, "motion 8") })
  expect folders.concerned(Record { bytes }, none) == ["0"]
  for n in 0..100 { folders.remove("{n}") }
  expect folders.by_anchor.is_empty()
}
