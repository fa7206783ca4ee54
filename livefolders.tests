fn evidence() -> Volume {
  var volume = Volume()
  volume.declare("topic", :text)
  volume.declare("year", :int)
  volume.declare("strength", :real)
  volume.create("costs", "too dear", [("topic", :text("nuclear")), ("year", :int(2025))])
  volume.create("safety", "safe", [("topic", :text("nuclear")), ("year", :int(2011))])
  volume
}

test "a file keeps its id, contents and attributes through a rename" {
  var volume = evidence()
  volume.update("costs", [("year", none), ("strength", Value.int(4))])
  volume.append("costs", " by half")
  volume.rename("costs", "price")
  attributes: Map<Text, Value> =
    Map.of_pairs([("topic", Value.text("nuclear")), ("strength", Value.real(4.0))])
  expect volume.file("price") == File { id: 1, name: "price", size: 16, attributes }
  expect volume.file_by_id(1) == volume.file("price") and volume.file("costs") is none
  expect volume.read("price") == "too dear by half".bytes
}

test "part of a file can be read, as far as it goes" {
  volume = evidence()
  expect volume.read("costs", 4, 2) == "de".bytes and volume.read("costs", 4, 99) == "dear".bytes
  expect volume.read("costs", 99).is_empty()
  for start in 0..=9 {
    rest = "too dear".bytes[min(start, 8)..]
    expect volume.read("costs", start) == rest
    for limit in 0..=9 {
      expect volume.read("costs", start, limit) == rest.first_items(limit)
    }
  }
}

test "a removed file's id isn't used again" {
  var volume = evidence()
  volume.remove("safety")
  expect volume.create("safety") == 3
  expect volume.file_by_id(2) is none and volume.file_count() == 2
}

test "names, values and contents can be far larger than a block" {
  var volume = Volume(512)
  volume.declare("topic", :text)
  long = "x".repeat(5000)
  for end in ["a", "b"] {
    volume.create(long + end, long + end, [("topic", :text(end + long))])
  }

  expect volume.read(long + "a") == (long + "a").bytes and volume.file(long) is none
  expect (try volume.file(long + "b")).attributes["topic"] == :text("b" + long)
}

test "an edit that's refused says why, and changes nothing" {
  var volume = evidence()
  expect volume.create("") fails :empty_name
  expect volume.create("costs") fails :name_taken("costs")
  expect volume.create("new", "text", [("yeer", :int(1))]) fails :no_such_attribute("yeer")
  expect volume.rename("costs", "safety") fails :name_taken("safety")
  expect volume.remove("gone") fails :no_such_file("gone")
  expect volume.set("costs", "year", :text("2025")) fails :wrong_kind("year", :int)
  expect volume.set("costs", "strength", :real(0.0 / 0.0)) fails :wrong_kind("strength", :real)
  expect volume.set("costs", "size", :int(0)) fails :built_in("size")
  expect volume.update("costs", [("year", none), ("name", none)]) fails :built_in("name")
  expect volume.declare("year", :text) fails :wrong_kind("year", :int)
  for name in ["", "two words", "2nd", "not"] {
    expect volume.declare(name, :text) fails :bad_attribute_name(_)
  }

  volume.declare("year", :int)
  volume.rename("costs", "costs")
  expect volume.image() == evidence().image() and volume.schema == evidence().schema
}

test "a refusal can be shown to a person" {
  expect "{Problem.wrong_kind("year", :int)}" == "the attribute year takes int values"
  expect "{Problem.used_by_folder("year", "new")}" == "the attribute year is used by the folder new"
  expect "{Damaged { what: "block 7" }}" == "the image is damaged: block 7 isn't as it should be"
}
