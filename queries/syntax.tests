test parse {
  `side = "against"`       => :compare("side", :equal, :text("against"))
  `year>=-44`              => :compare("year", :at_least, :int(-44))
  `year <= 1`              => :compare("year", :at_most, :int(1))
  `year < 1`               => :compare("year", :less, :int(1))
  `cited != true`          => :compare("cited", :not_equal, :flag(true))
  `noté = false`           => :compare("noté", :equal, :flag(false))
  `name starts_with " a/"` => :starts_with("name", " a/")
  `notes contains "\"a\\"` => :contains("notes", `"a\`)
}

expect parse(" strength > 0.5 ") == :compare("strength", :greater, :real(0.5))

test "not binds tightest, then and, then or" {
  (a, b, c) = (Query.has("a"), Query.has("b"), Query.has("c"))
  expect parse("has a or not has b and has c") == :any_of([a, :all_of([:none_of([b]), c])])
  expect parse("not (has a or has b) and has c") == :all_of([:none_of([:any_of([a, b])]), c])
}

test "an order and a limit follow the whole condition, and their words can name attributes" {
  either = Query.any_of([:has("order"), :has("by")])
  expect parse("has order or has by order by desc desc,asc , by asc")
    == :ranked(either, [("desc", :descending), ("asc", :ascending), ("by", :ascending)], none)
  expect parse("has order or has by limit 3") == :ranked(either, [], 3)
  expect parse("has a order by limit limit 1") == :ranked(:has("a"), [("limit", :ascending)], 1)
}

test "a mistake is reported where it is" {
  (text, column) = each(
    ("", 1),
    ("year", 5),
    ("year = ", 8),
    ("side = against", 8),
    ("year = 9223372036854775808", 8),
    ("year = 1e999", 8),
    ("year = 1 and or", 14),
    ("year = 1 year = 2", 10),
    ("(year = 1", 10),
    ("order by year", 7),
    ("has a order year", 13),
    ("has a order by", 15),
    ("has a order by a,", 18),
    ("has a order by a desc asc", 23),
    ("(has a order by a)", 8),
    ("has a order by a and has b", 18),
    ("has a limit", 12),
    ("has a limit 2.0", 13),
    ("has a limit 1e3", 13),
    ("has a limit 9223372036854775808", 13),
    ("has a limit 1 limit 2", 15),
    (`side = "pro`, 12),
    (`side = "a\n"`, 10),
  )

  _ = parse(text) catch e {
    expect e.column == column
    return
  }

  expect false
}

test "deep nesting is refused, and a long list isn't" {
  expect parse("(".repeat(100_000)) fails ParseError {
    message: "the query is nested too deeply",
    ..,
  }

  expect parse("(".repeat(63) + "has a" + ")".repeat(63)) == :has("a")
  expect parse("has a" + " or has a".repeat(999)) is :any_of(parts) and parts.size == 1000
}
