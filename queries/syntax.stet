// Reads a query as people type it, such as `side = "against" and (year >= 2024 or not has year)`.
import scan { ParseError, Scanner }
import ../files/problem
import ../files/schema
import ../files/values { Value }
import ./query { Comparison, Direction, Query }

// An operator comes before any that it starts with.
const operators: List<(Text, Comparison)> = [
  ("!=", :not_equal),
  ("<=", :at_most),
  (">=", :at_least),
  ("=", :equal),
  ("<", :less),
  (">", :greater),
]

const number_chars = ascii_set("0123456789+-.eE")
const fraction_marks = ascii_set(".eE")
const quote_or_backslash = ascii_set("\"\\")

pub fn parse(text: Str) -> Query fails ParseError {
  var input = scan.new(text)
  condition = parse_any_of(edit input) catch TooDeep(_) {
    fail input.error("the query is nested too deeply")
  }

  order = parse_order(edit input)
  limit = parse_limit(edit input)
  input.expect_end()
  if order.is_empty() and limit is none { condition } else { :ranked(condition, order, limit) }
}

// The words of an order or a limit are only looked for where no attribute could stand, so they
// needn't be reserved.
fn parse_order(edit input: Scanner) -> List<(Text, Direction)> {
  if not eat_keyword(edit input, "order") { return [] }
  if not eat_keyword(edit input, "by") { fail input.error("expected by") }
  var order: List<(Text, Direction)> = [parse_sort_key(edit input)]
  while input.eat_token(",") { order.push(parse_sort_key(edit input)) }
  order
}

fn parse_sort_key(edit input: Scanner) -> (Text, Direction) {
  attribute = parse_attribute(edit input)
  if eat_keyword(edit input, "desc") { return (attribute, :descending) }
  _ = eat_keyword(edit input, "asc")
  (attribute, :ascending)
}

fn parse_limit(edit input: Scanner) -> Int? {
  if not eat_keyword(edit input, "limit") { return none }
  _ = input.skip_to_token()
  start = input.offset()
  input.eat_while(number_chars).to_int()
    else fail input.error_at(start, "expected a whole number that fits in 64 bits")
}

fn parse_any_of(edit input: Scanner) -> Query {
  var parts: List<Query> = [parse_all_of(edit input)]
  while eat_keyword(edit input, "or") { parts.push(parse_all_of(edit input)) }
  if parts.size == 1 { parts.remove(0) } else { :any_of(parts) }
}

fn parse_all_of(edit input: Scanner) -> Query {
  var parts: List<Query> = [parse_condition(edit input)]
  while eat_keyword(edit input, "and") { parts.push(parse_condition(edit input)) }
  if parts.size == 1 { parts.remove(0) } else { :all_of(parts) }
}

fn parse_condition(edit input: Scanner) -> Query {
  max_depth problem.max_query_depth

  if eat_keyword(edit input, "not") { return :none_of([parse_condition(edit input)]) }
  if eat_keyword(edit input, "has") { return :has(parse_attribute(edit input)) }
  if input.eat_token("(") {
    inner = parse_any_of(edit input)
    input.expect_token(")")
    return inner
  }

  attribute = parse_attribute(edit input)
  if eat_keyword(edit input, "starts_with") {
    return :starts_with(attribute, parse_text(edit input))
  }

  if eat_keyword(edit input, "contains") { return :contains(attribute, parse_text(edit input)) }
  for (symbol, comparison) in operators {
    if input.eat_token(symbol) {
      return :compare(attribute, comparison, parse_value(edit input))
    }
  }

  fail input.error("expected a comparison, such as = or <")
}

fn parse_attribute(edit input: Scanner) -> Text {
  _ = input.skip_to_token()
  start = input.offset()
  word = input.eat_chars_while(schema.is_word_char)
  if not schema.is_attribute_name(word) { fail input.error_at(start, "expected an attribute") }
  word
}

fn parse_value(edit input: Scanner) -> Value {
  if eat_keyword(edit input, "true") { return :flag(true) }
  if eat_keyword(edit input, "false") { return :flag(false) }
  if input.skip_to_token() == '"' { return :text(parse_text(edit input)) }

  start = input.offset()
  number = input.eat_while(number_chars)
  if number.find_in(fraction_marks) is none {
    if number.to_int() is some(whole) { return :int(whole) }
  } else if number.to_float() is some(real) and real.is_finite() {
    return :real(real)
  }

  fail input.error_at(start, "expected a quoted text, true, false or a number that fits in 64 bits")
}

fn parse_text(edit input: Scanner) -> Text {
  input.expect_token("\"")
  var text = ""
  loop {
    text.add(input.eat_until_one_of(quote_or_backslash))
    if input.eat("\"") { return text }
    if input.eat("\\\"") {
      text.push('"')
    } else if input.eat("\\\\") {
      text.push('\\')
    } else {
      fail input.error(`expected a closing quote, \" or \\`)
    }
  }
}

// Unlike the scanner's own, this knows that a word may have letters that aren't ASCII.
fn eat_keyword(edit input: Scanner, keyword: Str) -> Bool {
  _ = input.skip_to_token()
  var ahead = copy input
  ahead.eat_chars_while(schema.is_word_char) == keyword and input.eat(keyword)
}
