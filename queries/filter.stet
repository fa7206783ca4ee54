// A query that's been checked against a volume's attributes, in a form that tests stored records
// without decoding them.
import ../files/problem { Problem }
import ../files/range { Range }
import ../files/record { AttributeId, Record }
import ../files/schema { Schema }
import ../files/values { Value }
import ./query { Comparison, Query }

pub type Filter =
  | within(AttributeId, Range)
  | contains(AttributeId, List<u8>)
  | all_of(List<Filter>)
  | any_of(List<Filter>)
  | none_of(List<Filter>)

pub fn Filter.matches(self, file: Record) -> Bool {
  claim terminates

  match self {
    :within(attribute, allowed) => file.get(attribute) is some(value) and allowed.has(value)
    :contains(attribute, part) => file.get(attribute) is some(value) and value.contains(part)
    :all_of(parts) => parts.all(part => part.matches(file))
    :any_of(parts) => parts.any(part => part.matches(file))
    :none_of(parts) => not parts.any(part => part.matches(file))
  }
}

// Matches the files that the first does and the second doesn't.
pub fn difference(first: Filter, second: Filter) -> Filter { :all_of([first, :none_of([second])]) }

pub fn Filter.new(question: Query, attributes: Schema) -> Filter fails Problem {
  compile(question, attributes) catch TooDeep(_) { fail Problem.too_deep }
}

fn compile(question: Query, attributes: Schema) -> Filter {
  max_depth problem.max_query_depth

  match question {
    :compare(name, comparison, value) => {
      attribute = attributes.id_of(name)
      compare(attribute, comparison, attributes.at(attribute).encode(value))
    }
    :starts_with(name, prefix) =>
      :within(text_attribute(attributes, name), range.starting_with(prefix))
    :contains(name, part) => :contains(text_attribute(attributes, name), part.bytes)
    :has(name) => :within(attributes.id_of(name), Range {})
    :all_of(parts) => conjunction(parts.map(part => compile(part, attributes)))
    :any_of(parts) => :any_of(parts.map(part => compile(part, attributes)))
    :none_of(parts) => :none_of(parts.map(part => compile(part, attributes)))
  }
}

fn compare(attribute: AttributeId, comparison: Comparison, value: [u8]) -> Filter {
  match comparison {
    :equal => :within(attribute, range.exactly(value))
    :less => :within(attribute, range.below(value))
    :at_most => :within(attribute, range.at_most(value))
    :greater => :within(attribute, range.above(value))
    :at_least => :within(attribute, range.at_least(value))
    :not_equal =>
      :any_of([:within(attribute, range.below(value)), :within(attribute, range.above(value))])
  }
}

fn text_attribute(attributes: Schema, name: Str) -> AttributeId {
  attribute = attributes.id_of(name)
  kind = attributes.at(attribute).kind
  if kind != :text { fail Problem.wrong_kind(name, kind) }
  attribute
}

// Joins the bounds on each attribute, since two wide ranges can make one that's selective.
fn conjunction(parts: [Filter]) -> Filter {
  var ranges = Map<AttributeId, Range>(), others = List<Filter>()
  for part in parts {
    conditions: List<Filter> = if part is :all_of(inner) { inner } else { [part] }
    for condition in conditions {
      if condition is :within(attribute, allowed) {
        edit joined = ranges.get_or_insert(attribute, Range {})
        joined = joined.intersection(allowed)
      } else {
        others.push(condition)
      }
    }
  }

  :all_of(ranges.map((attribute, allowed) => Filter.within(attribute, allowed)) + others)
}
