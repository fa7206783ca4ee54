// A query that's been checked against a volume's attributes, in a form that tests stored records
// without decoding them.
import ../files/problem { Problem }
import ../files/range { Range }
import ../files/record { AttributeId, Record }
import ../files/schema { Schema }
import ../files/values { Value }
import ./query { Comparison, Query }

pub type Filter =
  | within(AttributeId, Range)
  | contains(AttributeId, List<u8>)
  | all_of(List<Filter>)
  | any_of(List<Filter>)
  | none_of(List<Filter>)

pub spec fn Filter.accepts(self, file: Record) -> Bool {
  match self {
    :within(attribute, allowed) => file.value(attribute) is some(value) and allowed.has(value)
    :contains(attribute, part) => file.value(attribute) is some(value) and value.contains(part)
    :all_of(parts) => parts.all(part => part.accepts(file))
    :any_of(parts) => parts.any(part => part.accepts(file))
    :none_of(parts) => not parts.any(part => part.accepts(file))
  }
}

// Whether the filter accepts just the stored files that the query is true of.
pub spec fn Filter.means(self, question: Query, attributes: Schema) -> Bool {
  every file: Record {
    every named: Map<Text, Value> {
      if attributes.stores(file, named) { @accepts(file) == question.is_true_of(named) }
    }
  }
}

pub fn Filter.matches(self, file: Record) -> Bool {
  claim result == @accepts(file)
  claim terminates

  match self {
    :within(attribute, allowed) => file.get(attribute) is some(value) and allowed.has(value)
    :contains(attribute, part) => file.get(attribute) is some(value) and value.contains(part)
    :all_of(parts) => parts.all(part => part.matches(file))
    :any_of(parts) => parts.any(part => part.matches(file))
    :none_of(parts) => not parts.any(part => part.matches(file))
  }
}

// Matches the files that the first does and the second doesn't.
pub fn difference(first: Filter, second: Filter) -> Filter {
  claim every file: Record {
    result.accepts(file) == (first.accepts(file) and not second.accepts(file))
  }

  :all_of([first, :none_of([second])])
}

pub fn Filter.new(question: Query, attributes: Schema) -> Filter fails Problem {
  claim if succeeds { result.means(question, attributes) }

  compile(question, attributes) catch TooDeep(_) { fail Problem.too_deep }
}

fn compile(question: Query, attributes: Schema) -> Filter {
  max_depth problem.max_query_depth

  claim if succeeds { result.means(question, attributes) }

  match question {
    :compare(name, comparison, value) => compile_comparison(name, comparison, value, attributes)
    :starts_with(name, prefix) => compile_prefix(name, prefix, attributes)
    :contains(name, part) => :contains(text_attribute(attributes, name), part.bytes)
    :has(name) => :within(attributes.id_of(name), Range {})
    :all_of(parts) | :any_of(parts) | :none_of(parts) => {
      compiled = parts.map(part => compile(part, attributes))
      proof parts_agree(compiled, parts, attributes)
      match question {
        :all_of(_) => conjunction(compiled)
        :any_of(_) => :any_of(compiled)
        else => :none_of(compiled)
      }
    }
  }
}

fn compile_comparison(
  name: Text,
  comparison: Comparison,
  given: Value,
  attributes: Schema,
) -> Filter {
  claim if succeeds { result.means(:compare(name, comparison, given), attributes) }

  attribute = attributes.id_of(name)
  compiled = compare(attribute, comparison, attributes.at(attribute).encode(given))
  spec kind = attributes.at(attribute).kind
  prove every file: Record {
    every named: Map<Text, Value> {
      if attributes.stores(file, named) {
        compiled.accepts(file) == Query.compare(name, comparison, given).is_true_of(named)
      }
    }
  } by {
    if named.get(name) is some(value) and given.as_kind(kind) is some(bound) {
      values.stored_order(value, bound, kind)
    }
  }

  compiled
}

fn compile_prefix(name: Text, prefix: Text, attributes: Schema) -> Filter {
  claim if succeeds { result.means(:starts_with(name, prefix), attributes) }

  :within(text_attribute(attributes, name), range.starting_with(prefix))
}

fn compare(attribute: AttributeId, comparison: Comparison, value: [u8]) -> Filter {
  claim every file: Record {
    result.accepts(file)
      == (file.value(attribute) is some(stored) and match comparison {
        :equal => stored == value
        :not_equal => stored != value
        :less => stored.less(value)
        :at_most => not value.less(stored)
        :greater => value.less(stored)
        :at_least => not stored.less(value)
      })
  }

  match comparison {
    :equal => :within(attribute, range.exactly(value))
    :less => :within(attribute, range.below(value))
    :at_most => :within(attribute, range.at_most(value))
    :greater => :within(attribute, range.above(value))
    :at_least => :within(attribute, range.at_least(value))
    :not_equal =>
      :any_of([:within(attribute, range.below(value)), :within(attribute, range.above(value))])
  }
}

fn text_attribute(attributes: Schema, name: Str) -> AttributeId {
  attribute = attributes.id_of(name)
  kind = attributes.at(attribute).kind
  if kind != :text { fail Problem.wrong_kind(name, kind) }
  attribute
}

// Joins the bounds on each attribute, since two wide ranges can make one that's selective.
fn conjunction(parts: [Filter]) -> Filter {
  claim every file: Record {
    result.accepts(file) == parts.all(part => part.accepts(file))
  }

  var ranges = Map<AttributeId, Range>(), others = List<Filter>()
  for done, part in parts {
    conditions: List<Filter> = if part is :all_of(inner) { inner } else { [part] }
    for at, condition in conditions {
      invariant every file: Record {
        meets(file, ranges, others)
          == (parts[..done].all(each => each.accepts(file))
            and conditions[..at].all(each => each.accepts(file)))
      }

      if condition is :within(attribute, allowed) {
        edit joined = ranges.get_or_insert(attribute, Range {})
        joined = joined.intersection(allowed)
      } else {
        others.push(condition)
      }
    }
  }

  :all_of(ranges.map((attribute, allowed) => Filter.within(attribute, allowed)) + others)
}

spec fn meets(file: Record, ranges: Map<AttributeId, Range>, others: [Filter]) -> Bool {
  others.all(other => other.accepts(file)) and every attribute, allowed in ranges {
    file.value(attribute) is some(value) and allowed.has(value)
  }
}

proof fn parts_agree(compiled: [Filter], parts: [Query], attributes: Schema) {
  require compiled.size == parts.size
  require every at in 0..parts.size { compiled[at].means(parts[at], attributes) }

  claim every file: Record {
    every named: Map<Text, Value> {
      if attributes.stores(file, named) {
        compiled.all(part => part.accepts(file)) == parts.all(part => part.is_true_of(named))
          and compiled.any(part => part.accepts(file)) == parts.any(part => part.is_true_of(named))
      }
    }
  }
}
