// A query that's been checked against a volume's attributes, in a form that tests stored records
// without decoding them.
//
// A `not` is carried down to the conditions, and those of an `and` or an `or` that are on one
// attribute are joined into one. So the planner sees which values a query really asks for.
import ../files/problem { Problem }
import ../files/range { Range }
import ../files/ranges { Ranges }
import ../files/record { AttributeId, Record }
import ../files/schema { Schema }
import ../files/values { Value }
import ./query { Comparison, Query }

// The cases that start with `not` take in the files that lack the attribute.
pub type Filter =
  | within(AttributeId, Ranges)
  | not_within(AttributeId, Ranges)
  | contains(AttributeId, List<u8>)
  | not_contains(AttributeId, List<u8>)
  | all_of(List<Filter>)
  | any_of(List<Filter>)

pub spec fn Filter.accepts(self, file: Record) -> Bool {
  match self {
    :within(attribute, allowed) => file.value(attribute) is some(value) and allowed.holds(value)
    :not_within(attribute, barred) =>
      not (file.value(attribute) is some(value) and barred.holds(value))
    :contains(attribute, part) => file.value(attribute) is some(value) and value.contains(part)
    :not_contains(attribute, part) =>
      not (file.value(attribute) is some(value) and value.contains(part))
    :all_of(parts) => parts.all(part => part.accepts(file))
    :any_of(parts) => parts.any(part => part.accepts(file))
  }
}

// Whether the filter accepts just the stored files that the query is true of.
pub spec fn Filter.means(self, question: Query, attributes: Schema) -> Bool {
  every file: Record {
    every named: Map<Text, Value> {
      if attributes.stores(file, named) { @accepts(file) == question.is_true_of(named) }
    }
  }
}

pub fn Filter.matches(self, file: Record) -> Bool {
  claim result == @accepts(file)
  claim terminates

  match self {
    :within(attribute, allowed) => file.get(attribute) is some(value) and allowed.has(value)
    :not_within(attribute, barred) => not (file.get(attribute) is some(value) and barred.has(value))
    :contains(attribute, part) => file.get(attribute) is some(value) and value.contains(part)
    :not_contains(attribute, part) =>
      not (file.get(attribute) is some(value) and value.contains(part))
    :all_of(parts) => parts.all(part => part.matches(file))
    :any_of(parts) => parts.any(part => part.matches(file))
  }
}

fn Filter.opposite(self) -> Filter {
  claim every file: Record { result.accepts(file) != @accepts(file) }
  claim terminates

  match self {
    :within(attribute, allowed) => :not_within(attribute, allowed)
    :not_within(attribute, barred) => :within(attribute, barred)
    :contains(attribute, part) => :not_contains(attribute, part)
    :not_contains(attribute, part) => :contains(attribute, part)
    :all_of(parts) => :any_of(parts.map(part => part.opposite()))
    :any_of(parts) => :all_of(parts.map(part => part.opposite()))
  }
}

// Matches the files that the first does and the second doesn't.
pub fn difference(first: Filter, second: Filter) -> Filter {
  claim every file: Record {
    result.accepts(file) == (first.accepts(file) and not second.accepts(file))
  }

  conjunction([first, second.opposite()])
}

// Returns its condition on one attribute, if it has one that every match meets.
pub fn Filter.condition_on(self, attribute: AttributeId) -> read Filter? {
  if self is :all_of(parts) { return parts.first_where(part => part.is_on(attribute)) }
  if @is_on(attribute) { self } else { none }
}

fn Filter.is_on(self, attribute: AttributeId) -> Bool {
  self is :within(tested, _) | :not_within(tested, _) and tested == attribute
}

// Values of one attribute, of which every match of a condition has one.
pub data Need { attribute: AttributeId, allowed: Ranges }

pub spec fn Need.is_met_by(self, file: Record) -> Bool {
  file.value(@attribute) is some(value) and @allowed.holds(value)
}

// Returns what to look up in an index, if it's one condition and an index would list its matches.
pub fn Filter.need(self) -> Need? {
  claim every file: Record {
    if result is some(need) and @accepts(file) { need.is_met_by(file) }
  }

  claim if self is :within(attribute, allowed) { identical(result, Need { attribute, allowed }) }

  match self {
    :within(attribute, allowed) => Need { attribute, allowed }
    :contains(attribute, _) => Need { attribute, allowed: Ranges([Range {}]) }
    // A file that lacks the attribute matches, and isn't in its index.
    :not_within(_, _) | :not_contains(_, _) => none
    :all_of(_) | :any_of(_) => none
  }
}

pub fn Filter.new(question: Query, attributes: Schema) -> Filter fails Problem {
  claim if succeeds { result.means(question, attributes) }

  compile(question, attributes) catch TooDeep(_) { fail Problem.too_deep }
}

fn compile(question: Query, attributes: Schema) -> Filter {
  max_depth problem.max_query_depth

  claim if succeeds { result.means(question, attributes) }

  match question {
    :compare(name, comparison, value) => compile_comparison(name, comparison, value, attributes)
    :starts_with(name, prefix) => compile_prefix(name, prefix, attributes)
    :contains(name, part) => :contains(text_attribute(attributes, name), part.bytes)
    :has(name) => :within(attributes.id_of(name), Ranges([Range {}]))
    :all_of(parts) | :any_of(parts) | :none_of(parts) => {
      compiled = parts.map(part => compile(part, attributes))
      proof parts_agree(compiled, parts, attributes)
      match question {
        :all_of(_) => conjunction(compiled)
        :any_of(_) => disjunction(compiled)
        else => rejection(compiled)
      }
    }
    :ranked(_, _, _) => fail Problem.nested_ranking
  }
}

fn compile_comparison(
  name: Text,
  comparison: Comparison,
  given: Value,
  attributes: Schema,
) -> Filter {
  claim if succeeds { result.means(:compare(name, comparison, given), attributes) }

  attribute = attributes.id_of(name)
  compiled = compare(attribute, comparison, attributes.at(attribute).encode(given))
  spec kind = attributes.at(attribute).kind
  prove every file: Record {
    every named: Map<Text, Value> {
      if attributes.stores(file, named) {
        compiled.accepts(file) == Query.compare(name, comparison, given).is_true_of(named)
      }
    }
  } by {
    if named.get(name) is some(value) and given.as_kind(kind) is some(bound) {
      values.stored_order(value, bound, kind)
    }
  }

  compiled
}

fn compile_prefix(name: Text, prefix: Text, attributes: Schema) -> Filter {
  claim if succeeds { result.means(:starts_with(name, prefix), attributes) }

  :within(text_attribute(attributes, name), Ranges([range.starting_with(prefix)]))
}

fn compare(attribute: AttributeId, comparison: Comparison, value: [u8]) -> Filter {
  claim every file: Record {
    result.accepts(file)
      == (file.value(attribute) is some(stored) and match comparison {
        :equal => stored == value
        :not_equal => stored != value
        :less => stored.less(value)
        :at_most => not value.less(stored)
        :greater => value.less(stored)
        :at_least => not stored.less(value)
      })
  }

  allowed: List<Range> = match comparison {
    :equal => [range.exactly(value)]
    :less => [range.below(value)]
    :at_most => [range.at_most(value)]
    :greater => [range.above(value)]
    :at_least => [range.at_least(value)]
    :not_equal => [range.below(value), range.above(value)]
  }

  :within(attribute, Ranges(allowed))
}

fn text_attribute(attributes: Schema, name: Str) -> AttributeId {
  attribute = attributes.id_of(name)
  kind = attributes.at(attribute).kind
  if kind != :text { fail Problem.wrong_kind(name, kind) }
  attribute
}

pub fn disjunction(parts: [Filter]) -> Filter {
  claim every file: Record {
    result.accepts(file) == parts.any(part => part.accepts(file))
  }

  rejection(parts).opposite()
}

// Matches the files that none of the parts does.
fn rejection(parts: [Filter]) -> Filter {
  claim every file: Record {
    result.accepts(file) != parts.any(part => part.accepts(file))
  }

  conjunction(parts.map(part => part.opposite()))
}

// What some conditions on one attribute ask for together: a value that isn't barred, or no value
// unless one is required.
data Demands { is_required: Bool = false, barred: List<Range> = [] }

spec fn Demands.allow(self, given: [u8]?) -> Bool {
  if given is some(value) { not ranges.is_in_any(value, @barred) } else { not @is_required }
}

fn Demands.filter(self, attribute: AttributeId) -> Filter {
  claim every file: Record { result.accepts(file) == @allow(file.value(attribute)) }

  if @is_required {
    :within(attribute, ranges.outside(@barred))
  } else {
    :not_within(attribute, Ranges(@barred))
  }
}

// Joins the conditions on each attribute, since wide ones can be selective together.
pub fn conjunction(parts: [Filter]) -> Filter {
  claim every file: Record {
    result.accepts(file) == parts.all(part => part.accepts(file))
  }

  var demands = Map<AttributeId, Demands>(), others = List<Filter>()
  for done, part in parts {
    conditions: List<Filter> = if part is :all_of(inner) { inner } else { [part] }
    for at, condition in conditions {
      invariant every file: Record {
        meets(file, demands, others)
          == (parts[..done].all(each => each.accepts(file))
            and conditions[..at].all(each => each.accepts(file)))
      }

      match condition {
        :within(attribute, allowed) => {
          edit joined = demands.get_or_insert(attribute, Demands {})
          joined.is_required = true
          joined.barred.extend(ranges.outside(allowed.parts).parts)
        }
        :not_within(attribute, barred) =>
          demands.get_or_insert(attribute, Demands {}).barred.extend(barred.parts)
        else => others.push(condition)
      }
    }
  }

  var all = demands.map((attribute, joined) => joined.filter(attribute)) + others

  // The planner counts them in this order, and can give up on a long list once it has a better
  // plan.
  all.sort_by(condition => if condition is :within(_, allowed) { allowed.parts.size } else { 1 })
  if all.size == 1 { all.remove(0) } else { :all_of(all) }
}

spec fn meets(file: Record, demands: Map<AttributeId, Demands>, others: [Filter]) -> Bool {
  others.all(other => other.accepts(file))
    and every attribute, joined in demands { joined.allow(file.value(attribute)) }
}

proof fn parts_agree(compiled: [Filter], parts: [Query], attributes: Schema) {
  require compiled.size == parts.size
  require every at in 0..parts.size { compiled[at].means(parts[at], attributes) }

  claim every file: Record {
    every named: Map<Text, Value> {
      if attributes.stores(file, named) {
        compiled.all(part => part.accepts(file)) == parts.all(part => part.is_true_of(named))
          and compiled.any(part => part.accepts(file)) == parts.any(part => part.is_true_of(named))
      }
    }
  }
}
