// Questions about a file's attributes.
import ../files/values { Value }

pub type Comparison = equal | not_equal | less | at_most | greater | at_least

pub type Direction = ascending | descending

// The first four name an attribute, and are false of a file that doesn't have it. Texts are
// compared byte by byte. `all_of([])` is true of every file.
//
// `ranked` gives a whole condition an order, a limit or both, and can't be inside another query.
pub type Query =
  | compare(Text, Comparison, Value)
  | starts_with(Text, Text)
  | contains(Text, Text)
  | has(Text)
  | all_of(List<Query>)
  | any_of(List<Query>)
  | none_of(List<Query>)
  | ranked(Query, List<(Text, Direction)>, Int?)

// Whether the attribute is anywhere in its condition or its order.
pub fn Query.mentions(self, attribute: Str) -> Bool {
  // If it isn't, taking the attribute off a file can't change whether the file matches.
  claim every file: Map<Text, Value> {
    every stripped: Map<Text, Value> {
      if not result and every name: Text {
        name == attribute or identical(stripped.get(name), file.get(name))
      } {
        @is_true_of(stripped) == @is_true_of(file)
      }
    }
  }

  claim terminates

  match self {
    :compare(name, _, _) | :starts_with(name, _) | :contains(name, _) | :has(name) =>
      name == attribute
    :all_of(parts) | :any_of(parts) | :none_of(parts) => parts.any(part => part.mentions(attribute))
    :ranked(condition, order, _) =>
      condition.mentions(attribute) or order.any(((name, _)) => name == attribute)
  }
}

pub spec fn Comparison.holds(self, value: Value, bound: Value) -> Bool {
  match self {
    :equal => value == bound
    :not_equal => value != bound
    :less => value.is_less(bound)
    :at_most => value.is_less(bound) or value == bound
    :greater => bound.is_less(value)
    :at_least => bound.is_less(value) or value == bound
  }
}

// What a query means, for a file with these attributes, including its name and size.
pub spec fn Query.is_true_of(self, file: Map<Text, Value>) -> Bool {
  match self {
    :compare(name, comparison, given) => file.get(name) is some(value)
      and given.as_kind(value.kind()) is some(bound)
      and comparison.holds(value, bound)
    :starts_with(name, prefix) => file.get(name) is some(:text(text)) and text.starts_with(prefix)
    :contains(name, part) => file.get(name) is some(:text(text)) and text.contains(part)
    :has(name) => file.has(name)
    :all_of(parts) => parts.all(part => part.is_true_of(file))
    :any_of(parts) => parts.any(part => part.is_true_of(file))
    :none_of(parts) => not parts.any(part => part.is_true_of(file))
    :ranked(condition, _, _) => condition.is_true_of(file)
  }
}

// What an order means: whether the file with the first attributes comes before the one with the
// second. If they tie, the older one does.
pub spec fn puts_first(
  order: [(Text, Direction)],
  file: Map<Text, Value>,
  other: Map<Text, Value>,
  is_older: Bool,
) -> Bool {
  (name, direction) = order.first() else return is_older
  match (file.get(name), other.get(name)) {
    (some(value), some(rival)) if value != rival => if direction == :ascending {
      value.is_less(rival)
    } else {
      rival.is_less(value)
    }
    (some(_), none) => true
    (none, some(_)) => false
    else => puts_first(order[1..], file, other, is_older)
  }
}
