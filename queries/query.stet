// Questions about a file's attributes.
import ../files/values { Value }

pub type Comparison = equal | not_equal | less | at_most | greater | at_least

// The first four name an attribute, and are false of a file that doesn't have it. Texts are
// compared byte by byte. `all_of([])` is true of every file.
pub type Query =
  | compare(Text, Comparison, Value)
  | starts_with(Text, Text)
  | contains(Text, Text)
  | has(Text)
  | all_of(List<Query>)
  | any_of(List<Query>)
  | none_of(List<Query>)
