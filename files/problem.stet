import ./values { Kind }

// A query is saved in a format that can only nest so far, and is read by recursion.
pub const max_query_depth = 64

// Why a call was refused. A call that's refused has changed nothing.
pub type Problem =
  | empty_name
  | no_such_file(Text)
  | no_such_folder(Text)
  | name_taken(Text)
  | bad_attribute_name(Text)
  | no_such_attribute(Text)
  | wrong_kind(Text, Kind)
  | built_in(Text)
  | too_deep
  | ordered_twice(Text)
  | bad_limit(Int)
  | nested_ranking
  | used_by_folder(Text, Text)

Problem is Shown {
  fn text(self) -> Text {
    match self {
      :empty_name => "a name can't be empty"
      :no_such_file(name) => "there's no file named {name}"
      :no_such_folder(name) => "there's no folder named {name}"
      :name_taken(name) => "there's already a file named {name}"
      :bad_attribute_name(name) => "{name} isn't a word that can name an attribute"
      :no_such_attribute(name) => "no attribute named {name} has been declared"
      :wrong_kind(name, kind) => "the attribute {name} takes {kind.name} values"
      :built_in(name) => "the attribute {name} is kept by the volume itself"
      :too_deep => "a query can't be nested more than {max_query_depth} levels deep"
      :ordered_twice(name) => "an order can't name the attribute {name} twice"
      :bad_limit(given) => "a limit has to be 1 or more, and not {given}"
      :nested_ranking => "an order or a limit has to follow the whole condition"
      :used_by_folder(name, folder) => "the attribute {name} is used by the folder {folder}"
    }
  }
}
