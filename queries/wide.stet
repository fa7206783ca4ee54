// Keeps a very wide query from costing more to plan than it would to scan.
//
// The planner weighs the sides of an `or` one by one, which takes a few blocks for each condition.
// If there are too many, it's given a looser filter instead. That can only add candidates, and each
// is still tested against the real one.
import ../files/range { Range }
import ../files/ranges { Ranges }
import ../files/record { AttributeId, Record }
import ../files/schema { Schema }
import ../storage/disk { Reader }
import ../storage/table { Table }
import ./costs
import ./filter { Filter, Need }

// Returns the filter to plan in place of this one, or none if this one will do.
pub fn loosen(wanted: Filter, attributes: Schema, records: Table, edit reader: Reader) -> Filter? {
  claim if result is some(loose) {
    every file: Record {
      if wanted.accepts(file) { loose.accepts(file) }
    }
  }

  // An `and` keeps its conditions on one attribute, so the most selective can still come first.
  claim if result is some(loose) and wanted is :all_of(parts) {
    loose is :all_of(kept) and every part in parts { part is :any_of(_) or kept.has(part) }
  }

  claim terminates

  total = conditions_of(wanted).sum(part => if part is :any_of(_) { width(part) } else { 0 })
  var allowance = costs.affordable_conditions(total, records, edit reader)
  if allowance == total { return none }

  // The first `or` that doesn't fit is pooled, and any later one is left out.
  var kept = List<Filter>(), has_pooled = false
  for part in conditions_of(wanted) {
    if part is not :any_of(sides) {
      kept.push(part)
    } else if width(part) <= allowance {
      allowance -= width(part)
      kept.push(part)
    } else if not has_pooled {
      has_pooled = true
      if pool(sides, attributes, edit reader) is some(pooled) { kept.push(pooled) }
    }
  }

  :all_of(kept)
}

fn conditions_of(wanted: Filter) -> List<Filter> {
  if wanted is :all_of(parts) { parts } else { [wanted] }
}

// How many ranges of values the planner would count.
fn width(wanted: Filter) -> Int {
  claim terminates

  match wanted {
    :within(_, allowed) => allowed.parts.size
    :contains(_, _) => 1
    :not_within(_, _) | :not_contains(_, _) => 0
    :all_of(parts) | :any_of(parts) => parts.sum(part => width(part))
  }
}

fn indexed_needs(side: Filter, attributes: Schema) -> List<Need> {
  claim every need in result {
    every file: Record {
      if side.accepts(file) { need.is_met_by(file) }
    }
  }

  var needs = List<Need>()
  for condition in conditions_of(side) {
    need = condition.need() else continue
    if attributes.at(need.attribute).index is not none { needs.push(need) }
  }

  needs
}

// Returns an `or` with one condition for each attribute, so that each index is gone through once.
// A side keeps only its condition on the attribute of which the sides ask for the fewest files.
fn pool(sides: [Filter], attributes: Schema, edit reader: Reader) -> Filter? {
  claim if result is some(pooled) {
    every file: Record {
      if sides.any(side => side.accepts(file)) { pooled.accepts(file) }
    }
  }

  choices = sides.map(side => indexed_needs(side, attributes))
  files = count_choices(choices, attributes, edit reader)
  var kept = List<Filter>()
  for done, needs in choices {
    invariant kept.size == done and every at in 0..done {
      every file: Record {
        if sides[at].accepts(file) { kept[at].accepts(file) }
      }
    }

    // A side with no choice may not have been counted.
    best = try needs.min_by(need => files.get(need.attribute) else 0)
    kept.push(:within(best.attribute, best.allowed))
  }

  filter.disjunction(kept)
}

// Returns how many files of each attribute are asked for by the sides that have a choice.
fn count_choices(
  choices: [List<Need>],
  attributes: Schema,
  edit reader: Reader,
) -> Map<AttributeId, Int> {
  var asked = Map<AttributeId, List<Range>>(), files = Map<AttributeId, Int>()
  for needs in choices {
    if needs.size == 1 { continue }
    for need in needs {
      asked.get_or_insert(need.attribute, []).extend(need.allowed.parts)
    }
  }

  for attribute, parts in asked {
    held = attributes.at(attribute).index else panic("only indexed attributes are needed")
    files[attribute] = held.count(edit reader, Ranges(parts)) else panic("it was given no limit")
  }

  files
}
