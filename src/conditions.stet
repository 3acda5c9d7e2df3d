// A rule's condition, which is a filter on a source and a destination:
//
//     source.category = "program" and destination.level = "transmitter"

import error
import filters { Comparison, Filter, Name, Operand, Value }
import ./ports { Kind, Port, Spelling }

// Each field in the filter has a whole name, such as "source.category", and it has no relations.
// Both sides of each comparison are in the spelling that it needs.
pub type Condition { filter: Filter }

// Fails with 400 if the text isn't a filter, or names anything but a field of the two ports.
pub fn parse(text: Str) -> Condition {
  filter = filters.parse(text) catch e {
    // The library advises `true` in place of a blank, and here that forbids everything.
    if not e.public_message().starts_with("the filter is blank") { fail e }
    fail error.bad_request("the rule is blank. To forbid nothing, write false")
  }

  Condition { filter: flatten(filter, []) }
}

// Returns none if that can't be decided, because it hangs on an attribute that a port lacks or on
// values that can't be compared.
pub fn Condition.matches(self, source: Port, destination: Port) -> Bool? {
  @filter.evaluate(
    name => {
      if name.text.strip_prefix("source.") is some(key) { return source.fields.get(key) }
      destination.fields.get(try name.text.strip_prefix("destination."))
    },
    (_, _) => none,
  )
}

// The parser reads `source.category = 1` as "some source has the category 1". There's always
// exactly one, so this drops that step. `inside` lists the steps around the filter, outermost
// first.
fn flatten(filter: Filter, inside: [Kind]) -> Filter {
  match filter {
    :all_of(parts) => :all_of(parts.map(part => flatten(part, inside)))
    :any_of(parts) => :any_of(parts.map(part => flatten(part, inside)))
    :none_of(parts) => :none_of(parts.map(part => flatten(part, inside)))
    :compare(left, comparison, right) => {
      spelling = spelling_for(comparison)
      :compare(qualify(left, inside, spelling), comparison, qualify(right, inside, spelling))
    }
    :one_of(operand, values) => {
      spelling = spelling_for(:equal)
      one_of_any_type(qualify(operand, inside, spelling), values.map(value => spelling.of(value)))
    }
    :is_null(operand) => :is_null(qualify(operand, inside, :composed))
    :exists(relation, inner) => {
      kind = Kind.from_name(relation.text) else fail unknown_name()
      if relation.levels_up != inside.size { fail unknown_name() }
      flatten(inner, inside + [kind])
    }
  }
}

// The library compares bytes, and only knows the case of ASCII letters.
table spelling_for(comparison: Comparison) -> Spelling {
  :contains or :starts_with or :like                   => :caseless
  :equal or :less or :at_most or :greater or :at_least => :composed
}

fn qualify(operand: Operand, inside: [Kind], spelling: Spelling) -> Operand {
  match operand {
    :value(value) => :value(spelling.of(value))
    :field(name) => {
      kind = inside.get(inside.size - 1 - name.levels_up) else fail unknown_name()
      if not ports.is_field_name(name.text) { fail unknown_name() }
      :field(Name { text: "{kind.name}.{spelling.key(name.text)}" })
    }
  }
}

// The library gives up on a list at its first value of another type, so each type gets its own.
fn one_of_any_type(operand: Operand, values: [Value]) -> Filter {
  lists = values.group_by(type_of).values()
  if lists.size <= 1 { return :one_of(operand, values) }
  :any_of(lists.map(list => :one_of(operand, list)))
}

type ValueType = flag | number | text | other

fn type_of(value: Value) -> ValueType {
  match value {
    :bool(_) => :flag
    :int(_) | :float(_) | :decimal(_) => :number
    :text(_) => :text
    :null | :date(_) | :time(_) => :other
  }
}

fn unknown_name() -> error.Error {
  error.bad_request("each name has to be source.FIELD or destination.FIELD, in lower case")
}
