// A rule's condition, which is a filter on a source and a destination:
//
//     source.category = "program" and destination.level = "transmitter"

import error
import filters { Filter, Name, Operand, Value }
import ./ports { Kind, Port }

// Each field in the filter has a whole name, such as "source.category", and it has no relations.
pub type Condition { filter: Filter }

// Fails with 400 if the text isn't a filter, or names anything but a field of the two ports.
pub fn parse(text: Str) -> Condition { Condition { filter: flatten(filters.parse(text), []) } }

// Returns none if that can't be decided, because it hangs on an attribute that a port lacks or on
// values that can't be compared.
pub fn Condition.matches(self, source: Port, destination: Port) -> Bool? {
  @filter.evaluate(
    name => {
      if name.text.strip_prefix("source.") is some(field) { return source.field(field) }
      destination.field(try name.text.strip_prefix("destination."))
    },
    (_, _) => none,
  )
}

// The parser reads `source.category = 1` as "some source has the category 1". There's always
// exactly one, so this drops that step. `inside` lists the steps around the filter, outermost
// first.
fn flatten(filter: Filter, inside: [Kind]) -> Filter {
  match filter {
    :all_of(parts) => :all_of(parts.map(part => flatten(part, inside)))
    :any_of(parts) => :any_of(parts.map(part => flatten(part, inside)))
    :none_of(parts) => :none_of(parts.map(part => flatten(part, inside)))
    :compare(left, comparison, right) =>
      :compare(qualify(left, inside), comparison, qualify(right, inside))
    :one_of(operand, values) => one_of_any_type(qualify(operand, inside), values)
    :is_null(operand) => :is_null(qualify(operand, inside))
    :exists(relation, inner) => {
      kind = Kind.from_name(relation.text) else fail unknown_name()
      if relation.levels_up != inside.size { fail unknown_name() }
      flatten(inner, inside + [kind])
    }
  }
}

fn qualify(operand: Operand, inside: [Kind]) -> Operand {
  :field(name) = operand else return operand
  kind = inside.get(inside.size - 1 - name.levels_up) else fail unknown_name()
  if not ports.is_field_name(name.text) { fail unknown_name() }
  :field(Name { text: "{kind.name}.{name.text}" })
}

// The library gives up on a list at its first value of another type, so each type gets its own.
fn one_of_any_type(operand: Operand, values: [Value]) -> Filter {
  lists = values.group_by(type_of).values()
  if lists.size <= 1 { return :one_of(operand, values) }
  :any_of(lists.map(list => :one_of(operand, list)))
}

type ValueType = flag | number | text | other

fn type_of(value: Value) -> ValueType {
  match value {
    :bool(_) => :flag
    :int(_) | :float(_) | :decimal(_) => :number
    :text(_) => :text
    :null | :date(_) | :time(_) => :other
  }
}

fn unknown_name() -> error.Error {
  error.bad_request("each name has to be source.FIELD or destination.FIELD, in lower case")
}
