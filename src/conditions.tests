import json
import unicode
import ./ports { SavedPort }

fn port(kind: Kind, id: Int, name: Str, router: Str, attributes: Str) -> SavedPort {
  SavedPort {
    id,
    router_id: 1,
    router,
    kind,
    name,
    attributes: json.AsText(json.decode<ports.Attributes>(attributes)),
  }
}

fn Condition.matches_saved(self, source: SavedPort, destination: SavedPort) -> Bool? {
  @matches(Port(source), Port(destination))
}

fn verdict(text: Str) -> Bool? {
  parse(text).matches_saved(
    port(:source, 1, "PGM", "Studio", `{"category": "program", "tracks": 8, "hd": true}`),
    port(:destination, 2, "TX 1", "Master", `{"level": "transmitter", "tracks": 2, "hd": false}`),
  )
}

test "a condition matches by either port's attributes and built-in fields" {
  expect verdict(
    each(
      `source.category = "program" and destination.level = "transmitter"`,
      `source.tracks > destination.tracks`,
      `destination.tracks < source.tracks`,
      `source.any(tracks > ^destination.tracks)`,
      `source.hd and not destination.hd`,
      `source.category in ("tape", "program")`,
      `source.id = 1 and destination.id = 2`,
      `destination.name starts_with "tx" and source.router != destination.router`,
      `true`,
    )
  ) == some(true)
}

test "a condition that's false of the ports doesn't match" {
  expect verdict(
    each(
      `source.category = "program" and destination.level = "monitor"`,
      `source.category = "Program"`,
      `source.tracks < destination.tracks`,
      `source.category != "program" or destination.hd`,
      `source.router = "Master"`,
      `source.category = null`,
      `false`,
    )
  ) == some(false)
}

test "<= and >= include the limit, and < and > don't" {
  for (limit, expected) in [
    (7, [false, false, true, true]),
    (8, [false, true, true, false]),
    (9, [true, true, false, false]),
  ] {
    for i, sign in ["<", "<=", ">=", ">"] {
      expect verdict("source.tracks {sign} {limit}") == some(expected[i])
    }
  }
}

test "contains and like ignore case, and like has to match the whole text" {
  for test_text in [
    `contains "GRA"`,
    `contains ""`,
    `like "PRO%"`,
    `like "%g_am"`,
    `not like "gram"`,
  ] {
    expect verdict("source.category {test_text}") == some(true)
  }

  for test_text in [
    `contains "programs"`,
    `contains "%"`,
    `like "pro"`,
    `like "program_"`,
    `starts_with "gram"`,
  ] {
    expect verdict("source.category {test_text}") == some(false)
  }
}

// The text is in each place that a rule can read one from.
fn port_labeled(kind: Kind, text: Str) -> Port {
  Port(port(kind, 1, text, text, json.object().put("x", text).finish()))
}

fn expect_match(left: Str, signs: [Str], right: Str) {
  (source, destination) = (port_labeled(:source, left), port_labeled(:destination, right))
  for sign in signs {
    for field in ["name", "router", "x"] {
      for other in ["\"{right}\"", "destination.{field}"] {
        text = "source.{field} {sign} {other}"
        expect (left, text, parse(text).matches(source, destination)) == (left, text, some(true))
      }
    }
  }
}

test "no letter of any alphabet gets past a rule by its case, or by how it was typed" {
  set_time_limit(2m)
  for code in 0x80..0x20000 {
    letter = Char.of(u32(code)) else continue
    (typed, small) = ("{letter}", "{unicode.fold_char(letter)}")
    apart = unicode.nfd(typed)
    if apart != typed {
      expect_match(apart, ["=", "<=", ">=", "like"], typed)
      expect_match(typed, ["=", "<=", ">=", "like"], apart)
    }

    if small != typed and unicode.is_letter(letter) {
      expect_match(apart, ["contains", "starts_with", "like"], small)
      expect_match(small, ["contains", "starts_with", "like"], apart)
    }
  }
}

// Otherwise an engineer could save a rule that leaves every take undecided.
test "a condition that can be read is never nested too deeply to decide" {
  (opening, closing) = each(("not ", ""), ("not (", ")"), ("false or (true and ", ")"))
  innermost = each("source.hd", `source.tracks not in ("a", 8)`, `8 not in ("a", 8)`)
  var deepest = 0
  for depth in 1..=240 {
    text = opening.repeat(depth) + innermost + closing.repeat(depth)
    expect (verdict(text) catch error.Error { status: 400, .. } { break }) is not none
    deepest = depth
  }

  expect deepest >= 10
}

test "a missing attribute, or one of another type, leaves a condition undecided" {
  expect verdict(
    each(
      `source.level = "transmitter"`,
      `source.level != "transmitter"`,
      `not source.level = "transmitter"`,
      `source.level = null`,
      `source.hd and destination.category = "program"`,
      `source.tracks = "8"`,
      `source.tracks != "8"`,
    )
  ) is none
}

test "the rest of a condition can decide it, in either order" {
  expect verdict(each(`source.level = 1 and destination.hd`, `destination.hd and source.level = 1`))
    == some(false)
  expect verdict(each(`source.level = 1 or source.hd`, `source.hd or source.level = 1`))
    == some(true)
}

test "a list matches by any of its values, even after one of another type" {
  expect verdict(each(`source.tracks in (8, "a")`, `source.tracks in ("a", 8)`)) == some(true)
  expect verdict(`source.tracks not in ("a", 8)`) == some(false)
  expect verdict(`source.tracks in (2026-12-17, 7.5, true, 8.0)`) == some(true)
  expect verdict(`source.tracks not in (7, "a")`) is none
}

test "a condition that names anything but the two ports' fields is refused" {
  expect parse(
    each(
      "",
      `source.category =`,
      `category = "program"`,
      `source = 1`,
      `panel.name = "A"`,
      `source.router.name = "A"`,
      `source.destination.level = "A"`,
      `source.category = program`,
      `source.Category = "program"`,
      `source.any(^^tracks = 1)`,
      `source.id = $me`,
      "(".repeat(200) + "true" + ")".repeat(200),
    )
  ) fails error.Error { status: 400, .. }
}

// ## A model
// It follows README.md, and uses neither the filters and unicode libraries nor `Port.fields`.

table Sign    | text: Str {
  equal       | "="
  unequal     | "!="
  less        | "<"
  at_most     | "<="
  greater     | ">"
  at_least    | ">="
  contains    | "contains"
  starts_with | "starts_with"
  like        | "like"
}

const sample_values = json.decode<List<ports.Attribute>>("""
  ["", "a", "A", "ab", "bA", "a%", "%A", "_b", "é", "É", "_", "1", -1, 1, 2, 10, true, false,
    "e", "e\u{301}", "E\u{301}", "Σ", "ς", "ß", "ẞ", "ss", "ǰ", "J\u{30c}"]
  """)

// These two know just the letters above. A capital J with a caron has no composed form.
fn model_composed(text: Str) -> Text { text.replace("e\u{301}", "é").replace("E\u{301}", "É") }

fn model_caseless(text: Str) -> Text {
  var small = model_composed(text)
  for (from, to) in [("É", "é"), ("Σ", "σ"), ("ς", "σ"), ("ẞ", "ß"), ("J\u{30c}", "ǰ")] {
    small = small.replace(from, to)
  }

  small.lower_ascii()
}

fn is_like(text: [Char], pattern: [Char]) -> Bool {
  first = pattern.first() else return text.is_empty()
  if first == '%' {
    return is_like(text, pattern[1..]) or (not text.is_empty() and is_like(text[1..], pattern))
  }

  text.first() is some(letter)
    and (first == '_' or first == letter)
    and is_like(text[1..], pattern[1..])
}

fn model_compare(left: ports.Attribute?, sign: Sign, right: ports.Attribute?) -> Bool? {
  (is_less, is_equal) = match (try left, try right) {
    (:text(a), :text(b)) => {
      (text, part) = (model_caseless(a), model_caseless(b))
      if sign is :contains { return text.contains(part) }
      if sign is :starts_with { return text.starts_with(part) }
      if sign is :like { return is_like(text.char_list(), part.char_list()) }
      (model_composed(a) < model_composed(b), model_composed(a) == model_composed(b))
    }
    (:number(a), :number(b)) => (a < b, a == b)
    (:flag(a), :flag(b)) => (b and not a, a == b)
    else => return none
  }

  match sign {
    :equal => is_equal
    :unequal => not is_equal
    :less => is_less
    :at_most => is_less or is_equal
    :greater => not is_less and not is_equal
    :at_least => not is_less
    :contains | :starts_with | :like => none
  }
}

// Its attributes are named x and y.
fn port_with(kind: Kind, x: ports.Attribute?, y: ports.Attribute? = none) -> SavedPort {
  var attributes = Map<Text, ports.Attribute>()
  if x is some(value) { attributes["x"] = value }
  if y is some(value) { attributes["y"] = value }
  match kind {
    :source => port(kind, 1, "a", "ab", json.encode(attributes))
    :destination => port(kind, 2, "bA", "A", json.encode(attributes))
  }
}

test "each comparison of any two values means what the model says, whichever port has them" {
  sign = each(Sign.all)
  for left in sample_values {
    for right in sample_values {
      (source, destination) =
        (port_with(:source, left, right), port_with(:destination, right, left))
      for text in [
        "source.x {sign.text} {json.encode(right)}",
        "{json.encode(left)} {sign.text} destination.x",
        "source.x {sign.text} destination.x",
        "destination.y {sign.text} source.y",
        "source.x {sign.text} source.y",
      ] {
        expect (text, parse(text).matches_saved(source, destination))
          == (text, model_compare(left, sign, right))
      }
    }
  }
}

type ValueAt = Int where 0 <= it < sample_values.size

test "a list means what = does of each of its values, joined by or" (
  at: ValueAt?,
  first: ValueAt,
  others: List<ValueAt>,
) {
  values = ([first] + others).map(other => json.encode(sample_values[other]))
  (source, destination) =
    (port_with(:source, at.map(own => sample_values[own])), port_with(:destination, none))
  spelled_out = values.map(value => "source.x = {value}").join(" or ")
  expect parse("source.x in ({values.join(", ")})").matches_saved(source, destination)
    == parse(spelled_out).matches_saved(source, destination)
}

type Field = id | name | router | x | y
data Labels { x: ValueAt?, y: ValueAt? }

type Formula =
  | with_value(Kind, Field, Sign, ValueAt)
  | with_field(Kind, Field, Sign, Kind, Field)
  | one_of(Kind, Field, ValueAt, ValueAt)
  | negated(Formula)
  | both(Formula, Formula)
  | either(Formula, Formula)

fn Formula.written(self) -> Text {
  match self {
    :with_value(kind, field, sign, at) =>
      "{kind.name}.{field.name} {sign.text} {json.encode(sample_values[at])}"
    :with_field(kind, field, sign, other_kind, other) =>
      "{kind.name}.{field.name} {sign.text} {other_kind.name}.{other.name}"
    :one_of(kind, field, a, b) => "{kind.name}.{field.name} in ({json.encode(sample_values[a])}, {json.encode(sample_values[b])})"
    :negated(inner) => "not ({inner.written()})"
    :both(a, b) => "({a.written()} and {b.written()})"
    :either(a, b) => "({a.written()} or {b.written()})"
  }
}

fn model_field(of: SavedPort, field: Field) -> ports.Attribute? {
  match field {
    :id => :number(of.id)
    :name => :text(of.name)
    :router => :text(of.router)
    :x | :y => of.attributes.value.get(field.name)
  }
}

// One side decides an `or` by being true, and an `and` by being false.
fn model_join(decider: Bool, a: Bool?, b: Bool?) -> Bool? {
  if a == some(decider) or b == some(decider) { return decider }
  if a is none or b is none { none } else { not decider }
}

// `pair` has the source and then the destination.
fn Formula.truth(self, pair: [SavedPort]) -> Bool? {
  match self {
    :with_value(kind, field, sign, at) =>
      model_compare(model_field(pair[Int(kind)], field), sign, sample_values[at])
    :with_field(kind, field, sign, other_kind, other) => model_compare(
      model_field(pair[Int(kind)], field),
      sign,
      model_field(pair[Int(other_kind)], other),
    )
    :one_of(kind, field, a, b) => {
      value = model_field(pair[Int(kind)], field)
      answers = [a, b].map(at => model_compare(value, :equal, sample_values[at]))
      model_join(true, answers[0], answers[1])
    }
    :negated(inner) => inner.truth(pair).map(is_true => not is_true)
    :both(a, b) => model_join(false, a.truth(pair), b.truth(pair))
    :either(a, b) => model_join(true, a.truth(pair), b.truth(pair))
  }
}

fn Labels.on_a(self, kind: Kind) -> SavedPort {
  port_with(kind, @x.map(at => sample_values[at]), @y.map(at => sample_values[at]))
}

test "any condition means what the model says, of any two ports" (
  formula: Formula,
  pairs: List<(Labels, Labels)>,
) {
  condition = parse(formula.written())
  for (from, to) in pairs {
    (source, destination) = (from.on_a(:source), to.on_a(:destination))
    expect condition.matches_saved(source, destination) == formula.truth([source, destination])
  }
}

test "whatever a text is blank with, the rule that's advised in its place forbids nothing" {
  var advised = 0
  for code in 0..0x10000 {
    letter = Char.of(u32(code)) else continue
    _ = parse("{letter} {letter}") catch e {
      advice = e.public_message().cut_text(", write ").1 else continue
      expect verdict(advice) == some(false)
      advised += 1
    }
  }

  expect advised >= 25  // Unicode has that many kinds of space.
}
