// A router's sources and destinations, and the attributes that rules ask about.
import filters { Value }
import json { Json }
import sql { Row }
import unicode

pub type Kind = source | destination
pub Kind is Json
pub Kind is Row

pub type AttributeText = Text where it.char_count() <= 100
pub type Attribute = text(AttributeText) | number(Int) | flag(Bool)
pub Attribute is Json { tag = :untagged }

const name_letters = ascii_set_where(c => c is 'a'..='z' | '0'..='9' | '_')

// Whether a rule can name this plainly, as in `source.category`.
pub fn is_field_name(name: Str) -> Bool {
  name.bytes.first() is some('a'..='z')
    and name.size <= 40
    and name.bytes.all(letter => name_letters.has(letter))
}

// Every port has these fields, so an attribute can't take their names.
fn is_built_in(name: Str) -> Bool { name is "id" | "name" | "router" }

// The keys are plain Text, since a narrower type would be tested again at every lookup.
pub type Attributes = Map<Text, Attribute>
  where it.size <= 32, "can't have more than 32",
    it.all((name, _) => is_field_name(name)),
    "names must be up to 40 of a-z, 0-9 and _, and begin with a letter",
    not it.any((name, _) => is_built_in(name)), "can't be named id, name or router"

// Its texts are as they were typed. `router` is its router's name.
pub data SavedPort {
  id: Int,
  router_id: Int,
  router: Text,
  kind: Kind,
  name: Text,
  attributes: json.AsText<Attributes>,
}

pub SavedPort is Row

// A port as a rule sees it. `fields` has each field in both spellings, since a salvo may compare
// one many thousands of times.
pub data Port { id: Int, router_id: Int, kind: Kind, fields: Map<Text, Value> }

pub fn Port.new(saved: SavedPort) -> Port {
  var fields = Map<Text, Value>()
  add_field(edit fields, "id", :int(saved.id))
  add_field(edit fields, "name", :text(saved.name))
  add_field(edit fields, "router", :text(saved.router))
  for name, attribute in saved.attributes.value {
    add_field(edit fields, name, match attribute {
      :text(text) => :text(text)
      :number(number) => :int(number)
      :flag(flag) => :bool(flag)
    })
  }

  Port { id: saved.id, router_id: saved.router_id, kind: saved.kind, fields }
}

fn add_field(edit fields: Map<Text, Value>, name: Str, value: Value) {
  for spelling in Spelling.all { fields[spelling.key(name)] = spelling.of(value) }
}

// The form that both sides of a comparison are put in. In either, an accented letter is the same
// however it was typed.
pub type Spelling = composed | caseless

pub fn Spelling.of(self, value: Value) -> Value {
  :text(typed) = value else return value
  composed = unicode.nfc(typed)
  match self {
    :composed => :text(composed)
    // Some letters, such as ǰ, only have a composed form in lower case.
    :caseless => :text(unicode.nfc(unicode.fold_simple(composed)))
  }
}

// Where `Port.fields` has this field in this spelling.
pub fn Spelling.key(self, field: Str) -> Text {
  match self {
    :composed => field
    :caseless => "{field} in any case"
  }
}

expect is_field_name("level") and is_field_name("audio_2")
expect not is_field_name(each("", "Level", "2nd", "a.b", "a b", "é", "a".repeat(41)))
