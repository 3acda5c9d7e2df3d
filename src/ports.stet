// A router's sources and destinations, and the attributes that rules ask about.
import filters
import json { Json }
import sql { Row }

pub type Kind = source | destination
pub Kind is Json
pub Kind is Row

pub type AttributeText = Text where it.char_count() <= 100
pub type Attribute = text(AttributeText) | number(Int) | flag(Bool)
pub Attribute is Json { tag = :untagged }

const name_letters = ascii_set_where(c => c is 'a'..='z' | '0'..='9' | '_')

// Whether a rule can name this plainly, as in `source.category`.
pub fn is_field_name(name: Str) -> Bool {
  name.bytes.first() is some('a'..='z')
    and name.size <= 40
    and name.bytes.all(letter => name_letters.has(letter))
}

// Every port has these fields, so an attribute can't take their names.
fn is_built_in(name: Str) -> Bool { name is "id" | "name" | "router" }

// The keys are plain Text, since a narrower type would be tested again at every lookup.
pub type Attributes = Map<Text, Attribute>
  where it.size <= 32, "can't have more than 32",
    it.all((name, _) => is_field_name(name)),
    "names must be up to 40 of a-z, 0-9 and _, and begin with a letter",
    not it.any((name, _) => is_built_in(name)), "can't be named id, name or router"

// A port as a rule sees it. `router` is its router's name.
pub data Port {
  id: Int,
  router_id: Int,
  router: Text,
  kind: Kind,
  name: Text,
  attributes: json.AsText<Attributes>,
}

pub Port is Row

// Returns none if the port has no such attribute.
pub fn Port.field(self, name: Str) -> filters.Value? {
  match name {
    "id" => :int(@id)
    "name" => :text(@name)
    "router" => :text(@router)
    else => match try @attributes.value.get(name) {
      :text(text) => :text(text)
      :number(number) => :int(number)
      :flag(flag) => :bool(flag)
    }
  }
}

expect is_field_name("level") and is_field_name("audio_2")
expect not is_field_name(each("", "Level", "2nd", "a.b", "a b", "é", "a".repeat(41)))
