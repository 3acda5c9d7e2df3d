import json

fn port(kind: Kind, id: Int, name: Str, router: Str, attributes: Str) -> Port {
  Port {
    id,
    router_id: 1,
    router,
    kind,
    name,
    attributes: json.AsText(json.decode<ports.Attributes>(attributes)),
  }
}

fn verdict(text: Str) -> Bool? {
  parse(text).matches(
    port(:source, 1, "PGM", "Studio", `{"category": "program", "tracks": 8, "hd": true}`),
    port(:destination, 2, "TX 1", "Master", `{"level": "transmitter", "tracks": 2, "hd": false}`),
  )
}

test "a condition matches by either port's attributes and built-in fields" {
  expect verdict(
    each(
      `source.category = "program" and destination.level = "transmitter"`,
      `source.tracks > destination.tracks`,
      `destination.tracks < source.tracks`,
      `source.any(tracks > ^destination.tracks)`,
      `source.hd and not destination.hd`,
      `source.category in ("tape", "program")`,
      `source.id = 1 and destination.id = 2`,
      `destination.name starts_with "tx" and source.router != destination.router`,
      `true`,
    )
  ) == some(true)
}

test "a condition that's false of the ports doesn't match" {
  expect verdict(
    each(
      `source.category = "program" and destination.level = "monitor"`,
      `source.category = "Program"`,
      `source.tracks < destination.tracks`,
      `source.category != "program" or destination.hd`,
      `source.router = "Master"`,
      `source.category = null`,
      `false`,
    )
  ) == some(false)
}

test "a missing attribute, or one of another type, leaves a condition undecided" {
  expect verdict(
    each(
      `source.level = "transmitter"`,
      `source.level != "transmitter"`,
      `not source.level = "transmitter"`,
      `source.level = null`,
      `source.hd and destination.category = "program"`,
      `source.tracks = "8"`,
      `source.tracks != "8"`,
    )
  ) is none
}

test "the rest of a condition can decide it, in either order" {
  expect verdict(each(`source.level = 1 and destination.hd`, `destination.hd and source.level = 1`))
    == some(false)
  expect verdict(each(`source.level = 1 or source.hd`, `source.hd or source.level = 1`))
    == some(true)
}

test "a condition that names anything but the two ports' fields is refused" {
  expect parse(
    each(
      "",
      `source.category =`,
      `category = "program"`,
      `source = 1`,
      `panel.name = "A"`,
      `source.router.name = "A"`,
      `source.destination.level = "A"`,
      `source.category = program`,
      `source.Category = "program"`,
      `source.any(^^tracks = 1)`,
      `source.id = $me`,
      "(".repeat(200) + "true" + ")".repeat(200),
    )
  ) fails error.Error { status: 400, .. }
}
