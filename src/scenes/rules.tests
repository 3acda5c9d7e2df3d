// Editing a panel's rules, and what they then stop.
import /src/main { with_server }
import ./helpers/requests { add_panel, add_source, created_id, log_in, rule, send_pairs }
import ./helpers/sample_station { Station, no_program_on_air, with_station }

with main

test "an engineer adds, replaces and removes one panel's rules" {
  with_server(() => {
    chief = log_in("chief")
    rules = "/panels/{add_panel(chief, "Studio 1")}/rules"
    others = "/panels/{add_panel(chief, "Studio 2")}/rules"
    id = created_id(chief.post(rules, rule("Not on air", no_program_on_air)))
    expect chief.get(rules).text_at("items.0.forbids") == no_program_on_air
    expect chief.get(others).int_at("items.size") == 0
    expect chief.post("/panels/99/rules", rule("Locked", "true")).status() == 404

    expect chief.put("{others}/{id}", rule("Locked", "true")).status() == 404
    expect chief.put("{rules}/{id}", rule("Locked", "true")).status() == 200
    expect chief.get(rules).text_at("items.0.forbids") == "true"

    expect chief.delete("{others}/{id}").status() == 404
    expect chief.delete("{rules}/{id}").status() == 204
    expect chief.get(rules).int_at("items.size") == 0
  })
}

test "a rule that can't be read isn't saved" {
  with_server(() => {
    chief = log_in("chief")
    rules = "/panels/{add_panel(chief, "Studio 1")}/rules"
    id = created_id(chief.post(rules, rule("Not on air", no_program_on_air)))

    added = chief.post(rules, rule("Cut short", "source.category ="))
    expect added.status() == 400 and added.text_at("field") == "forbids"
    expect added.contains("at byte 17")
    expect chief.put("{rules}/{id}", rule("No port", `category = "program"`)).status() == 400

    saved = chief.get(rules)
    expect saved.int_at("items.size") == 1 and saved.text_at("items.0.name") == "Not on air"
  })
}

test "a blank rule is refused, with no advice that would stop the panel" {
  with_station(station => {
    Station { chief, panel, camera, monitor, .. } = station
    rules = "/panels/{station.panel_id}/rules"
    only = "{rules}/{station.rule_id}"
    for refused in [
      chief.post(rules, rule("Anything goes", "")),
      chief.put(only, rule("Any", "  ")),
    ] {
      expect refused.status() == 400 and refused.text_at("field") == "forbids"
      expect not refused.text_at("error").contains("true")
    }

    saved = chief.get(rules)
    expect saved.int_at("items.size") == 1 and saved.text_at("items.0.forbids") == no_program_on_air

    expect chief.put(only, rule("Anything goes", "false")).status() == 200
    expect send_pairs(panel, [(camera, monitor)]).status() == 200
    expect chief.put(only, rule("Locked", "true")).status() == 200
    expect send_pairs(panel, [(camera, monitor)]).text_at("code") == "forbidden"
  })
}

test "a panel is held to its own rules and the ports' attributes, as they are now" {
  with_station(station => {
    Station { chief, panel, program, unlabeled, spare_transmitter, .. } = station
    expect send_pairs(station.add_free_panel("MCR"), [(program, spare_transmitter)]).status() == 200
    expect send_pairs(panel, [(program, spare_transmitter)]).status() == 403

    _ = chief.put("/ports/{unlabeled}", `{"name": "AUX", "attributes": {"category": "tape"}}`)
    expect send_pairs(panel, [(unlabeled, spare_transmitter)]).status() == 200

    _ = chief.delete("/panels/{station.panel_id}/rules/{station.rule_id}")
    expect send_pairs(panel, [(program, spare_transmitter)]).status() == 200
  })
}

test "a rule finds a name whatever its case, and however its accents were typed" {
  with_station(station => {
    Station { chief, panel, studio, monitor, .. } = station
    rules = "/panels/{station.panel_id}/rules"
    cases: List<(Str, Str, Bool)> = [
      (`contains "régie"`, "RÉGIE 1", true),
      (`contains "régie"`, "re\u{301}gie 2", true),
      (`contains "régie"`, "REGIE 3", false),
      ("starts_with \"re\u{301}gie\"", "RÉGIE 4", true),
      (`like "эфир _"`, "ЭФИР 1", true),
      (`like "r_gie 5"`, "RE\u{301}GIE 5", true),
      (`= "régie 6"`, "re\u{301}gie 6", true),
      (`= "régie 6"`, "RÉGIE 6", false),
      (`contains "straße"`, "STRASSE", false),
    ]
    for (comparison, name, is_forbidden) in cases {
      forbids = "source.name {comparison}"
      expect chief.put("{rules}/{station.rule_id}", rule("By name", forbids)).status() == 200
      source = add_source(chief, studio, name, "camera")
      sent = send_pairs(panel, [(source, monitor)])
      expect (name, sent.status()) == (name, if is_forbidden { 403 } else { 200 })
      if is_forbidden { expect sent.text_at("code") == "forbidden" }

      // Both are still shown as they were typed.
      listed = chief.get("/routers/{studio}/ports")
      expect listed.text_at("items.{listed.int_at("items.size") - 1}.name") == name
      expect chief.get(rules).text_at("items.0.forbids") == forbids
    }
  })
}
