// Routes that span routers.
import json
import server/scenarios { TestClient }
import /src/main
import /src/sample_plant { holding }
import ./helpers/requests {
  add_destination, add_key, add_panel, add_port, add_rule, add_source, created_id, link, refusal_in,
  rule, send_pairs, send_salvo, with_key,
}
import ./helpers/sample_station { Station, Tie, TwoPanels, with_station }
import ./helpers/saved_rows { crosspoints, logged }

with main

// ## Adding a tie-line

test "a tie-line goes from a destination to an idle source on another router" {
  with_station(station => {
    Station { chief, panel, camera, monitor, black, wall, .. } = station
    tie = station.add_tie("TL 1")
    expect link(chief, camera, black).text_at("field") == "destination_id"
    expect link(chief, monitor, wall).text_at("field") == "source_id"
    expect link(chief, monitor, camera).status() == 400
    expect link(chief, tie.leaves, black).text_at("code") == "port_taken"
    expect link(chief, monitor, tie.arrives).text_at("code") == "port_taken"

    expect send_pairs(panel, [(black, wall)]).status() == 200
    expect link(chief, monitor, black).text_at("code") == "in_use"
    expect chief.get("/tie-lines").int_at("items.size") == 1
  })
}

// No take could name that destination again, to give the first line up.
test "a tie-line can't leave by a destination that's using another" {
  with_station(station => {
    Station { chief, panel, camera, unlabeled, black, wall, .. } = station
    _ = station.add_tie("TL 1")
    expect send_pairs(panel, [(camera, wall)]).status() == 200
    refused = link(chief, wall, unlabeled)
    expect refused.status() == 409 and refused.text_at("code") == "in_use"

    expect send_pairs(panel, [(black, wall)]).status() == 200
    expect link(chief, wall, unlabeled).status() == 201
  })
}

test "a hold is the last of a new tie-line's faults to be reported" {
  with_station(station => {
    Station { chief, studio, program, camera, black, wall, transmitter, .. } = station
    TwoPanels { mcr, .. } = station.add_two_panels()
    _ = station.add_two_ties()
    arrives = add_source(chief, studio, "TL 3", "tie")
    _ = created_id(link(chief, add_destination(chief, station.master, "TL 3", "tie"), arrives))
    expect send_salvo(mcr, [holding(program, transmitter, :lock), holding(black, wall, :lock)])
        .status()
      == 200

    expect link(chief, wall, black).status() == 400
    expect link(chief, wall, arrives).text_at("code") == "port_taken"
    expect link(chief, transmitter, camera).text_at("code") == "in_use"
    expect link(chief, wall, program).text_at("code") == "in_use"
  })
}

// ## Using a tie-line

test "a take that spans routers holds a tie-line until its destination takes another source" {
  with_station(station => {
    Station { chief, panel, camera, black, wall, transmitter, .. } = station
    tie = station.add_tie("TL 1")
    expect send_pairs(panel, [(camera, wall)]).int_at("changes.size") == 2
    expect crosspoints() == [(tie.arrives, wall), (camera, tie.leaves)]
    expect chief.get("/tie-lines").int_at("items.0.used_by") == wall

    refused = send_pairs(panel, [(camera, transmitter)])
    expect refused.status() == 409 and refused.text_at("code") == "no_free_tie_line"
    expect chief.delete("/tie-lines/{tie.id}").text_at("code") == "in_use"

    // The studio's end already has the camera, so it doesn't change.
    expect send_pairs(panel, [(camera, transmitter), (black, wall)]).int_at("changes.size") == 2
    expect crosspoints() == [(black, wall), (tie.arrives, transmitter), (camera, tie.leaves)]

    expect send_pairs(panel, [(black, transmitter)]).status() == 200
    expect chief.get("/tie-lines").json_at("items.0.used_by") == "null"
    expect chief.delete("/tie-lines/{tie.id}").status() == 204
    expect chief.delete("/tie-lines/{tie.id}").status() == 404
    expect send_pairs(panel, [(camera, wall)]).status() == 409
  })
}

test "a panel can't get round its rules by a tie-line, or by either end of one" {
  with_station(station => {
    Station { panel, program, camera, transmitter, wall, .. } = station
    tie = station.add_tie("TL 1")
    expect send_pairs(panel, [(camera, transmitter)]).status() == 200
    expect send_pairs(panel, [(program, transmitter)]).text_at("code") == "forbidden"
    expect send_pairs(panel, [(program, tie.leaves)]).text_at("code") == "tie_line_port"
    expect send_pairs(panel, [(tie.arrives, wall)]).text_at("code") == "tie_line_port"
    expect crosspoints() == [(tie.arrives, transmitter), (camera, tie.leaves)]
  })
}

test "a rule about a tie-line's own crosspoint refuses the salvo" {
  with_station(station => {
    Station { chief, panel, camera, monitor, wall, .. } = station
    tie = station.add_tie("TL 1")
    id = add_rule(chief, station.panel_id, rule("Stay home", `destination.level = "tie"`))
    refused = send_pairs(panel, [(camera, monitor), (camera, wall)])
    expect refused.text_at("error") == `take 1 is forbidden by the rule "Stay home"`
    expect refused.int_at("rule.id") == id and refused.int_at("take.destination_id") == wall
    expect refused.int_at("checked.destination_id") == tie.leaves
    expect crosspoints() == [] and logged() == []
  })
}

// ## Choosing a tie-line

// Three sources in the studio, three UHD destinations in master control, two lines between them,
// and a panel whose only rule is that it may not put UHD on an HD port.
data Formats {
  panel: TestClient,
  hd: Int,
  uhd_1: Int,
  uhd_2: Int,
  a: Int,
  b: Int,
  c: Int,
  older: Tie,
  newer: Tie,
}

// `older` and `newer` are the lines' formats.
fn Station.add_formats(self, older: Str?, newer: Str?) -> Formats {
  Station { chief, studio, master, .. } = self
  panel_id = add_panel(chief, "Studio 2")
  forbids = `source.format = "uhd" and destination.format = "hd"`
  _ = add_rule(chief, panel_id, rule("No UHD on HD", forbids))
  ties = [("TL 1", older), ("TL 2", newer)].map(((name, format)) => {
    leaves = add_in_format(chief, studio, "destination", name, format)
    arrives = add_in_format(chief, master, "source", name, format)
    Tie { id: created_id(link(chief, leaves, arrives)), leaves, arrives }
  })

  Formats {
    panel: with_key("studio 2", add_key(chief, panel_id)),
    hd: add_in_format(chief, studio, "source", "HD", "hd"),
    uhd_1: add_in_format(chief, studio, "source", "UHD1", "uhd"),
    uhd_2: add_in_format(chief, studio, "source", "UHD2", "uhd"),
    a: add_in_format(chief, master, "destination", "A", "uhd"),
    b: add_in_format(chief, master, "destination", "B", "uhd"),
    c: add_in_format(chief, master, "destination", "C", "uhd"),
    older: ties[0],
    newer: ties[1],
  }
}

fn add_in_format(chief: TestClient, router_id: Int, kind: Str, name: Str, format: Str?) -> Int {
  attributes: Text = if format is some(text) {
    json.object().put("format", text).finish()
  } else {
    `{}`
  }

  created_id(add_port(chief, router_id, kind, name, attributes))
}

test "a take passes over a tie-line that a rule forbids or can't decide" {
  (format, code) = each((some("hd"), "forbidden"), (none, "undecided"))
  with_station(station => {
    Formats { panel, uhd_1, uhd_2, a, b, older, newer, .. } = station.add_formats(format, "uhd")
    expect send_pairs(panel, [(uhd_1, a)]).status() == 200
    expect crosspoints() == [(uhd_1, newer.leaves), (newer.arrives, a)]

    refused = send_pairs(panel, [(uhd_2, b)])
    expect refusal_in(refused) == "403 {code} for take 0"
    expect refused.int_at("checked.source_id") == uhd_2
    expect refused.int_at("checked.destination_id") == older.leaves
  })
}

test "a destination gives up a tie-line that doesn't suit its new take" {
  with_station(station => {
    Formats { panel, hd, uhd_1, a, older, newer, .. } = station.add_formats("hd", "uhd")
    expect send_pairs(panel, [(hd, a)]).status() == 200
    expect crosspoints() == [(hd, older.leaves), (older.arrives, a)]

    moved = send_pairs(panel, [(uhd_1, a)])
    expect moved.status() == 200 and moved.int_at("changes.size") == 2
    expect crosspoints() == [(hd, older.leaves), (uhd_1, newer.leaves), (newer.arrives, a)]
    expect station.chief.get("/tie-lines").json_at("items.0.used_by") == "null"
  })
}

test "a destination keeps a tie-line that suits it, and too few lines are reported before a rule" {
  with_station(station => {
    Formats { panel, hd, uhd_1, uhd_2, a, b, c, older, newer } = station.add_formats("hd", "uhd")
    expect send_pairs(panel, [(uhd_1, a), (hd, b)]).status() == 200
    expect refusal_in(send_pairs(panel, [(hd, a), (uhd_1, b)])) == "403 forbidden for take 1"
    expect refusal_in(send_pairs(panel, [(uhd_1, a), (uhd_2, b), (hd, c)]))
      == "409 no_free_tie_line for take 2"

    // B would give its line up, but it's still C that there's none for.
    expect refusal_in(send_pairs(panel, [(hd, c), (uhd_2, b)])) == "409 no_free_tie_line for take 0"
    expect crosspoints()
      == [(hd, older.leaves), (uhd_1, newer.leaves), (newer.arrives, a), (older.arrives, b)]
  })
}

test "takes choose their tie-lines in the salvo's order, and no other arrangement is tried" {
  with_station(station => {
    Formats { panel, hd, uhd_1, a, b, .. } = station.add_formats("uhd", "hd")
    expect refusal_in(send_pairs(panel, [(hd, a), (uhd_1, b)])) == "403 forbidden for take 1"
    expect crosspoints() == [] and logged() == []
    expect send_pairs(panel, [(uhd_1, b), (hd, a)]).status() == 200
  })
}

test "a tie-line that doesn't suit its destination's new take is spare even for an earlier take" {
  with_station(station => {
    Formats { panel, hd, uhd_1, a, b, older, newer, .. } = station.add_formats("hd", "uhd")
    expect send_pairs(panel, [(hd, a)]).status() == 200
    expect send_pairs(panel, [(hd, b), (uhd_1, a)]).status() == 200
    expect crosspoints()
      == [(hd, older.leaves), (uhd_1, newer.leaves), (newer.arrives, a), (older.arrives, b)]
  })
}
