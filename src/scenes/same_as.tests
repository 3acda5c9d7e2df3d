// Takes that ask for the same picture as another destination.
import /src/holds { Terms }
import /src/main
import /src/sample_plant { by_source, holding, same_as }
import ./helpers/requests {
  add_destination, add_rule, held_ids, refusal_in, rule, send_pairs, send_salvo, send_take,
}
import ./helpers/sample_station { Station, TwoPanels, with_station }
import ./helpers/saved_rows { crosspoints, holds_saved, logged }

with main

test "a take gets the source that another destination has, and doesn't follow it afterwards" {
  with_station(station => {
    Station { chief, program, camera, monitor, spare_transmitter, .. } = station
    TwoPanels { mcr, desk, .. } = station.add_two_panels()
    expect send_pairs(mcr, [(program, spare_transmitter)]).status() == 200
    taken =
      desk.post("/takes", "\{\"same_as\": {spare_transmitter}, \"destination_id\": {monitor}}")
    expect taken.json_at("changes")
      == "[\{\"destination_id\":{monitor},\"previous_source_id\":null,\"source_id\":{program}}]"
    log = chief.get("/log")
    expect log.int_at("items.0.source_id") == program
      and log.int_at("items.0.take_source_id") == program

    expect send_take(desk, same_as(spare_transmitter, monitor)).int_at("changes.size") == 0
    expect send_pairs(mcr, [(camera, spare_transmitter)]).status() == 200
    expect crosspoints() == [(program, monitor), (camera, spare_transmitter)] and logged().size == 3
  })
}

test "each same_as is looked up before any of its salvo's takes are made" {
  with_station(station => {
    Station { program, camera, unlabeled, monitor, spare_transmitter, .. } = station
    TwoPanels { desk, .. } = station.add_two_panels()
    recorder = station.add_recorder(station.studio)
    expect send_pairs(desk, [(program, spare_transmitter), (camera, monitor)]).status() == 200
    expect send_salvo(desk, [
      same_as(monitor, spare_transmitter),
      same_as(spare_transmitter, monitor),
    ]).int_at("changes.size") == 2
    expect crosspoints() == [(program, monitor), (camera, spare_transmitter)]

    expect send_salvo(desk, [
      by_source(unlabeled, spare_transmitter),
      same_as(spare_transmitter, recorder),
    ]).status() == 200
    expect crosspoints() == [(program, monitor), (unlabeled, spare_transmitter), (camera, recorder)]
    expect send_take(desk, same_as(spare_transmitter, spare_transmitter)).int_at("changes.size")
      == 0
  })
}

test "a same_as has to be a destination with something routed to it, in place of a source" {
  with_station(station => {
    Station { unlabeled, monitor, spare_transmitter, .. } = station
    TwoPanels { desk, .. } = station.add_two_panels()
    recorder = station.add_recorder(station.studio)
    refused = send_salvo(desk, [
      by_source(unlabeled, spare_transmitter),
      same_as(spare_transmitter, monitor),
    ])
    expect refusal_in(refused) == "409 nothing_routed for take 1"
    expect refused.json_at("take")
      == "\{\"position\":1,\"source_id\":null,\"same_as\":{spare_transmitter},\"destination_id\":{monitor}}"
    expect refusal_in(send_salvo(desk, [
      same_as(spare_transmitter, monitor),
      same_as(monitor, recorder),
    ])) == "409 nothing_routed for take 0"

    for other in [unlabeled, 999] {
      unknown = send_salvo(desk, [same_as(spare_transmitter, monitor), same_as(other, recorder)])
      expect refusal_in(unknown) == "422 unknown_destination for take 1"
      expect unknown.int_at("take.same_as") == other and unknown.json_at("take.source_id") == "null"
    }

    for fields in [
      "\"source_id\": {unlabeled}, \"same_as\": {spare_transmitter},",
      "",
      `"same_as": null,`,
    ] {
      body = "\{{fields} \"destination_id\": {monitor}}"
      expect desk.post("/takes", body).status() == 400
      expect desk.post("/salvos", "\{\"takes\": [{body}]}").status() == 400
    }

    expect crosspoints() == [] and logged() == []
  })
}

test "any refusal has the source that was found, and a same_as only if one was sent" {
  with_station(station => {
    Station { program, monitor, spare_transmitter, .. } = station
    TwoPanels { desk, .. } = station.add_two_panels()
    expect send_pairs(desk, [(program, spare_transmitter)]).status() == 200
    expect send_take(desk, same_as(spare_transmitter, 999)).json_at("take")
      == "\{\"position\":0,\"source_id\":{program},\"same_as\":{spare_transmitter},\"destination_id\":999}"
    expect send_salvo(desk, [same_as(spare_transmitter, monitor), by_source(program, monitor)])
        .json_at("take")
      == "\{\"position\":1,\"source_id\":{program},\"destination_id\":{monitor}}"
  })
}

test "a held destination may be looked at, and its hold isn't passed on" {
  with_station(station => {
    Station { program, camera, monitor, spare_transmitter, .. } = station
    TwoPanels { mcr, desk, desk_id, .. } = station.add_two_panels()
    recorder = station.add_recorder(station.studio)
    expect send_take(mcr, holding(program, spare_transmitter, :lock)).status() == 200
    expect send_take(desk, same_as(spare_transmitter, monitor)).status() == 200
      and held_ids(desk.get("/holds")) == [spare_transmitter]
    expect send_take(desk, same_as(spare_transmitter, recorder, Terms { mode: :protect })).status()
      == 200
    expect holds_saved()[1..] == ["{recorder} {desk_id} protect"]

    // The take's own destination is held to its hold as ever.
    expect send_pairs(mcr, [(camera, monitor)]).status() == 200
    refused = send_take(mcr, same_as(monitor, recorder))
    expect refusal_in(refused) == "409 held for take 0"
      and refused.int_at("take.source_id") == camera
    expect crosspoints() == [(camera, monitor), (program, spare_transmitter), (program, recorder)]
  })
}

test "the rules judge the source that was found, once every same_as has one" {
  with_station(station => {
    Station { chief, program, monitor, spare_transmitter, .. } = station
    TwoPanels { mcr, desk, desk_id, .. } = station.add_two_panels()
    recorder = station.add_recorder(station.studio)
    expect send_pairs(mcr, [(program, spare_transmitter)]).status() == 200
    forbids = `source.name = "PGM" and destination.name = "REC"`
    _ = add_rule(chief, desk_id, rule("Not on tape", forbids))

    refused = send_take(desk, same_as(spare_transmitter, recorder))
    expect refusal_in(refused) == "403 forbidden for take 0"
    expect refused.int_at("take.source_id") == program
      and refused.int_at("take.same_as") == spare_transmitter
    expect refusal_in(send_salvo(desk, [
      same_as(spare_transmitter, recorder),
      same_as(monitor, spare_transmitter),
    ])) == "409 nothing_routed for take 1"
  })
}

test "a picture that comes by a tie-line is taken from its source, by a line of its own" {
  with_station(station => {
    Station { chief, studio, program, camera, master, wall, transmitter, .. } = station
    TwoPanels { mcr, desk, .. } = station.add_two_panels()
    (older, newer) = station.add_two_ties()
    expect send_take(mcr, holding(program, transmitter, :protect)).status() == 200
    expect send_take(desk, same_as(transmitter, wall)).int_at("changes.size") == 2
    expect chief.get("/log?limit=1").int_at("items.0.take_source_id") == program
    expect send_take(desk, same_as(transmitter, transmitter)).int_at("changes.size") == 0

    refused = send_take(desk, same_as(transmitter, station.add_recorder(master)))
    expect refusal_in(refused) == "409 no_free_tie_line for take 0"
    expect refused.int_at("take.source_id") == program

    // On the source's own router it needs no line, though none leads back there.
    booth = add_destination(chief, studio, "BOOTH", "monitor")
    expect send_take(desk, same_as(transmitter, booth)).int_at("changes.size") == 1
    expect send_pairs(mcr, [(camera, transmitter)]).status() == 200
    expect crosspoints() == [
      (newer.arrives, wall),
      (older.arrives, transmitter),
      (camera, older.leaves),
      (program, newer.leaves),
      (program, booth),
    ]
  })
}

test "a same_as is no way round a rule, and can't be a tie-line's own destination" {
  with_station(station => {
    Station { panel, program, monitor, wall, transmitter, .. } = station
    (tie, spare) = station.add_two_ties()
    expect send_pairs(panel, [(program, wall)]).status() == 200
    refused = send_take(panel, same_as(wall, transmitter))
    expect refusal_in(refused) == "403 forbidden for take 0"
    expect refused.int_at("take.source_id") == program
    for leaves in [tie.leaves, spare.leaves] {
      expect refusal_in(send_take(panel, same_as(leaves, monitor)))
        == "422 tie_line_port for take 0"
    }

    expect logged().size == 2
  })
}
