// What a salvo changes, and how it's refused.
import /src/main
import /src/sample_plant { by_source }
import ./helpers/requests { send_pairs, send_take }
import ./helpers/sample_station { Station, with_station }
import ./helpers/saved_rows { crosspoints, logged }

with main

test "a salvo changes its crosspoints, and logs those that differ" {
  with_station(station => {
    Station { panel, program, camera, monitor, spare_transmitter, black, wall, .. } = station
    taken = send_take(panel, by_source(program, monitor))
    expect taken.status() == 200 and taken.json_at("changes.0.previous_source_id") == "null"

    sent = send_pairs(panel, [(program, monitor), (camera, spare_transmitter), (black, wall)])
    expect sent.int_at("changes.size") == 2
    expect send_pairs(panel, [(camera, monitor)]).int_at("changes.0.previous_source_id") == program
    expect send_pairs(panel, [(camera, monitor)]).int_at("changes.size") == 0

    expect crosspoints() == [(camera, monitor), (camera, spare_transmitter), (black, wall)]
    expect logged()
      == [(program, monitor), (camera, spare_transmitter), (black, wall), (camera, monitor)]
  })
}

test "a salvo is refused whole, and the refusal names the take and the rule" {
  with_station(station => {
    Station { panel, program, unlabeled, spare_transmitter, black, wall, .. } = station
    for (source, code) in [(program, "forbidden"), (unlabeled, "undecided")] {
      refused = send_pairs(panel, [(black, wall), (source, spare_transmitter)])
      expect refused.status() == 403 and refused.text_at("code") == code
      expect refused.int_at("take.position") == 1 and refused.int_at("take.source_id") == source
      expect refused.int_at("take.destination_id") == spare_transmitter
      expect refused.int_at("rule.id") == station.rule_id
        and refused.text_at("rule.name") == "Not on air"
    }

    expect crosspoints() == [] and logged() == []
  })
}

test "a salvo that can't be routed changes nothing" {
  with_station(station => {
    Station { panel, camera, monitor, black, wall, .. } = station
    expect send_pairs(panel, []).status() == 400
    expect send_pairs(panel, [(998, 999)]).text_at("code") == "unknown_source"
    expect send_pairs(panel, [(black, wall), (camera, camera)]).text_at("code")
      == "unknown_destination"
    expect send_pairs(panel, [(black, wall), (black, wall)]).text_at("code")
      == "repeated_destination"
    expect send_pairs(panel, [(camera, monitor), (camera, wall)]).text_at("code")
      == "no_free_tie_line"
    expect crosspoints() == [] and logged() == []
  })
}
