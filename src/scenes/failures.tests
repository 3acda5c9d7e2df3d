// Crashes, lost replies and outages in the middle of a call.
import server/scenarios { Reply, TestClient, becomes_true }
import server/test_db
import /src/main
import /src/sample_plant { holding }
import /src/wiring { SentTake }
import ./helpers/requests { release, send_pairs, send_salvo, under }
import ./helpers/sample_station { Station, with_station }
import ./helpers/saved_rows { crosspoints, holds_saved, logged }

with main

test "whatever fails during a salvo, it's applied and logged whole or not at all" {
  set_time_limit(5m)
  with_station(station => {
    Station { camera, monitor, wall, .. } = station
    tie = station.add_tie("TL 1")
    panel = under(station.panel, "k")
    pairs = [(camera, monitor), (camera, wall)]
    whole = [(camera, monitor), (tie.arrives, wall), (camera, tie.leaves)]

    sent = simulate(() => send_pairs(panel, pairs))
    expect crosspoints() == whole or (crosspoints() == [] and sent.end is not :status(200))

    expect becomes_true(1m, () => send_pairs(panel, pairs).end is :status(200))
    expect crosspoints() == whole and logged().sorted_by(pair => pair.1) == whole
  })
}

test "whatever fails, holds are placed or released with their entries, all or none" {
  set_time_limit(5m)
  with_station(station => {
    Station { camera, monitor, black, wall, .. } = station
    takes = [holding(camera, monitor, :lock), holding(black, wall, :protect)]
    is_release = each(false, true)
    if is_release { expect send_salvo(station.panel, takes).status() == 200 }

    panel = under(station.panel, "k")
    (before, after) = if is_release { ((2, 2, 2), (2, 0, 4)) } else { ((0, 0, 0), (2, 2, 2)) }
    sent = simulate(() => place_or_release(panel, takes, is_release))
    expect row_counts() == after or (row_counts() == before and sent.end is not :status(200))

    expect becomes_true(1m, () => place_or_release(panel, takes, is_release).end is :status(200))
    expect row_counts() == after
  })
}

fn place_or_release(panel: TestClient, takes: [SentTake], is_release: Bool) -> Reply {
  if not is_release { return send_salvo(panel, takes) }
  release(panel, takes.map(wanted => wanted.destination_id))
}

// Counts the crosspoints, the holds, and the entries in their history.
fn row_counts() -> (Int, Int, Int) {
  (crosspoints().size, holds_saved().size, test_db.rows("select id from hold_entry").size)
}
