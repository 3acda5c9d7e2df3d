// Reading the log and the crosspoints, and the queries that lists take.
import server/scenarios { anonymous, wait }
import /src/main
import ./helpers/requests { log_in, login_of, send_pairs }
import ./helpers/sample_station { Station, with_station }

with main

test "the log says who changed each crosspoint, when, and for which take" {
  with_station(station => {
    Station { chief, panel, program, camera, wall, .. } = station
    tie = station.add_tie("TL 1")
    _ = send_pairs(panel, [(camera, wall)])
    wait(1h)
    salvo_id = send_pairs(panel, [(program, wall)]).int_at("salvo_id")

    log = chief.get("/log")
    expect log.int_at("items.size") == 3 and log.int_at("items.0.salvo_id") == salvo_id
    expect log.text_at("items.0.made_at").starts_with("2027-03-01T10:00")
    names =
      ["panel", "router", "source", "destination"].map(field => log.text_at("items.0.{field}"))
    expect names.join(", ") == "Studio 1, Studio, PGM, TL 1"
    expect log.int_at("items.0.previous_source_id") == camera
    expect log.int_at("items.0.destination_id") == tie.leaves
    expect log.int_at("items.0.take_source_id") == program
    expect log.int_at("items.0.take_destination_id") == wall
  })
}

test "the log can be searched, and read a page at a time" {
  with_station(station => {
    Station { chief, panel, program, camera, monitor, black, wall, transmitter, .. } = station
    tie = station.add_tie("TL 1")
    first = send_pairs(panel, [(camera, wall), (black, transmitter)]).int_at("salvo_id")
    wait(1h)
    _ = send_pairs(station.add_free_panel("MCR"), [(program, wall), (program, monitor)])

    searches = [
      ("salvo_id={first}", 3),
      ("panel_id={station.panel_id}", 3),
      ("router_id={station.master}", 2),
      ("destination_id={wall}", 3),
      ("destination_id={tie.leaves}", 2),
      ("since=2027-03-01T09:30:00Z", 2),
      ("before=2027-03-01T09:30:00Z&router_id={station.studio}", 1),
    ]
    for (search, count) in searches {
      expect chief.get("/log?{search}").int_at("items.size") == count
    }

    newest = chief.get("/log?limit=3")
    expect chief.get("/log?after={newest.text_at("next")}").int_at("items.size") == 2
  })
}

test "a panel sees what each destination shows, even through a tie-line" {
  with_station(station => {
    Station { panel, camera, black, wall, transmitter, .. } = station
    tie = station.add_tie("TL 1")
    _ = send_pairs(panel, [(camera, wall), (black, transmitter)])

    shown = panel.get("/routers/{station.master}/crosspoints")
    expect shown.int_at("items.size") == 2 and shown.int_at("items.0.destination_id") == wall
    expect shown.int_at("items.0.source_id") == tie.arrives
      and shown.int_at("items.0.origin_id") == camera
    expect shown.int_at("items.1.source_id") == black and shown.int_at("items.1.origin_id") == black
    expect panel.get("/routers/99/crosspoints").status() == 404
  })
}

test "a search is refused if it has a name that its list doesn't take" {
  with_station(station => {
    for (path, field) in [
      ("/log?source_id=2", "source_id"),
      ("/log?panel_id=1&source_id=", "source_id"),
      ("/hold-log?router_id=2", "router_id"),
      ("/holds?destination_id=3", "destination_id"),
      ("/routers?name=Studio", "name"),
    ] {
      refused = station.chief.get(path)
      expect refused.status() == 400 and refused.text_at("field") == field
    }

    expect station.chief.get("/log?panel_id=1&limit=1&after=").status() == 200
    expect anonymous().get("/log?source_id=2").status() == 401
    expect station.panel.get("/log?source_id=2").status() == 401
    expect station.chief.post("/engineers", login_of("ann")).status() == 201
    expect log_in("ann").get("/engineers?name=ann").status() == 403
  })
}

// A list that's added later counts as taking no names, until it's listed here.
table names_taken_by(pattern: Str) -> Str {
  "/log"                       => "after limit salvo_id panel_id router_id destination_id since before"
  "/hold-log"                  => "after limit destination_id panel_id"
  "/holds"                     => "after limit panel_id router_id"
  "/routers" or "/panels"      => "after limit"
  "/tie-lines" or "/engineers" => "after limit"
  "/routers/:id/ports"         => "after limit"
  "/routers/:id/crosspoints"   => "after limit"
  else                         => ""
}

test "every list takes its own query names, and refuses any other" {
  with_station(station => {
    names = "{names_taken_by("/log")} id name source_id LIMIT panel_id%5B%5D r%C3%A9gie %61fter"
    for (method, pattern) in scenarios.served_routes() {
      if method != "GET" or pattern == "/healthz" { continue }
      path = scenarios.fill_in_path(pattern, ["1"])[0]
      for sent in names.words() {
        name = sent.percent_decode() else panic("they're well formed")
        if names_taken_by(pattern).words().has(name) {
          listed = station.chief.get("{path}?{sent}={if name == "limit" { "1" } else { "" }}")
          expect (path, name, listed.status()) == (path, name, 200)
          continue
        }

        for value in ["=1", "=", ""] {
          refused = station.chief.get("{path}?{sent}{value}")
          expect (path, name, refused.status()) == (path, name, 400)
          expect refused.text_at("field") == name
        }
      }
    }
  })
}
