// Compares the whole server with model.tests. This is what tests that the statements load the right
// rules, ports and tie-lines.
import json
import random
import tasks
import server/db
import server/scenarios { Reply, TestClient }
import server/test_db
import /src/holds { Hold }
import /src/main { with_server }
import /src/model { Ban, Category, Fault, Level, Model }
import /src/planning
import /src/ports { SavedPort }
import /src/sample_plant { as_sent, attributes_of, sample_lines, sample_port_ids }
import /src/wiring { SentTake, TieLine }
import ./helpers/requests {
  add_key, add_panel, add_router, created_id, link, log_in, refusal_of_release, release, rule,
  send_salvo, with_key,
}
import ./helpers/saved_rows { crosspoints }

with main

data Desk { id: Int, client: TestClient, rules: List<(Int, Ban)> = [] }

// `entries` has a text for each entry that the log should have.
data Trial { chief: TestClient, desks: List<Desk>, expected: Model, entries: List<Text> = [] }

fn Trial.new() -> Trial {
  chief = log_in("chief")
  for id in 1..=3 { expect add_router(chief, "Router {id}") == id }

  // The model goes by the ports' ids, which the API doesn't let us choose.
  with db.Pool = db.new_pool(), db.Db = test_db.of_scene() {
    for id in sample_port_ids() {
      SavedPort { router_id, kind, name, attributes, .. } = sample_plant.sample_port(id)
      _ = db.execute("insert into port values ({id}, {router_id}, {kind}, {name}, {attributes})")
    }
  }

  for line in sample_lines {
    expect created_id(link(chief, line.destination_id, line.source_id)) == line.id
  }

  desks = ["A", "B"].map(name => {
    id = add_panel(chief, name)
    Desk { id, client: with_key(name, add_key(chief, id)) }
  })

  Trial { chief, desks, expected: Model() }
}

fn Trial.expect_refusal(self, reply: Reply, fault: Fault, asked: SentTake, desk: Desk) {
  expect reply.text_at("code") == fault.code and reply.int_at("take.position") == fault.position
  expect reply.json_at("take.source_id") == json.encode(@expected.source_for(asked))
  expect reply.int_at("take.destination_id") == asked.destination_id
  expect json.parse(reply.body).at("take").at("same_as").opt_int() == asked.same_as
  expect reply.status() == match fault.code {
    "forbidden" | "undecided" => 403
    "held" | "nothing_routed" | "no_free_tie_line" => 409
    else => 422
  }

  if fault.rule_at is some(at) { expect reply.int_at("rule.id") == desk.rules[at].0 }
  if fault.checked is some(pair) { expect reply.json_at("checked") == json.encode(pair) }
}

fn Trial.check_salvo(edit self, desk_at: Int, takes: [SentTake]) {
  desk = @desks[desk_at]
  reply = send_salvo(desk.client, takes)
  next = @expected.after(desk.id, desk.rules.map(saved => saved.1), takes) catch fault {
    if fault.code == "held" {
      id = takes[fault.position].destination_id
      expect reply.int_at("hold.destination_id") == id
      expect reply.int_at("hold.panel_id") == @expected.held[id].panel_id
    }

    return @expect_refusal(reply, fault, takes[fault.position], desk)
  }

  expect reply.status() == 200
  var changes = List<planning.Change>()
  for destination_id, source_id in next.crosspoints {
    previous_source_id = @expected.crosspoints.get(destination_id)
    if previous_source_id == source_id { continue }
    changes.push(planning.Change { destination_id, previous_source_id, source_id })

    line = next.lines.first_where(line => line.destination_id == destination_id)
    end_id = if line is some(used) { next.line_users[used.id] } else { destination_id }
    wanted = takes.first_where(wanted => wanted.destination_id == end_id) else panic("it was named")
    found = @expected.source_for(wanted) else panic("it was accepted")
    @entries.push(
      "{reply.int_at("salvo_id")} {desk.id} {destination_id} {previous_source_id else 0} {source_id} {found} {end_id}"
    )
  }

  told = json.decode<List<planning.Change>>(reply.json_at("changes"))
  expect Set.of(told) == Set.of(changes) and told.size == changes.size
  @expected = next
}

// If there's no desk at that place, the engineer sends it.
fn Trial.check_release(edit self, desk_at: Int, ids: [Int]) {
  desk = @desks.get(desk_at)
  reply = release(desk?.client else @chief, ids)
  freed = @expected.release(desk?.id, ids) catch fault {
    expect refusal_of_release(reply).ends_with("{fault.code} for {ids[fault.position]}")
    return
  }

  expect reply.json_at("released") == json.encode(freed)
}

fn Trial.expect_rows_of_model(self) {
  expect Map.of(crosspoints(), ((source, destination)) => (destination, source))
    == @expected.crosspoints
  entries = test_db.rows("""
    select concat_ws(' ', salvo_id, panel_id, destination_id, coalesce(previous_source_id, 0),
      source_id, take_source_id, take_destination_id) from log_entry
    """)
  expect entries.filter_map(cells => cells[0]).sorted() == @entries.sorted()

  shown = json.decode<List<Hold>>(@chief.get("/holds").json_at("items"))
  expect Map.of(shown, it => (it.destination_id, (it.panel_id, it.mode, it.reason else "-")))
    == Map.of_pairs(
      @expected.held.map((id, it) => (id, (it.panel_id, it.terms.mode, it.terms.reason else "-")))
    )
  history = test_db.rows("""
    select concat_ws(' ', action, destination_id, panel_id, mode, coalesce(reason, '-'),
      coalesce(engineer, '-')) from hold_entry order by id
    """)
  expect history.filter_map(cells => cells[0]) == @expected.history
}

// Replaces or removes the rule at this place, or adds one if there's none there.
fn Trial.edit_rules(edit self, edit rng: random.Rng) {
  edit desk = @desks[rng.below(2)]
  (path, at, ban) = ("/panels/{desk.id}/rules", rng.below(3), model.random_ban(edit rng))
  form = rule("A rule", ban.condition())
  if at >= desk.rules.size {
    desk.rules.push((created_id(@chief.post(path, form)), ban))
  } else if rng.below(2) == 0 {
    expect @chief.put("{path}/{desk.rules[at].0}", form).status() == 200
    desk.rules[at].1 = ban
  } else {
    expect @chief.delete("{path}/{desk.rules.remove(at).0}").status() == 204
  }
}

fn Trial.relabel(edit self, edit rng: random.Rng) {
  ids = sample_port_ids()
  id = ids[rng.below(ids.size)]
  at = rng.below(4)
  label = if id % 100 < 20 { Category.all.get(at)?.name } else { Level.all.get(at)?.name }
  body = "\{\"name\": \"Port {id}\", \"attributes\": {attributes_of(id, label)}}"
  expect @chief.put("/ports/{id}", body).status() == 200
  if label is some(text) {
    @expected.labels[id] = text
  } else {
    _ = @expected.labels.swap_remove(id)
  }
}

// Removes one of a few tie-lines if it's there, and otherwise adds it.
fn Trial.rewire(edit self, edit rng: random.Rng) {
  cables = [(127, 217), (128, 218), (227, 117), (223, 113), (122, 311), (127, 212)]
  (destination_id, source_id) = cables[rng.below(cables.size)]
  found = @expected.lines.find_where(
    line => line.destination_id == destination_id and line.source_id == source_id
  )
  if found is some(at) {
    id = @expected.lines[at].id
    is_in_use = @expected.line_users.has(id)
    expect @chief.delete("/tie-lines/{id}").status() == if is_in_use { 409 } else { 204 }
    if not is_in_use { _ = @expected.lines.remove(at) }
    return
  }

  reply = link(@chief, destination_id, source_id)
  if @expected.objection_to(destination_id, source_id) is some(code) {
    expect reply.text_at("code") == code
  } else {
    @expected.lines.push(TieLine { id: created_id(reply), destination_id, source_id })
  }
}

test "through salvos and engineers' edits, the replies, the crosspoints and the log are the model's" (
  seed: u32,
) {
  set_time_limit(5m)
  with_server(() => {
    var trial = Trial(), rng = random.new(seed)
    for _ in 0..150 {
      match rng.below(10) {
        0 | 1 => trial.edit_rules(edit rng)
        2 => trial.relabel(edit rng)
        3 => trial.rewire(edit rng)
        else => trial.check_salvo(rng.below(2), as_sent(model.random_takes(edit rng)))
      }
    }

    trial.expect_rows_of_model()
  })
}

test "with holds and releases too, the replies, the holds and their history are the model's" (
  seed: u32,
) {
  set_time_limit(5m)
  with_server(() => {
    var trial = Trial(), rng = random.new(seed)
    for _ in 0..150 {
      match rng.below(15) {
        0 => trial.edit_rules(edit rng)
        1 => trial.relabel(edit rng)
        2 => trial.rewire(edit rng)
        3..=5 => trial.check_release(rng.below(3), model.random_destinations(edit rng))
        else => trial.check_salvo(rng.below(2), as_sent(trial.expected.random_holds(edit rng)))
      }
    }

    trial.expect_rows_of_model()
  })
}

test "with same_as too, the replies, the crosspoints and the log are the model's" (seed: u32) {
  set_time_limit(5m)
  with_server(() => {
    var trial = Trial(), rng = random.new(seed)
    for _ in 0..150 {
      match rng.below(20) {
        0 => trial.edit_rules(edit rng)
        1 => trial.relabel(edit rng)
        2 => trial.rewire(edit rng)
        3..=7 => trial.check_release(2, model.random_destinations(edit rng))
        else => trial.check_salvo(rng.below(2), trial.expected.random_same_as(edit rng))
      }
    }

    trial.expect_rows_of_model()
  })
}

// A salvo that's thrown back may be thrown back every time, and the slower it is the likelier that
// gets. Each try draws an id, so the sequence counts them.
test "a salvo waits its turn and is tried once, whatever else is going on" (seed: u32) {
  set_time_limit(5m)
  with_server(() => {
    var trial = Trial(), rng = random.new(seed)
    for round in 1..=10 {
      salvos = List.filled_by(4, _ => as_sent(model.random_takes(edit rng)))
      clients = trial.desks.map(desk => desk.client)
      (_, statuses) = tasks.all(
        () => if round % 2 == 0 { trial.edit_rules(edit rng) } else { trial.relabel(edit rng) },
        () => tasks.map_index(salvos.size, i => send_salvo(clients[i % 2], salvos[i]).status()),
      )

      expect statuses.all(status => status is 200 | 403 | 409 | 422)
      expect test_db.rows("select last_value from salvo_id") == [["{round * salvos.size}"]]
    }
  })
}
