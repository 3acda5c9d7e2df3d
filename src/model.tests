// A slow, plain version of the documented rules for salvos and holds, on sample_plant.tests' ports.
// It calls none of the program's code, and unlike that code, it records who uses each tie-line.
import random
import ./holds { Mode, Terms }
import ./sample_plant { sample_lines, sample_port_ids }
import ./wiring { PortPair, SentTake, Take, TieLine }

pub type Category = program | camera | tie
pub type Level = transmitter | monitor | tie

// A rule, which applies to any source or any destination if it doesn't say which.
pub data Ban { category: Category?, level: Level? }

pub fn Ban.condition(self) -> Text {
  source: Text = if @category is some(it) { "source.category = \"{it.name}\"" } else { "true" }
  destination: Text = if @level is some(it) { "destination.level = \"{it.name}\"" } else { "true" }
  "{source} and {destination}"
}

// `code` is as in README.md. A refusal for a rule also has that rule's place, and the two ports.
pub data Fault { code: Text, position: Int, rule_at: Int? = none, checked: PortPair? = none }

pub data Holding { panel_id: Int, terms: Terms }

// `labels` has each source's category and each destination's level, and `line_users` has the
// destination that each tie-line is feeding, by the line's id. `held` has each destination's hold,
// and `history` has a text for each entry, oldest first.
pub data Model {
  labels: Map<Int, Text>,
  lines: List<TieLine> = sample_lines,
  line_users: Map<Int, Int> = Map(),
  crosspoints: Map<Int, Int> = Map(),
  held: Map<Int, Holding> = Map(),
  history: List<Text> = [],
}

pub fn Model.new() -> Model {
  labeled = sample_port_ids().filter_map(id => (id, try sample_plant.label_of(id)))
  Model { labels: Map.of_pairs(labeled) }
}

// Fails with a `Fault`, or returns the model as it is after the salvo.
pub fn Model.after(self, panel_id: Int, bans: [Ban], sent: [SentTake]) -> Model {
  for position, _ in sent {
    if @bad_port(sent, position) is some(code) { fail Fault { code, position } }
  }

  var takes = List<Take>()
  for position, asked in sent {
    source_id = @source_for(asked) else fail Fault { code: "nothing_routed", position }
    takes.push(Take { source_id, destination_id: asked.destination_id, hold: asked.hold })
  }

  for position, wanted in takes { @check(bans, position, [own_ports(wanted)]) }
  for position, wanted in takes {
    if @is_stopped(panel_id, bans, wanted) { fail Fault { code: "held", position } }
  }

  // Too few lines is a fault whatever the rules say, and comes before what they say of a line.
  _ = @routed([], takes)
  var next = @routed(bans, takes)
  for wanted in takes {
    holding = Holding { panel_id, terms: wanted.hold else continue }
    earlier = @held.get(wanted.destination_id)
    if earlier == holding { continue }
    next.held[wanted.destination_id] = holding
    next.note(if earlier is none { "placed" } else { "changed" }, wanted.destination_id, "-")
  }

  next
}

// The source that's seen at this destination.
pub fn Model.picture(self, id: Int) -> Int? {
  line = @lines.first_where(line => @line_users.get(line.id) == id)
  @crosspoints.get(line?.destination_id else id)
}

pub fn Model.source_for(self, asked: SentTake) -> Int? {
  if asked.same_as is some(id) { @picture(id) } else { asked.source_id }
}

fn Model.note(edit self, action: Str, id: Int, engineer: Str) {
  Holding { panel_id, terms } = @held[id]
  @history.push("{action} {id} {panel_id} {terms.mode.name} {terms.reason else "-"} {engineer}")
}

fn Model.is_stopped(self, panel_id: Int, bans: [Ban], wanted: Take) -> Bool {
  holding = @held.get(wanted.destination_id) else return false
  line = @lines.first_where(line => @line_users.get(line.id) == wanted.destination_id)
  shown = @crosspoints[line?.destination_id else wanted.destination_id]
  disturbs = shown != wanted.source_id or (line is some(used) and not @suits(bans, used, wanted))
  if not disturbs {
    return holding.panel_id != panel_id and wanted.hold is not none
  }

  match holding.terms.mode {
    :protect => holding.panel_id != panel_id
    :lock => true
  }
}

// Returns the ids that are freed, or fails with a `Fault` whose position is in `ids`. Without a
// panel, it's the engineer chief's release.
pub fn Model.release(edit self, panel_id: Int?, ids: [Int]) -> List<Int> {
  for position, id in ids {
    if not sample_port_ids().has(id) or id % 100 < 20 {
      fail Fault { code: "unknown_destination", position }
    }
  }

  for position, id in ids {
    if panel_id is not none and @held.has(id) and @held[id].panel_id != panel_id {
      fail Fault { code: "not_holder", position }
    }
  }

  freed = sample_port_ids().sorted().filter(id => ids.has(id) and @held.has(id))
  for id in freed {
    @note("released", id, if panel_id is none { "chief" } else { "-" })
    _ = @held.swap_remove(id)
  }

  freed
}

fn Model.routed(self, bans: [Ban], takes: [Take]) -> Model {
  var next = copy self
  next.line_users.retain((id, user) => {
    wanted = takes.first_where(other => other.destination_id == user) else return true
    @lines.any(line => line.id == id and links(line, wanted) and @suits(bans, line, wanted))
  })

  for position, wanted in takes {
    route = next.route(bans, wanted) else fail Fault { code: "no_free_tie_line", position }
    @check(bans, position, route)
    for step in route { next.crosspoints[step.destination_id] = step.source_id }
  }

  next
}

fn Model.bad_port(self, takes: [SentTake], position: Int) -> Str? {
  SentTake { source_id, same_as, destination_id, .. } = takes[position]
  ids = sample_port_ids()
  if source_id is some(id) and (not ids.has(id) or id % 100 > 20) { return "unknown_source" }
  if same_as is some(id) and (not ids.has(id) or id % 100 < 20) { return "unknown_destination" }
  if not ids.has(destination_id) or destination_id % 100 < 20 { return "unknown_destination" }
  named: List<Int?> = [source_id, same_as, destination_id]
  if @lines.any(line => named.has(line.source_id) or named.has(line.destination_id)) {
    return "tie_line_port"
  }

  is_repeat = takes[..position].any(earlier => earlier.destination_id == destination_id)
  if is_repeat { "repeated_destination" } else { none }
}

fn Model.check(self, bans: [Ban], position: Int, pairs: [PortPair]) {
  for rule_at, ban in bans {
    for checked in pairs {
      answers = [
        @has_label(checked.source_id, ban.category?.name),
        @has_label(checked.destination_id, ban.level?.name),
      ]
      if answers.has(some(false)) { continue }
      code: Str = if answers.has(none) { "undecided" } else { "forbidden" }
      fail Fault { code, position, rule_at, checked }
    }
  }
}

fn Model.has_label(self, id: Int, wanted: Str?) -> Bool? {
  label = wanted else return true
  (try @labels.get(id)) == label
}

fn links(line: TieLine, wanted: Take) -> Bool {
  line.destination_id / 100 == wanted.source_id / 100
    and line.source_id / 100 == wanted.destination_id / 100
}

fn own_ports(wanted: Take) -> PortPair {
  PortPair { source_id: wanted.source_id, destination_id: wanted.destination_id }
}

fn by_way_of(line: TieLine, wanted: Take) -> List<PortPair> {
  [
    PortPair { source_id: wanted.source_id, destination_id: line.destination_id },
    PortPair { source_id: line.source_id, destination_id: wanted.destination_id },
  ]
}

fn Model.suits(self, bans: [Ban], line: TieLine, wanted: Take) -> Bool {
  @check(bans, 0, by_way_of(line, wanted)) catch _ { return false }
  true
}

// Returns the take's crosspoints in the signal's order, or none if no tie-line is spare. If none of
// those suits it, they're the ones that it's refused for.
fn Model.route(edit self, bans: [Ban], wanted: Take) -> List<PortPair>? {
  if wanted.source_id / 100 == wanted.destination_id / 100 { return [own_ports(wanted)] }

  kept = @lines.first_where(line => @line_users.get(line.id) == wanted.destination_id)
  spare = @lines.filter(line => links(line, wanted) and not @line_users.has(line.id))
  line = try (kept else spare.min_by(line => (not @suits(bans, line, wanted), line.id)))
  @line_users[line.id] = wanted.destination_id
  by_way_of(line, wanted)
}

// Returns the code that a new tie-line is refused with.
pub fn Model.objection_to(self, destination_id: Int, source_id: Int) -> Str? {
  if @lines.any(line => line.source_id == source_id or line.destination_id == destination_id) {
    return "port_taken"
  }

  is_in_use = @line_users.values().has(destination_id) or @crosspoints.values().has(source_id)
  if is_in_use { "in_use" } else if @held.has(destination_id) { "held" } else { none }
}

// ## Generated salvos
// Most takes are fair, and compete for the two lines from router 1 to router 2. The bad ports are
// in the middle of each list, since generated numbers lean toward the ends.

const sources: List<Int> = [
  112, 111, 212, 112, 211, 113, 312, 217, 121, 999, 111, 212, 311, 211, 112, 112,
]

const destinations: List<Int> = [
  222, 221, 223, 122, 121, 222, 321, 127, 211, 999, 123, 122, 121, 221, 223, 221,
]

type PortAt = Int where 0 <= it < 16
pub data DrawnTake { source_at: PortAt, destination_at: PortAt }
pub type DrawnSalvo = List<DrawnTake> where 1 <= it.size <= 4

pub fn takes_in(salvo: DrawnSalvo) -> List<Take> {
  salvo.map(drawn => Take {
    source_id: sources[drawn.source_at],
    destination_id: destinations[drawn.destination_at],
  })
}

pub fn random_takes(edit rng: random.Rng) -> List<Take> {
  List.filled_by(1 + rng.below(3), _ => Take {
    source_id: sources[rng.below(sources.size)],
    destination_id: destinations[rng.below(destinations.size)],
  })
}

// Half of them ask for a hold, and half take what their destination already shows.
pub fn Model.random_holds(self, edit rng: random.Rng) -> List<Take> {
  var takes = random_takes(edit rng)
  for edit wanted in takes {
    if rng.below(2) == 0 and @crosspoints.get(wanted.destination_id) is some(near) {
      line = @lines.first_where(line => line.source_id == near)
      wanted.source_id = if line is some(used) { @crosspoints[used.destination_id] } else { near }
    }

    if rng.below(2) == 0 {
      reasons: List<holds.Reason?> = [none, "News", "Sport"]
      wanted.hold = Terms { mode: Mode.all[rng.below(2)], reason: reasons[rng.below(3)] }
    }
  }

  takes
}

// As `random_holds`, but half of them have a `same_as`, which is usually routed.
pub fn Model.random_same_as(self, edit rng: random.Rng) -> List<SentTake> {
  var sent = sample_plant.as_sent(@random_holds(edit rng))
  for edit asked in sent {
    if rng.below(2) == 0 { continue }
    routed = destinations.filter(id => @crosspoints.has(id))
    others = if routed.is_empty() or rng.below(4) == 0 { destinations } else { routed }
    asked = sample_plant.same_as(others[rng.below(others.size)], asked.destination_id, asked.hold)
  }

  sent
}

pub fn random_destinations(edit rng: random.Rng) -> List<Int> {
  random_takes(edit rng).map(wanted => wanted.destination_id)
}

// It's about one category, one level, or both.
pub fn random_ban(edit rng: random.Rng) -> Ban {
  (category, level) = (rng.choice(Category.all), rng.choice(Level.all))
  match rng.below(6) {
    0 => Ban { category, level: none }
    1 => Ban { category: none, level }
    else => Ban { category, level }
  }
}
