import random
import ./holds { Hold }
import ./model { Ban, Category, DrawnSalvo, Fault, Level, Model }
import ./ports { Port }
import ./sample_plant { as_sent, sample_lines, sample_wiring, takes_of }
import ./wiring { SentTake, Unroutable }

const no_program_on_air: Str = `source.category = "program" and destination.level = "transmitter"`

fn rules_of(texts: [Str]) -> List<Rule> {
  texts.map(text => Rule { id: 1, name: "A rule", forbids: conditions.parse(text) })
}

fn planned(rules: [Str], pairs: [(Int, Int)], before: [(Int, Int)] = []) -> List<Change> {
  start = plan(sample_wiring(), Map(), Map(), 1, [], takes_of(before)).after
  plan(sample_wiring(), start, Map(), 1, rules_of(rules), takes_of(pairs)).changes
}

test "only the crosspoints that differ are changes" {
  expect planned([], [(111, 121), (112, 122), (112, 221)], before: [(111, 121), (111, 221)])
      .sorted_by(change => change.destination_id)
    == [
      Change { destination_id: 122, previous_source_id: none, source_id: 112 },
      Change { destination_id: 127, previous_source_id: 111, source_id: 112 },
    ]
}

test "a refusal names the take and the rule" {
  expect planned(["false", no_program_on_air], [(111, 122), (212, 221), (111, 121)]) fails Breach {
    position: 2,
    rule_at: 1,
    verdict: :forbidden,
    source_id: 111,
    destination_id: 121,
  }
}

test "a rule that can't be decided refuses the salvo" {
  expect planned([no_program_on_air], [(113, 122)]).size == 1
  expect planned([no_program_on_air], [(113, 122), (113, 121)]) fails Breach {
    position: 1,
    rule_at: 0,
    verdict: :undecided,
    source_id: 113,
    destination_id: 121,
  }
}

test "a tie-line is no way around a rule" {
  expect planned([no_program_on_air], [(111, 221)]) fails Breach {
    verdict: :forbidden,
    source_id: 111,
    destination_id: 221,
    ..,
  }

  // Here the transmitter's own crosspoint wouldn't even change.
  expect planned([no_program_on_air], [(111, 221)], before: [(112, 221)]) fails Breach {
    verdict: :forbidden,
    source_id: 111,
    destination_id: 221,
    ..,
  }
}

test "the crosspoints at both ends of a tie-line are checked" {
  expect planned([`destination.level = "tie"`], [(112, 222)]) fails Breach {
    verdict: :forbidden,
    source_id: 112,
    destination_id: 127,
    ..,
  }

  expect planned([`source.category = "tie"`], [(112, 222)]) fails Breach {
    verdict: :forbidden,
    source_id: 217,
    destination_id: 222,
    ..,
  }
}

test "the oldest rule is named, whichever end of a tie-line it stops" {
  (arriving, leaving) = (`source.category = "tie"`, `destination.level = "tie"`)
  expect planned(each([arriving, leaving], [leaving, arriving]), [(112, 222)]) fails Breach {
    rule_at: 0,
    ..,
  }
}

test "a take is checked even if it would change nothing" {
  expect planned([no_program_on_air], [(111, 121)], before: [(111, 121)]) fails Breach { .. }
}

// ## A model
// It knows only which source each ordinary destination shows, and counts the tie-lines.

type OneToThree = Int where 1 <= it <= 3
data Pick { router: OneToThree, number: OneToThree }
data Salvo { first: (Pick, Pick), second: (Pick, Pick)?, third: (Pick, Pick)?, is_restricted: Bool }

fn Salvo.pairs(self) -> List<(Int, Int)> {
  picks: List<(Pick, Pick)?> = [@first, @second, @third]
  picks.filter_map(pick => pick).map(((source, destination)) => {
    (source.router * 100 + 10 + source.number, destination.router * 100 + 20 + destination.number)
  })
}

// Returns none if the salvo has to be refused.
fn model_after(shown: Map<Int, Int>, salvo: Salvo) -> Map<Int, Int>? {
  var next = copy shown
  for (source, destination) in salvo.pairs() {
    if salvo.pairs().count(pair => pair.1 == destination) > 1 { return none }
    if salvo.is_restricted and destination % 10 == 1 and source % 10 != 2 { return none }
    next[destination] = source
  }

  for destination, source in next {
    link = (source / 100, destination / 100)
    routes = next.count((to, from) => (from / 100, to / 100) == link)
    lines = sample_lines.count(line => (line.destination_id / 100, line.source_id / 100) == link)
    if link.0 != link.1 and routes > lines { return none }
  }

  next
}

// Follows each ordinary destination back to its source.
fn shown_by(crosspoints: Crosspoints) -> Map<Int, Int> {
  var shown = Map<Int, Int>()
  for destination, source in crosspoints {
    expect source / 100 == destination / 100
    if destination % 10 >= 7 { continue }
    line = sample_lines.first_where(each_line => each_line.source_id == source)
    shown[destination] = if line is some(used) { crosspoints[used.destination_id] } else { source }
  }

  shown
}

test "salvos are applied and refused as a plain model says" (salvos: List<Salvo>) {
  (plant, restrictions) = (sample_wiring(), rules_of([no_program_on_air]))
  var crosspoints = Crosspoints(), shown = Map<Int, Int>()
  for salvo in salvos {
    expected = model_after(shown, salvo)
    rules: [Rule] = if salvo.is_restricted { restrictions } else { [] }
    sent = as_sent(takes_of(salvo.pairs()))
    made = plan(plant, crosspoints, Map(), 1, rules, plant.resolve(sent, Map())) catch _ {
      expect expected is none
      continue
    }

    // Replaying the changes gives the new crosspoints, and each of them changes something.
    for change in made.changes {
      expect crosspoints.get(change.destination_id) == change.previous_source_id
      expect change.previous_source_id != change.source_id
      crosspoints[change.destination_id] = change.source_id
    }

    expect crosspoints == made.after
    shown = shown_by(crosspoints)
    expect expected == shown
    for line in sample_lines {
      expect crosspoints.count((_, source) => source == line.source_id) <= 1
    }
  }
}

// ## Which fault, and which tie-line

type Outcome = applied(Crosspoints) | refused(Fault)

fn outcome_of(
  plant: Wiring,
  before: Model,
  panel_id: Int,
  bans: [Ban],
  sent: [SentTake],
) -> Outcome {
  held = Map.of_pairs(
    before.held.map(
      (destination_id, holding) => (
        destination_id,
        Hold {
          destination_id,
          panel_id: holding.panel_id,
          panel: "A panel",
          mode: holding.terms.mode,
          reason: holding.terms.reason,
          since: Moment.epoch(),
        },
      )
    )
  )
  texts = bans.map(ban => ban.condition())
  rules = rules_of(texts.map(text => text[..]))
  shown = Map.of_pairs(wiring.same_as_ids(sent).filter_map(id => (id, try before.picture(id))))
  made = plan(
    plant,
    before.crosspoints,
    held,
    panel_id,
    rules,
    plant.resolve(sent, shown),
  ) catch e {
    return :refused(match e {
      Unroutable(it) => Fault { code: it.obstacle.name, position: it.position }
      Held(it) => Fault { code: "held", position: it.position }
      Breach(it) => Fault {
        code: it.verdict.name,
        position: it.position,
        rule_at: it.rule_at,
        checked: PortPair { source_id: it.source_id, destination_id: it.destination_id },
      }
    })
  }

  :applied(made.after)
}

type FewBans = List<Ban> where it.size <= 3

test "a salvo gets the tie-lines, or the one fault, that the model says" (
  salvos: List<(FewBans, DrawnSalvo)>,
) {
  var expected = Model()
  for (bans, drawn) in salvos {
    compare_with(edit expected, bans, as_sent(model.takes_in(drawn)))
  }
}

// The plant has the model's labels. A salvo that the rules refuse is then sent without them, to
// keep the tie-lines busy.
fn compare_with(edit expected: Model, bans: [Ban], takes: [SentTake], panel_id: Int = 1) {
  var plant = sample_wiring()
  for id in sample_plant.sample_port_ids() {
    plant.ports[id] = Port(sample_plant.labeled_port(id, expected.labels.get(id)))
  }

  for rules in [bans, []] {
    outcome = outcome_of(plant, expected, panel_id, rules, takes)
    expected = expected.after(panel_id, rules, takes) catch fault {
      expect outcome == :refused(fault)
      continue
    }

    expect outcome == :applied(expected.crosspoints)
  }
}

// Above, rules can't tell one line from another. Here each end of the two that lead from router 1
// to router 2 has any label or none, and every take wants one of them or gives one up.
test "however the rules tell tie-lines apart, a salvo gets the ones that the model says" (
  seed: u32,
) {
  var expected = Model(), rng = random.new(seed)
  for _ in 0..20 {
    for id in [127, 128, 217, 218] {
      at = rng.below(4)
      label = if id > 200 { Category.all.get(at)?.name } else { Level.all.get(at)?.name }
      if label is some(text) {
        expected.labels[id] = text
      } else {
        _ = expected.labels.swap_remove(id)
      }
    }

    var destinations: List<Int> = [221, 222, 223]
    rng.shuffle(edit destinations)
    takes = destinations[..1 + rng.below(3)].map(destination_id => Take {
      source_id: [111, 112, 212][rng.below(3)],
      destination_id,
    })

    bans = List.filled_by(1 + rng.below(2), _ => model.random_ban(edit rng))
    compare_with(edit expected, bans, as_sent(takes))
  }
}

// The older line from router 1 to router 2 has no labels, so many rules would move a route off it.
test "holds stop the takes that the model says, and no held route is ever switched" (seed: u32) {
  var expected = Model(), rng = random.new(seed)
  expected.labels.retain((id, _) => id is not 127 | 217)
  for _ in 0..40 {
    if rng.below(5) == 0 {
      _ = expected.release(none, model.random_destinations(edit rng)) catch _ { continue }
    }

    (before, panel_id) = (copy expected, 1 + rng.below(2))
    bans = List.filled_by(rng.below(2), _ => model.random_ban(edit rng))
    compare_with(edit expected, bans, as_sent(before.random_holds(edit rng)), panel_id)

    for id, holding in before.held {
      if holding.panel_id == panel_id and holding.terms.mode is :protect { continue }
      line = sample_lines.first_where(line => line.source_id == before.crosspoints[id])
      for step in [id, line?.destination_id else id] {
        expect expected.crosspoints[step] == before.crosspoints[step]
      }
    }
  }
}

test "takes with a same_as get the tie-lines, or the one fault, that the model says" (seed: u32) {
  var expected = Model(), rng = random.new(seed)
  for _ in 0..40 {
    _ = expected.release(none, model.random_destinations(edit rng)) catch _ { continue }
    bans = List.filled_by(rng.below(2), _ => model.random_ban(edit rng))
    sent = expected.random_same_as(edit rng)
    compare_with(edit expected, bans, sent, 1 + rng.below(2))
  }
}
