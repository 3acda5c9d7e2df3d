// Decides what a salvo does: which crosspoints it changes, or why it's refused. Nothing here
// changes anything, so a refusal at any take leaves them all as they were.
part expansion

import json { Json }
import ./conditions { Condition }
import ./holds { Hold, Holds }
import ./wiring { Crosspoints, PortPair, Take, TieLine, Unroutable, Wiring }

pub data Rule { id: Int, name: Text, forbids: Condition }

// The rule at `rule_at` of the panel's list stops the take at `position` from joining these ports.
pub data Breach {
  position: Int,
  rule_at: Int,
  verdict: Verdict,
  source_id: Int,
  destination_id: Int,
}

pub type Verdict = forbidden | undecided

// This hold stops the take at `position`.
pub data Held { position: Int, hold: Hold }

pub data Change { destination_id: Int, previous_source_id: Int?, source_id: Int }
pub Change is Json { writes_null = true }

pub data Plan { after: Crosspoints, changes: List<Change> }

// What a rule says of joining two ports, which is none if it can't be decided.
spec fn is_forbidden(plant: Wiring, rule: Rule, source_id: Int, destination_id: Int) -> Bool? {
  rule.forbids.matches(try plant.ports.get(source_id), try plant.ports.get(destination_id))
}

spec fn allows(plant: Wiring, rules: [Rule], source_id: Int, destination_id: Int) -> Bool {
  every rule in rules {
    is_forbidden(plant, rule, source_id, destination_id) == some(false)
  }
}

// Whether the rules allow each take from end to end.
spec fn allows_each(plant: Wiring, rules: [Rule], takes: [Take]) -> Bool {
  every wanted in takes {
    allows(plant, rules, wanted.source_id, wanted.destination_id)
  }
}

spec fn allows_pairs(plant: Wiring, rules: [Rule], pairs: [PortPair]) -> Bool {
  every pair in pairs { allows(plant, rules, pair.source_id, pair.destination_id) }
}

spec fn is_real(breach: Breach, plant: Wiring, rules: [Rule]) -> Bool {
  rules.get(breach.rule_at) is some(rule)
    and is_forbidden(plant, rule, breach.source_id, breach.destination_id) == match breach.verdict {
      :forbidden => some(true)
      :undecided => none
    }
}

spec fn Breach.is_about(self, source_id: Int, destination_id: Int) -> Bool {
  @source_id == source_id and @destination_id == destination_id
}

// The breach is about the named take's own two ports. No rule stops an earlier take's, and no older
// rule stops these.
spec fn is_first_on_a_take(breach: Breach, plant: Wiring, rules: [Rule], takes: [Take]) -> Bool {
  is_real(breach, plant, rules)
    and takes.get(breach.position) is some(wanted)
    and breach.is_about(wanted.source_id, wanted.destination_id)
    and allows_each(plant, rules, takes[..breach.position])
    and allows(plant, rules[..breach.rule_at], wanted.source_id, wanted.destination_id)
}

// Whether the take's destination already shows its source, with no tie-line to get or give up.
spec fn changes_nothing(plant: Wiring, before: Crosspoints, rules: [Rule], wanted: Take) -> Bool {
  plant.origin(before, wanted.destination_id) == wanted.source_id
    and if plant.line_feeding(before, wanted.destination_id) is none {
      plant.link_of_take(wanted).0 == plant.link_of_take(wanted).1
    } else {
      is_suited(plant, rules, before, wanted)
    }
}

spec fn holds_allow(
  plant: Wiring,
  before: Crosspoints,
  held: Holds,
  panel_id: Int,
  rules: [Rule],
  takes: [Take],
) -> Bool {
  every wanted in takes {
    if held.get(wanted.destination_id) is some(hold) {
      if changes_nothing(plant, before, rules, wanted) {
        hold.panel_id == panel_id or wanted.hold is none
      } else {
        hold.panel_id == panel_id and hold.mode is :protect
      }
    }
  }
}

// The refusal has the hold that stops the named take, and none stops an earlier take.
spec fn is_first_held(
  refusal: Held,
  plant: Wiring,
  before: Crosspoints,
  held: Holds,
  panel_id: Int,
  rules: [Rule],
  takes: [Take],
) -> Bool {
  takes.get(refusal.position) is some(wanted)
    and held.get(wanted.destination_id) == refusal.hold
    and not holds_allow(plant, before, held, panel_id, rules, [wanted])
    and holds_allow(plant, before, held, panel_id, rules, takes[..refusal.position])
}

// Whether this destination's crosspoint is as it was, and so is the one at its tie-line's far end.
spec fn keeps_route(plant: Wiring, before: Crosspoints, after: Crosspoints, id: Int) -> Bool {
  after.get(id) == before.get(id)
    and if plant.line_feeding(before, id) is some(line) {
      after.get(line.destination_id) == before.get(line.destination_id)
    }
}

// There's one change for each crosspoint that differs, with its old and new sources, and no other.
spec fn lists_the_differences(changes: [Change], before: Crosspoints, after: Crosspoints) -> Bool {
  (every id: Int {
    changes.count(change => change.destination_id == id)
      == if before.get(id) == after.get(id) { 0 } else { 1 }
  })
    and (every change in changes {
      before.get(change.destination_id) == change.previous_source_id
        and after.get(change.destination_id) == change.source_id
    })
}

// The takes come from `Wiring.resolve`, which has refused any bad port. The failures are listed so
// that no refusal can be added that the claims don't cover.
pub fn plan(
  plant: Wiring,
  before: Crosspoints,
  held: Holds,
  panel_id: Int,
  rules: [Rule],
  takes: [Take],
) -> Plan fails Unroutable | Breach | Held {
  require not plant.has_shared_line(before)
  proved require plant.are_plain(takes)

  // No tie-line is used by two routes.
  claim if succeeds { plant.shares_no_line(result.after) }

  // No crosspoint spans routers, so a take that does goes by a tie-line.
  claim if succeeds { plant.switches_within_routers(before, result.after) }

  // Every take is made, and nobody else's picture changes.
  claim if succeeds {
    every wanted in takes {
      plant.origin(result.after, wanted.destination_id) == wanted.source_id
    }
  }

  claim if succeeds {
    every id: Int {
      wiring.names(takes, id)
        or plant.feeds_a_line(id)
        or plant.origin(result.after, id) == plant.origin(before, id)
    }
  }

  // The rules allow each take from end to end, and each crosspoint that changes.
  claim if succeeds {
    every wanted in takes {
      allows(plant, rules, wanted.source_id, wanted.destination_id)
    }
  }

  claim if succeeds {
    every id, source_id in result.after {
      before.get(id) == source_id or allows(plant, rules, source_id, id)
    }
  }

  // They allow both of a tie-line's crosspoints too, even one that stays as it was.
  claim if succeeds {
    every wanted in takes {
      if result.after.get(wanted.destination_id) is some(near)
          and plant.tie_lines.get(near) is some(line) {
        allows(plant, rules, wanted.source_id, line.destination_id)
          and allows(plant, rules, near, wanted.destination_id)
      }
    }
  }

  // A destination keeps a tie-line that suits its new take.
  claim if succeeds {
    every wanted in takes { has_a_fit_line(plant, rules, before, result.after, wanted) }
  }

  // No crosspoint of a held route changes, except by the holder's own take under `protect`. `held`
  // needn't have the holds that the takes don't name, since those routes are all left alone.
  claim if succeeds {
    every id: Int {
      plant.feeds_a_line(id)
        or keeps_route(plant, before, result.after, id)
        or (wiring.names(takes, id)
          and if held.get(id) is some(hold) { hold.panel_id == panel_id and hold.mode is :protect })
    }
  }

  // No hold is taken over.
  claim if succeeds {
    every wanted in takes {
      if wanted.hold is not none and held.get(wanted.destination_id) is some(hold) {
        hold.panel_id == panel_id
      }
    }
  }

  claim if succeeds { lists_the_differences(result.changes, before, result.after) }

  // Each refusal is true of the take that it names, and is the first in NOTES.md's order.
  claim if succeeds {
    holds_allow(plant, before, held, panel_id, rules, takes)
      and plant.has_enough_lines(before, takes)
  }

  claim if fails Held(refusal) {
    allows_each(plant, rules, takes)
      and is_first_held(refusal, plant, before, held, panel_id, rules, takes)
  }

  claim if fails Unroutable(refusal) {
    refusal.obstacle is :no_free_tie_line
      and allows_each(plant, rules, takes)
      and holds_allow(plant, before, held, panel_id, rules, takes)
      and plant.is_first_to_run_short(before, takes, refusal.position)
  }

  claim if fails Breach(breach) {
    if allows_each(plant, rules, takes) {
      holds_allow(plant, before, held, panel_id, rules, takes)
        and plant.has_enough_lines(before, takes)
        and any now: Crosspoints {
          is_left_without_a_line(breach, plant, rules, before, takes, now)
        }
    } else {
      is_first_on_a_take(breach, plant, rules, takes)
    }
  }

  // On one router this is the take's crosspoint. Across two it's the route from end to end, which
  // no single crosspoint shows, so without this a tie-line would be a way around a rule.
  for position, wanted in takes {
    invariant allows_each(plant, rules, takes[..position])

    if first_breach(plant, rules, position, [wanted.ends()]) is some(breach) { fail breach }
  }

  check_holds(plant, before, held, panel_id, rules, takes)
  plant.check_enough_lines(before, takes)
  after = expand(plant, before, rules, takes)
  Plan { changes: changes_between(before, after), after }
}

fn check_holds(
  plant: Wiring,
  before: Crosspoints,
  held: Holds,
  panel_id: Int,
  rules: [Rule],
  takes: [Take],
) {
  claim if succeeds { holds_allow(plant, before, held, panel_id, rules, takes) }
  claim if fails Held(refusal) {
    is_first_held(refusal, plant, before, held, panel_id, rules, takes)
  }

  for position, wanted in takes {
    hold = held.get(wanted.destination_id) else continue
    is_holder = hold.panel_id == panel_id
    if is_holder and hold.mode is :protect { continue }
    if (not is_holder and wanted.hold is not none)
        or disturbs(plant, before, rules, position, wanted) {
      fail Held { position, hold }
    }
  }
}

// Whether the take would change the source that its destination shows, or make that give up its
// tie-line, as it would one that this panel's rules don't allow.
fn disturbs(
  plant: Wiring,
  before: Crosspoints,
  rules: [Rule],
  position: Int,
  wanted: Take,
) -> Bool {
  claim result == not changes_nothing(plant, before, rules, wanted)

  line = plant.line_feeding(before, wanted.destination_id)
    else return plant.spans_routers(wanted) or before.get(wanted.destination_id) != wanted.source_id

  not plant.can_carry(line, wanted)
    or before.get(line.destination_id) != wanted.source_id
    or first_breach(plant, rules, position, by_way_of(line, wanted)) is not none
}

// Returns the oldest rule's objection to any of these pairs of ports.
fn first_breach(plant: Wiring, rules: [Rule], position: Int, pairs: [PortPair]) -> Breach? {
  claim (result is none) == allows_pairs(plant, rules, pairs)
  claim if result is some(breach) {
    is_real(breach, plant, rules)
      and breach.position == position
      and (any pair in pairs { breach.is_about(pair.source_id, pair.destination_id) })
      and allows_pairs(plant, rules[..breach.rule_at], pairs)
  }

  for rule_at, rule in rules {
    invariant allows_pairs(plant, rules[..rule_at], pairs)

    for pair in pairs {
      PortPair { source_id, destination_id } = pair
      verdict: Verdict = match rule.forbids.matches(
        plant.port(source_id),
        plant.port(destination_id),
      ) {
        some(false) => continue
        some(true) => :forbidden
        none => :undecided
      }

      return Breach { position, rule_at, verdict, source_id, destination_id }
    }
  }

  none
}

fn changes_between(before: Crosspoints, after: Crosspoints) -> List<Change> {
  proved require every id: Int {
    if before.has(id) { after.has(id) }
  }

  claim lists_the_differences(result, before, after)

  var changes = List<Change>()
  for destination_id, source_id in after {
    invariant every id: Int {
      changes.count(change => change.destination_id == id)
        == if _rest.has(id) or before.get(id) == after.get(id) { 0 } else { 1 }
    }

    invariant every change in changes {
      before.get(change.destination_id) == change.previous_source_id
        and after.get(change.destination_id) == change.source_id
    }

    previous_source_id = before.get(destination_id)
    if previous_source_id != source_id {
      changes.push(Change { destination_id, previous_source_id, source_id })
    }
  }

  changes
}
