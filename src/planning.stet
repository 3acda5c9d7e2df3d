// Decides what a salvo does: which crosspoints it changes, or why it's refused. Nothing here
// changes anything, so a refusal at any take leaves them all as they were.
import json { Json }
import ./conditions { Condition }
import ./wiring { Crosspoints, Take, Wiring }

pub data Rule { id: Int, name: Text, forbids: Condition }

// The rule at `rule_at` of the panel's list stops the take at `position` from joining these ports.
pub data Breach {
  position: Int,
  rule_at: Int,
  verdict: Verdict,
  source_id: Int,
  destination_id: Int,
}

pub type Verdict = forbidden | undecided

pub data Change { destination_id: Int, previous_source_id: Int?, source_id: Int }
pub Change is Json { writes_null = true }

pub data Plan { after: Crosspoints, changes: List<Change> }

// Fails with an `Unroutable` or a `Breach`.
pub fn plan(plant: Wiring, before: Crosspoints, rules: [Rule], takes: [Take]) -> Plan {
  plant.check_takes(takes)

  // On one router this is the take's crosspoint. Across two it's the route from end to end, which
  // no single crosspoint shows, so without this a tie-line would be a way around a rule.
  for position, wanted in takes {
    check_pair(plant, rules, position, wanted.source_id, wanted.destination_id)
  }

  after = plant.expand(before, takes)
  for position, wanted in takes {
    line = plant.line_feeding(after, wanted.destination_id) else continue
    check_pair(plant, rules, position, wanted.source_id, line.destination_id)
    check_pair(plant, rules, position, line.source_id, wanted.destination_id)
  }

  Plan { changes: changes_between(before, after), after }
}

fn check_pair(plant: Wiring, rules: [Rule], position: Int, source_id: Int, destination_id: Int) {
  for rule_at, rule in rules {
    verdict: Verdict = match rule.forbids.matches(
      plant.port(source_id),
      plant.port(destination_id),
    ) {
      some(false) => continue
      some(true) => :forbidden
      none => :undecided
    }

    fail Breach { position, rule_at, verdict, source_id, destination_id }
  }
}

fn changes_between(before: Crosspoints, after: Crosspoints) -> List<Change> {
  var changes = List<Change>()
  for destination_id, source_id in after {
    previous_source_id = before.get(destination_id)
    if previous_source_id != source_id {
      changes.push(Change { destination_id, previous_source_id, source_id })
    }
  }

  changes
}
