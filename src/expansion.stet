// Gives each take that spans routers a tie-line that the panel's rules allow. It goes through the
// takes once, in order, and never tries another arrangement.
part of planning

// ## Terms for the claims

// Whether the line links the take's routers, and the rules allow both of its crosspoints.
spec fn suits(plant: Wiring, rules: [Rule], line: TieLine, wanted: Take) -> Bool {
  plant.link_of_line(line) == plant.link_of_take(wanted)
    and allows(plant, rules, wanted.source_id, line.destination_id)
    and allows(plant, rules, line.source_id, wanted.destination_id)
}

// Whether the take's destination is on a tie-line that suits it.
spec fn is_suited(plant: Wiring, rules: [Rule], crosspoints: Crosspoints, wanted: Take) -> Bool {
  plant.line_feeding(crosspoints, wanted.destination_id) is some(line)
    and suits(plant, rules, line, wanted)
}

// Whether the take's destination is on no tie-line, or on one that suits it. If the line that it
// had suits it, it's still on that.
spec fn has_a_fit_line(
  plant: Wiring,
  rules: [Rule],
  before: Crosspoints,
  now: Crosspoints,
  wanted: Take,
) -> Bool {
  line = plant.line_feeding(now, wanted.destination_id)
  (line is none or is_suited(plant, rules, now, wanted))
    and (not is_suited(plant, rules, before, wanted)
      or line == plant.line_feeding(before, wanted.destination_id))
}

// Whether the take spans routers, if its destination has gone onto a tie-line.
spec fn needs_its_line(plant: Wiring, before: Crosspoints, now: Crosspoints, wanted: Take) -> Bool {
  plant.line_feeding(now, wanted.destination_id) is none
    or now.get(wanted.destination_id) == before.get(wanted.destination_id)
    or plant.link_of_take(wanted).0 != plant.link_of_take(wanted).1
}

// Whether `now` has the takes' tie-lines as they may be once the first `done` have theirs. Each
// later take has only a line that it keeps.
spec fn is_partway(
  plant: Wiring,
  rules: [Rule],
  before: Crosspoints,
  takes: [Take],
  done: Int,
  now: Crosspoints,
) -> Bool {
  every i, wanted in takes {
    has_a_fit_line(plant, rules, before, now, wanted)
      and (i < done
        or is_suited(plant, rules, before, wanted)
        or not now.has(wanted.destination_id))
  }
}

// Whether no take has the line in `now`, and no destination that the salvo leaves alone is on it.
spec fn is_still_spare(
  line: TieLine,
  before: Crosspoints,
  takes: [Take],
  now: Crosspoints,
) -> Bool {
  (every wanted in takes { now.get(wanted.destination_id) != line.source_id })
    and (every id, source_id in before { source_id != line.source_id or wiring.names(takes, id) })
}

// The breach is about a crosspoint that the take would have by this line, and no older rule stops
// either of the two.
spec fn is_first_on_a_line(
  breach: Breach,
  plant: Wiring,
  rules: [Rule],
  line: TieLine,
  wanted: Take,
) -> Bool {
  is_real(breach, plant, rules)
    and (breach.is_about(wanted.source_id, line.destination_id)
      or breach.is_about(line.source_id, wanted.destination_id))
    and suits(plant, rules[..breach.rule_at], line, wanted)
}

// The named take spans routers and has no line to keep. Once the earlier takes have their lines, as
// in `now`, none that's still spare suits it, and the breach is about one of those.
spec fn is_left_without_a_line(
  breach: Breach,
  plant: Wiring,
  rules: [Rule],
  before: Crosspoints,
  takes: [Take],
  now: Crosspoints,
) -> Bool {
  takes.get(breach.position) is some(wanted)
    and plant.link_of_take(wanted).0 != plant.link_of_take(wanted).1
    and not is_suited(plant, rules, before, wanted)
    and is_partway(plant, rules, before, takes, breach.position, now)
    and (every _, line in plant.tie_lines {
      not (is_still_spare(line, before, takes, now) and suits(plant, rules, line, wanted))
    })
    and (any _, line in plant.tie_lines {
      is_still_spare(line, before, takes, now)
        and is_first_on_a_line(breach, plant, rules, line, wanted)
    })
}

// ## Choosing tie-lines

// Returns the crosspoints as they'd be after these takes, for which there are enough tie-lines.
fn expand(plant: Wiring, before: Crosspoints, rules: [Rule], takes: [Take]) -> Crosspoints {
  proved require plant.are_plain(takes) and plant.shares_no_line(before)
  claim if fails Breach(breach) {
    any now: Crosspoints {
      is_left_without_a_line(breach, plant, rules, before, takes, now)
    }
  }

  claim if succeeds {
    is_partway(plant, rules, before, takes, takes.size, result)
      and plant.shares_no_line(result)
      and plant.switches_within_routers(before, result)
  }

  claim if succeeds {
    every wanted in takes {
      plant.origin(result, wanted.destination_id) == wanted.source_id
    }
  }

  claim if succeeds {
    every id: Int {
      if before.has(id) { result.has(id) }
    }
  }

  claim if succeeds {
    every id: Int {
      wiring.names(takes, id)
        or plant.feeds_a_line(id)
        or plant.origin(result, id) == plant.origin(before, id)
    }
  }

  claim if succeeds {
    every id: Int {
      result.get(id) == before.get(id)
        or wiring.names(takes, id)
        or any wanted in takes { plant.passes(result, wanted.destination_id, id) }
    }
  }

  // Only a take that spans routers is given a line.
  claim if succeeds {
    every wanted in takes { needs_its_line(plant, before, result, wanted) }
  }

  var after = clear_unless_suited(plant, before, rules, takes)
  var spare = plant.idle_lines(after)
  for position, wanted in takes {
    // So a line from `spare` is never shared, and none is overlooked.
    invariant plant.are_idle(spare, after)
    invariant every _, line in plant.tie_lines {
      spare.has(line) == is_still_spare(line, before, takes, after)
    }

    invariant is_partway(plant, rules, before, takes, position, after)
    invariant every other in takes { needs_its_line(plant, before, after, other) }
    invariant plant.shares_no_line(after) and plant.switches_within_routers(before, after)
    invariant every i in 0..position {
      plant.origin(after, takes[i].destination_id) == takes[i].source_id
    }

    invariant every id: Int {
      if before.has(id) { after.has(id) or wiring.names(takes, id) }
    }

    invariant every id: Int {
      after.get(id) == before.get(id)
        or wiring.names(takes, id)
        or any i in 0..position { plant.passes(after, takes[i].destination_id, id) }
    }

    spec earlier = after
    spec spare_then = spare
    var line = plant.line_feeding(after, wanted.destination_id)
    prove has_a_fit_line(plant, rules, before, after, wanted)
    if line is none and plant.spans_routers(wanted) {
      at = find_line(plant, rules, spare, position, wanted) catch breach {
        prove is_left_without_a_line(breach, plant, rules, before, takes, after)
        fail breach
      }

      line = spare.remove(at)
    }

    prove if line is some(chosen) { suits(plant, rules, chosen, wanted) }
    prove every _, other in plant.tie_lines {
      spare.has(other) == (spare_then.has(other) and line != other)
    }

    plant.connect(edit after, wanted, line)

    // Only this take has moved, and only its line has stopped being spare.
    prove every i, other in takes {
      i == position or after.get(other.destination_id) == earlier.get(other.destination_id)
    }

    prove has_a_fit_line(plant, rules, before, after, wanted)
    prove every _, other in plant.tie_lines {
      is_still_spare(other, before, takes, after)
        == (is_still_spare(other, before, takes, earlier) and line != other)
    }
  }

  after
}

// Clears each destination that the takes name, unless it's on a tie-line that suits its new take.
fn clear_unless_suited(
  plant: Wiring,
  before: Crosspoints,
  rules: [Rule],
  takes: [Take],
) -> Crosspoints {
  proved require plant.are_plain(takes)
  claim every id: Int { wiring.names(takes, id) or result.get(id) == before.get(id) }
  claim every wanted in takes {
    result.get(wanted.destination_id)
      == if is_suited(plant, rules, before, wanted) {
        before.get(wanted.destination_id)
      } else {
        none
      }
  }

  var after = plant.clear_unless_linked(before, takes)
  spec linked = after
  for position, wanted in takes {
    invariant every id: Int { wiring.names(takes, id) or after.get(id) == before.get(id) }
    invariant every i, other in takes {
      after.get(other.destination_id)
        == if i >= position or is_suited(plant, rules, before, other) {
          linked.get(other.destination_id)
        } else {
          none
        }
    }

    line = plant.line_feeding(after, wanted.destination_id) else continue
    if first_breach(plant, rules, position, by_way_of(line, wanted)) is not none {
      _ = after.swap_remove(wanted.destination_id)
    }
  }

  after
}

// Returns the place of the first of these lines that suits the take. If none does, it fails with
// the rule that stops the first that links its routers.
fn find_line(plant: Wiring, rules: [Rule], lines: [TieLine], position: Int, wanted: Take) -> Int {
  claim if succeeds {
    lines.get(result) is some(found)
      and suits(plant, rules, found, wanted)
      and every line in lines[..result] { not suits(plant, rules, line, wanted) }
  }

  claim if fails Breach(breach) {
    breach.position == position
      and (every line in lines { not suits(plant, rules, line, wanted) })
      and any line in lines { is_first_on_a_line(breach, plant, rules, line, wanted) }
  }

  var breaches = List<Breach>()
  for at, line in lines {
    if not plant.can_carry(line, wanted) { continue }
    pairs = by_way_of(line, wanted)

    // A rule that stopped one line tends to stop others. Trying it first saves testing every rule
    // on every line for every take, which a large salvo hasn't the time for.
    if breaches.any(earlier => stops(plant, rules[earlier.rule_at], pairs)) { continue }
    breaches.push(first_breach(plant, rules, position, pairs) else return at)
  }

  fail breaches.first() else panic("a salvo with too few tie-lines has been refused")
}

// The take's two crosspoints, if it goes by this line.
fn by_way_of(line: TieLine, wanted: Take) -> [PortPair; 2] {
  [
    PortPair { source_id: wanted.source_id, destination_id: line.destination_id },
    PortPair { source_id: line.source_id, destination_id: wanted.destination_id },
  ]
}

fn stops(plant: Wiring, rule: Rule, pairs: [PortPair]) -> Bool {
  pairs.any(pair => {
    rule.forbids.matches(plant.port(pair.source_id), plant.port(pair.destination_id)) != some(false)
  })
}
