// Does a salvo's long computing on another thread. On the request's own, a slow salvo would hold up
// every call on its core.
import cores
import error
import tasks
import ./holds { Holds }
import ./planning { Plan, Rule }
import ./wiring { Crosspoints, Take, Wiring }

pub const cpu_limit = 5s

// Fails with 503 if the call runs out of time first.
pub inline fn compute<R: Copy + Owned, E: Copy>(work: pure fn() -> R fails E) -> R {
  cores.compute(work) else fail error.unavailable("a salvo wasn't worked out in time")
}

// Runs `planning.plan`, and fails with 500 if that needs more than `cpu_limit`.
pub fn plan(
  plant: Wiring,
  before: Crosspoints,
  held: Holds,
  panel_id: Int,
  rules: [Rule],
  takes: [Take],
) -> Plan {
  proved require plant.are_plain(takes)
  claim if succeeds {
    planning.plan(plant, before, held, panel_id, rules, takes) returns planned
      and identical(result, planned)
  }

  claim if succeeds {
    result.changes.all_distinct(change => change.destination_id) and every wanted in takes {
      plant.origin(result.after, wanted.destination_id) == wanted.source_id
    }
  }

  // The request's own limit doesn't stop work that's done aside.
  tasks.isolated(
    limits: tasks.Limits { cpu: :total(cpu_limit) },
    () => compute(() => planning.plan(plant, before, held, panel_id, rules, takes)),
  ) catch tasks.StopReport(report) {
    if report.reason is not :cpu { panic("the planner stopped: {report}") }
    fail error.with_client_message(
      error.new(500, "a salvo needs too much CPU time"),
      "this needs more CPU time than a salvo may have",
    )
  }
}
