// The routes by which a panel sends takes.
import error
import json { Json }
import sql { Row }
import server/db { Tx }
import server/http { Body, Reply, Request, Response, SignedIn }
import server/verbs { Verbs }
import ./access { Panel }
import ./applying
import ./aside
import ./conditions
import ./holds { Hold }
import ./locking
import ./origins { Origins }
import ./panel_calls
import ./planning { Breach, Change, Held, Rule }
import ./turns
import ./wiring { PortPair, SentTake, Unroutable }

pub fn add_routes(edit router: http.Router<Text>) {
  // The largest salvo, under the most rules, needs more than a request usually gets. Its reasons
  // alone can come to 1.2 MB, since JSON may spell one character in 12 bytes.
  options = http.Options {
    ..access.panels_only,
    max_body: 1_572_864,
    cpu: aside.cpu_limit,
    time_limit: turns.time_limit,
  }

  router.with(options, group => {
    group.write("POST /takes", send_take)
    group.write("POST /salvos", send_salvo)
  })
}

type Takes = List<SentTake> where 1 <= it.size <= 1_000, "must have 1 to 1000 takes"
data Salvo is Json { takes: Takes }

fn send_take(caller: SignedIn<Text>, request: Request, body: Body, asked: SentTake) -> Response {
  send_salvo(caller, request, body, Salvo { takes: [asked] })
}

fn send_salvo(caller: SignedIn<Text>, request: Request, body: Body, salvo: Salvo) -> Response {
  claim before access.admit_panel(_, admitted) { admitted.id == caller.id }
  claim before judge_and_apply(_, _, given) { given.takes == salvo.takes }

  (port_ids, same_as_ids) = (wiring.port_ids(salvo.takes), wiring.same_as_ids(salvo.takes))
  panel_calls.serve(caller, request, body, port_ids, same_as_ids, turn => {
    // Only this kind of transaction may wait for another thread.
    db.transaction_no_retry(tx => {
      turn.answer(edit tx, (panel, same) => judge_and_apply(panel, edit same, salvo).respond())
    })
  })
}

fn judge_and_apply(panel: Panel, edit tx: Tx, salvo: Salvo) -> Outcome {
  claim before applying.apply_salvo(_, _, _, takes, _) { takes == salvo.takes }

  // A refusal is worded from the takes that were sent, and the sources that were found for them.
  claim before refusal_of(_, _, takes, shown) {
    takes == salvo.takes
      and last locking.lock_for_salvo returned found
      and identical(shown, found.shown)
  }

  // A panel is told of just the changes that were made, and is never refused once they have been.
  claim if succeeds {
    match result {
      :applied(receipt) => last applying.apply_salvo returned applied
        and receipt.salvo_id == applied.salvo_id
        and receipt.changes == applied.plan.changes
      :refused(_) => applying.apply_salvo never returned _
    }
  }

  rules = load_rules(panel, edit tx)
  locked = locking.lock_for_salvo(edit tx, salvo.takes)
  applied = applying.apply_salvo(edit tx, panel, rules, salvo.takes, locked) catch e {
    match e {
      Unroutable(unroutable) =>
        return :refused(explain_obstacle(unroutable, salvo.takes, locked.shown))
      Breach(breach) => return :refused(explain_breach(breach, salvo.takes, locked.shown, rules))
      Held(held) => return :refused(explain_hold(held, salvo.takes, locked.shown))
      error.Error(other) => fail other
    }
  }

  :applied(Receipt { salvo_id: applied.salvo_id, changes: applied.plan.changes })
}

data SavedRule is Row { id: Int, name: Text, forbids: Text }

fn saved_rules(panel: Panel, edit tx: Tx) -> List<SavedRule> {
  tx.all<SavedRule>("select * from {panel.rules()} order by id")
}

fn load_rules(panel: Panel, edit tx: Tx) -> List<Rule> {
  // No rule is skipped, even one that can't be read.
  claim if succeeds {
    last saved_rules(owner, _) returned rows
      and owner.id == panel.id
      and result.size == rows.size
      and every i, rule in result {
        rule.id == rows[i].id
          and rule.name == rows[i].name
          and conditions.parse(rows[i].forbids) returns condition
          and identical(rule.forbids, condition)
      }
  }

  saved_rules(panel, edit tx).map(saved => {
    forbids = conditions.parse(saved.forbids) catch _ { panic("a rule is read before it's saved") }
    Rule { id: saved.id, name: saved.name, forbids }
  })
}

// ## Replies

type Outcome = applied(Receipt) | refused(Refusal)

Outcome is Reply {
  fn respond(take self) -> Response {
    match self {
      :applied(receipt) => http.json(200, json.encode(receipt))
      :refused(refusal) => http.json(refusal.code.status, json.encode(refusal))
    }
  }
}

data Receipt is Json { salvo_id: Int, changes: List<Change> }

table Code             | status: u16 | meaning: Str {
  forbidden            | 403         | "is forbidden by"
  undecided            | 403         | "can't be decided by"
  held                 | 409         | "names a destination that's held"
  nothing_routed       | 409         | "asks for the same as a destination that has nothing routed to it"
  no_free_tie_line     | 409         | "spans routers that have no free tie-line between them"
  unknown_source       | 422         | "names a source that doesn't exist"
  unknown_destination  | 422         | "names a destination that doesn't exist"
  tie_line_port        | 422         | "names one end of a tie-line"
  repeated_destination | 422         | "names the same destination as an earlier take"
}

// `error` and `code` are as in the server's other failures. `checked` has the two ports that the
// rule was tested on, one of which may be the end of a tie-line.
data Refusal {
  error: Text,
  code: Code,
  refused_take: RefusedTake,
  rule: RuleName? = none,
  checked: PortPair? = none,
  hold: Hold? = none,
}

Refusal is Json { refused_take as "take" }

// `source_id` is null if a `same_as` found none. `same_as` is left out unless it was sent.
data RefusedTake { position: Int, source_id: Int??, same_as: Int?, destination_id: Int }
data RuleName { id: Int, name: Text }

spec fn Refusal.names_take(self, takes: [SentTake], shown: Origins, position: Int) -> Bool {
  takes.get(position) is some(asked)
    and @refused_take == RefusedTake {
      position,
      source_id: some(asked.stands_for(shown)),
      same_as: asked.same_as,
      destination_id: asked.destination_id,
    }
}

fn refusal_of(code: Code, position: Int, takes: [SentTake], shown: Origins) -> Refusal {
  SentTake { same_as, destination_id, .. } = takes[position]
  source_id = some(takes[position].source_in(shown))
  Refusal {
    error: "take {position} {code.meaning}",
    code,
    refused_take: RefusedTake { position, source_id, same_as, destination_id },
  }
}

fn explain_obstacle(unroutable: Unroutable, takes: [SentTake], shown: Origins) -> Refusal {
  claim result.names_take(takes, shown, unroutable.position)
    and result.code.name == unroutable.obstacle.name

  code: Code = match unroutable.obstacle {
    :unknown_source => :unknown_source
    :unknown_destination => :unknown_destination
    :tie_line_port => :tie_line_port
    :repeated_destination => :repeated_destination
    :nothing_routed => :nothing_routed
    :no_free_tie_line => :no_free_tie_line
  }

  refusal_of(code, unroutable.position, takes, shown)
}

fn explain_hold(held: Held, takes: [SentTake], shown: Origins) -> Refusal {
  claim result.names_take(takes, shown, held.position) and result.code is :held
  claim result.hold == held.hold

  Refusal { ..refusal_of(:held, held.position, takes, shown), hold: held.hold }
}

fn explain_breach(breach: Breach, takes: [SentTake], shown: Origins, rules: [Rule]) -> Refusal {
  claim result.names_take(takes, shown, breach.position) and result.code.name == breach.verdict.name
  claim rules.get(breach.rule_at) is some(broken)
    and result.rule == RuleName { id: broken.id, name: broken.name }
  claim result.checked
    == PortPair { source_id: breach.source_id, destination_id: breach.destination_id }

  code: Code = match breach.verdict {
    :forbidden => :forbidden
    :undecided => :undecided
  }

  rule = rules[breach.rule_at]
  var refusal = refusal_of(code, breach.position, takes, shown)
  refusal.error.add(" the rule \"{rule.name}\"")
  refusal.rule = RuleName { id: rule.id, name: rule.name }
  refusal.checked = PortPair { source_id: breach.source_id, destination_id: breach.destination_id }
  refusal
}
