// What the plant allows, whatever a panel's rules say: which ports a take may name, and whether
// there are enough tie-lines. Ports go by their ids, which are unique across routers.
import json { Json }
import sql { Row }
import ./holds { Terms }
import ./origins { Origins }
import ./ports { Kind, Port }

// What a panel asks for: to see this source at this destination, and perhaps to hold it there.
pub data Take { source_id: Int, destination_id: Int, hold: Terms? = none }

// Two ports that a rule is tested on: a take's own, or those of a crosspoint on its way.
pub data PortPair is Json { source_id: Int, destination_id: Int }

pub fn Take.ends(self) -> PortPair {
  PortPair { source_id: @source_id, destination_id: @destination_id }
}

// A take as it's sent. In place of a source, it may name a destination whose picture it wants.
pub data SentTake {
  source_id: Int? = none,
  same_as: Int? = none,
  destination_id: Int,
  hold: Terms? = none,
} where (source_id is none) != (same_as is none), "must have source_id or same_as, and not both"

pub SentTake is Json

pub fn SentTake.source_in(self, shown: Origins) -> Int? { @source_id else shown.get(try @same_as) }

pub fn same_as_ids(sent: [SentTake]) -> List<Int> { sent.filter_map(asked => asked.same_as) }

pub fn port_ids(sent: [SentTake]) -> List<Int> {
  sent.filter_map(asked => asked.source_id)
    + same_as_ids(sent)
    + sent.map(asked => asked.destination_id)
}

// The source that each destination is switched to, on its own router.
pub type Crosspoints = Map<Int, Int>

// A cable from a destination of one router to a source of another. It's in use while some
// destination is switched to that source, so there's no separate record of who holds it.
pub data TieLine { id: Int, destination_id: Int, source_id: Int }
pub TieLine is Row

// The ports that a salvo names, and its routers' tie-lines with the ports at their ends. A tie-line
// is under the id of its source, and the oldest is first.
pub data Wiring { ports: Map<Int, Port>, tie_lines: TieLines }

pub type TieLines = Map<Int, TieLine>
  where every source_id, line in it { line.source_id == source_id },
    every a, one in it {
      every b, other in it { a == b or one.destination_id != other.destination_id }
    }

// Why the take at `position` of a salvo can't be made, whatever the panel's rules are.
pub data Unroutable { position: Int, obstacle: Obstacle }

pub type Obstacle =
  | unknown_source
  | unknown_destination
  | tie_line_port
  | repeated_destination
  | nothing_routed
  | no_free_tie_line

pub fn Wiring.port(self, id: Int) -> read Port {
  @ports.get(id) else panic("a salvo's ports, and the ends of its tie-lines, are all loaded")
}

// Returns the tie-line that this destination is using.
pub fn Wiring.line_feeding(self, crosspoints: Crosspoints, destination_id: Int) -> TieLine? {
  @tie_lines.get(try crosspoints.get(destination_id))
}

// ## Terms for the claims

// The source that's seen at this destination, at the far end of its tie-line if it has one.
pub spec fn Wiring.origin(self, crosspoints: Crosspoints, destination_id: Int) -> Int? {
  source_id = try crosspoints.get(destination_id)
  line = @tie_lines.get(source_id) else return source_id
  crosspoints.get(line.destination_id)
}

pub spec fn Wiring.shares_no_line(self, crosspoints: Crosspoints) -> Bool {
  every a, one in crosspoints {
    every b, other in crosspoints {
      if one == other and @tie_lines.has(one) { a == b }
    }
  }
}

// Whether each crosspoint that's new or changed joins two ports of one router.
pub spec fn Wiring.switches_within_routers(self, before: Crosspoints, after: Crosspoints) -> Bool {
  every id, source_id in after {
    before.get(id) == source_id
      or (@ports.get(id) is some(port) and @ports.get(source_id)?.router_id == port.router_id)
  }
}

pub spec fn Wiring.feeds_a_line(self, destination_id: Int) -> Bool {
  any _, line in @tie_lines { line.destination_id == destination_id }
}

pub spec fn names(takes: [Take], destination_id: Int) -> Bool {
  any wanted in takes { wanted.destination_id == destination_id }
}

// Whether the route to `end_id` goes through this destination on its way.
pub spec fn Wiring.passes(
  self,
  crosspoints: Crosspoints,
  end_id: Int,
  destination_id: Int,
) -> Bool {
  crosspoints.get(end_id) is some(source_id)
    and @tie_lines.get(source_id) is some(line)
    and line.destination_id == destination_id
}

spec fn Wiring.has_port(self, id: Int, kind: Kind) -> Bool {
  @ports.get(id) is some(found) and found.kind == kind
}

spec fn Wiring.names_a_line(self, wanted: Take) -> Bool {
  @tie_lines.has(wanted.source_id) or @feeds_a_line(wanted.destination_id)
}

spec fn Wiring.is_plain(self, wanted: Take) -> Bool {
  @has_port(wanted.source_id, :source)
    and @has_port(wanted.destination_id, :destination)
    and not @names_a_line(wanted)
}

pub spec fn Wiring.are_plain(self, takes: [Take]) -> Bool {
  (every wanted in takes { @is_plain(wanted) })
    and (every i in 0..takes.size {
      every j in 0..i { takes[i].destination_id != takes[j].destination_id }
    })
}

// The source that was sent, or else the one that its `same_as` shows.
pub spec fn SentTake.stands_for(self, shown: Origins) -> Int? {
  if @same_as is some(id) { shown.get(id) } else { @source_id }
}

// Whether these are the takes that were sent, in order, each with the source that it stands for.
pub spec fn are_as_sent(takes: [Take], sent: [SentTake], shown: Origins) -> Bool {
  takes.size == sent.size and every i, wanted in takes {
    sent[i].stands_for(shown) == wanted.source_id
      and sent[i].destination_id == wanted.destination_id
      and sent[i].hold == wanted.hold
  }
}

spec fn Wiring.has_fault(self, asked: SentTake, shown: Origins, obstacle: Obstacle) -> Bool {
  match obstacle {
    :unknown_source => asked.stands_for(shown) is some(id) and not @has_port(id, :source)
    :unknown_destination => not @has_port(asked.destination_id, :destination)
      or (asked.same_as is some(id) and not @has_port(id, :destination))
    :tie_line_port => @feeds_a_line(asked.destination_id)
      or (asked.stands_for(shown) is some(source_id) and @tie_lines.has(source_id))
      or (asked.same_as is some(id) and @feeds_a_line(id))
    :repeated_destination | :nothing_routed | :no_free_tie_line => false
  }
}

spec fn Wiring.has_good_ports(self, asked: SentTake, shown: Origins) -> Bool {
  not @has_fault(asked, shown, :unknown_source)
    and not @has_fault(asked, shown, :unknown_destination)
    and not @has_fault(asked, shown, :tie_line_port)
}

spec fn Wiring.have_good_ports(self, sent: [SentTake], shown: Origins) -> Bool {
  (every asked in sent { @has_good_ports(asked, shown) })
    and (every i in 0..sent.size {
      every j in 0..i { sent[i].destination_id != sent[j].destination_id }
    })
}

// Whether the take's ports have the fault that the refusal says, and no earlier take's have any.
spec fn Wiring.is_first_bad_port(
  self,
  sent: [SentTake],
  shown: Origins,
  refusal: Unroutable,
) -> Bool {
  asked = sent.get(refusal.position) else return false
  earlier = sent[..refusal.position]
  @have_good_ports(earlier, shown)
    and if refusal.obstacle is :repeated_destination {
      any other in earlier { other.destination_id == asked.destination_id }
    } else {
      @has_fault(asked, shown, refusal.obstacle)
    }
}

spec fn is_first_unrouted(sent: [SentTake], shown: Origins, position: Int) -> Bool {
  sent.get(position) is some(asked)
    and asked.same_as is some(id)
    and not shown.has(id)
    and every earlier in sent[..position] { earlier.stands_for(shown) is not none }
}

// ## Terms for counting tie-lines

// The routers that a signal goes from and to.
pub type Link = (Int?, Int?)

spec fn Wiring.link(self, from_id: Int, to_id: Int) -> Link {
  (@ports.get(from_id)?.router_id, @ports.get(to_id)?.router_id)
}

pub spec fn Wiring.link_of_take(self, wanted: Take) -> Link {
  @link(wanted.source_id, wanted.destination_id)
}

pub spec fn Wiring.link_of_line(self, line: TieLine) -> Link {
  @link(line.destination_id, line.source_id)
}

// Whether the take's destination is on a tie-line from the new source's router.
spec fn Wiring.keeps_its_line(self, before: Crosspoints, wanted: Take) -> Bool {
  @line_feeding(before, wanted.destination_id) is some(line)
    and @link_of_line(line) == @link_of_take(wanted)
}

spec fn Wiring.needs_a_line(self, before: Crosspoints, wanted: Take) -> Bool {
  link = @link_of_take(wanted)
  link.0 != link.1 and not @keeps_its_line(before, wanted)
}

spec fn Wiring.gives_up(self, before: Crosspoints, takes: [Take], destination_id: Int) -> Bool {
  any wanted in takes {
    wanted.destination_id == destination_id and not @keeps_its_line(before, wanted)
  }
}

// Whether the line is idle, or one of the takes gives it up.
spec fn Wiring.is_spare(self, before: Crosspoints, takes: [Take], line: TieLine) -> Bool {
  every id, source_id in before { source_id != line.source_id or @gives_up(before, takes, id) }
}

spec fn Wiring.demand(self, before: Crosspoints, takes: [Take], link: Link) -> Int {
  takes.count(wanted => @needs_a_line(before, wanted) and @link_of_take(wanted) == link)
}

spec fn Wiring.count_on(self, lines: [TieLine], link: Link) -> Int {
  lines.count(line => @link_of_line(line) == link)
}

spec fn Wiring.supply(self, before: Crosspoints, takes: [Take], link: Link) -> Int {
  @count_on(@tie_lines.values().filter(line => @is_spare(before, takes, line)), link)
}

// Whether the take at `position` needs a tie-line, and earlier takes need all that are spare
// between its two routers.
spec fn Wiring.runs_short(self, before: Crosspoints, takes: [Take], position: Int) -> Bool {
  wanted = takes.get(position) else return false
  link = @link_of_take(wanted)
  @needs_a_line(before, wanted)
    and @demand(before, takes[..position], link) >= @supply(before, takes, link)
}

pub spec fn Wiring.has_enough_lines(self, before: Crosspoints, takes: [Take]) -> Bool {
  every position in 0..takes.size { not @runs_short(before, takes, position) }
}

pub spec fn Wiring.is_first_to_run_short(
  self,
  before: Crosspoints,
  takes: [Take],
  position: Int,
) -> Bool {
  @runs_short(before, takes, position)
    and every earlier in 0..position { not @runs_short(before, takes, earlier) }
}

pub spec fn Wiring.are_idle(self, lines: [TieLine], crosspoints: Crosspoints) -> Bool {
  lines.all_distinct(line => line.source_id)
    and (every line in lines { @tie_lines.get(line.source_id) == line })
    and (every line in lines {
      every _, source_id in crosspoints { source_id != line.source_id }
    })
}

// ## Checking ports

// Returns the takes with their sources. `shown` has what each `same_as` shows before the salvo.
pub fn Wiring.resolve(self, sent: [SentTake], shown: Origins) -> List<Take> fails Unroutable {
  claim if succeeds {
    are_as_sent(result, sent, shown) and @have_good_ports(sent, shown) and @are_plain(result)
  }

  // Each refusal is true of the take that it names, and a bad port comes before any other fault.
  claim if fails Unroutable(refusal) {
    if refusal.obstacle is :nothing_routed {
      @have_good_ports(sent, shown) and is_first_unrouted(sent, shown, refusal.position)
    } else {
      @is_first_bad_port(sent, shown, refusal)
    }
  }

  @check_ports(sent, shown)
  var takes = List<Take>()
  for position, asked in sent {
    invariant are_as_sent(takes, sent[..position], shown)

    source_id = asked.source_in(shown) else fail Unroutable { position, obstacle: :nothing_routed }
    takes.push(Take { source_id, destination_id: asked.destination_id, hold: asked.hold })
  }

  takes
}

// Fails unless each take goes from a source to a destination of its own, and neither is the end of
// a tie-line. A take that named one of those could join or replace another route's signal.
fn Wiring.check_ports(self, sent: [SentTake], shown: Origins) {
  claim if succeeds { @have_good_ports(sent, shown) }
  claim if fails Unroutable(refusal) { @is_first_bad_port(sent, shown, refusal) }

  var named = Set<Int>()
  for position, asked in sent {
    invariant @have_good_ports(sent[..position], shown)
    invariant every id: Int {
      named.has(id) == any other in sent[..position] { other.destination_id == id }
    }

    if @obstacle_to(asked, shown) is some(obstacle) { fail Unroutable { position, obstacle } }
    if named.has(asked.destination_id) {
      fail Unroutable { position, obstacle: :repeated_destination }
    }

    named.add(asked.destination_id)
  }
}

fn Wiring.obstacle_to(self, asked: SentTake, shown: Origins) -> Obstacle? {
  SentTake { same_as, destination_id, .. } = asked
  source_id = asked.source_in(shown)
  if same_as is some(id) and not @is_a(:destination, id) { return :unknown_destination }
  if source_id is some(id) and not @is_a(:source, id) { return :unknown_source }
  if not @is_a(:destination, destination_id) { return :unknown_destination }

  if source_id is some(id) and @tie_lines.has(id) { return :tie_line_port }
  if @starts_a_line(destination_id) { return :tie_line_port }
  if same_as is some(id) and @starts_a_line(id) { return :tie_line_port }
  none
}

fn Wiring.is_a(self, kind: Kind, id: Int) -> Bool { @ports.get(id)?.kind == kind }

fn Wiring.starts_a_line(self, destination_id: Int) -> Bool {
  @tie_lines.any((_, line) => line.destination_id == destination_id)
}

// ## Counting tie-lines

pub fn Wiring.has_shared_line(self, crosspoints: Crosspoints) -> Bool {
  claim result == not @shares_no_line(crosspoints)

  var users = Map<Int, Int>()
  for destination_id, source_id in crosspoints {
    invariant every id, source in crosspoints {
      _rest.has(id) or not @tie_lines.has(source) or users.get(source) == id
    }

    invariant every source, id in users { crosspoints.get(id) == source and not _rest.has(id) }

    if not @tie_lines.has(source_id) { continue }
    if users.has(source_id) { return true }
    users[source_id] = destination_id
  }

  false
}

// Fails if some take would be left without a tie-line, even if any line would do for any take.
pub fn Wiring.check_enough_lines(self, before: Crosspoints, takes: [Take]) {
  proved require @are_plain(takes)
  claim if succeeds { @has_enough_lines(before, takes) }
  claim if fails Unroutable(refusal) {
    refusal.obstacle is :no_free_tie_line
      and @is_first_to_run_short(before, takes, refusal.position)
  }

  cleared = @clear_unless_linked(before, takes)
  var spare = @idle_lines(cleared)
  prove every line in @tie_lines.values() {
    @is_spare(before, takes, line) == not cleared.values().has(line.source_id)
  }

  for position, wanted in takes {
    // Each line that was spare still is, or has gone to an earlier take that needed one.
    invariant every link: Link {
      @count_on(spare, link) + @demand(before, takes[..position], link)
        == @supply(before, takes, link)
    }

    invariant every i in 0..position { not @runs_short(before, takes, i) }

    if not @spans_routers(wanted) or @line_kept_by(before, wanted) is not none { continue }
    if not @take_spare_line(edit spare, wanted) {
      fail Unroutable { position, obstacle: :no_free_tie_line }
    }
  }
}

// Returns false if none of them links the take's routers.
fn Wiring.take_spare_line(self, edit spare: List<TieLine>, wanted: Take) -> Bool {
  claim result == (@count_on(old spare, @link_of_take(wanted)) > 0)
  claim every link: Link {
    @count_on(spare, link)
      == @count_on(old spare, link) - Int(result and link == @link_of_take(wanted))
  }

  _ = spare.remove(spare.find_where(line => @can_carry(line, wanted)) else return false)
  true
}

// Clears each destination that the takes name, unless it's on a tie-line from its new source's
// router. A salvo's takes happen together, so a line that one gives up is free for any other.
pub fn Wiring.clear_unless_linked(self, before: Crosspoints, takes: [Take]) -> Crosspoints {
  proved require @are_plain(takes)
  claim every id: Int {
    result.get(id) == if @gives_up(before, takes, id) { none } else { before.get(id) }
  }

  var after = copy before
  for wanted in takes {
    if @line_kept_by(before, wanted) is none { _ = after.swap_remove(wanted.destination_id) }
  }

  after
}

// A destination stays on its tie-line if that can carry its new source, unless a rule objects.
fn Wiring.line_kept_by(self, crosspoints: Crosspoints, wanted: Take) -> TieLine? {
  line = try @line_feeding(crosspoints, wanted.destination_id)
  if @can_carry(line, wanted) { line } else { none }
}

// Returns the tie-lines that no destination is switched to, oldest first.
pub fn Wiring.idle_lines(self, crosspoints: Crosspoints) -> List<TieLine> {
  claim @are_idle(result, crosspoints)
  claim result == @tie_lines.values().filter(line => not crosspoints.values().has(line.source_id))

  busy = Set.of(crosspoints.values())
  @tie_lines.values().filter(line => not busy.has(line.source_id))
}

// ## Connecting a take

// Makes the take's crosspoints. If it spans routers, `line` is the tie-line that it goes by.
pub fn Wiring.connect(self, edit crosspoints: Crosspoints, wanted: Take, line: TieLine?) {
  proved require @is_plain(wanted) and @shares_no_line(crosspoints)
  proved require if line is some(chosen) {
    @tie_lines.get(chosen.source_id) == chosen
      and @link_of_line(chosen) == @link_of_take(wanted)
      and every id, source_id in crosspoints {
        source_id != chosen.source_id or id == wanted.destination_id
      }
  } else {
    @link_of_take(wanted).0 == @link_of_take(wanted).1
  }

  claim @shares_no_line(crosspoints) and @switches_within_routers(old crosspoints, crosspoints)
  claim @line_feeding(crosspoints, wanted.destination_id) == line
  claim @origin(crosspoints, wanted.destination_id) == wanted.source_id
  claim every id: Int {
    id == wanted.destination_id
      or if id == line?.destination_id {
        crosspoints.get(id) == wanted.source_id
      } else {
        crosspoints.get(id) == (old crosspoints).get(id)
      }
  }

  claim every id: Int {
    if (old crosspoints).has(id) { crosspoints.has(id) }
  }

  claim every id: Int {
    id == wanted.destination_id
      or @feeds_a_line(id)
      or @origin(crosspoints, id) == @origin(old crosspoints, id)
  }

  claim every id: Int {
    crosspoints.get(id) == (old crosspoints).get(id)
      or id == wanted.destination_id
      or @passes(crosspoints, wanted.destination_id, id)
  }

  if line is some(chosen) {
    crosspoints[chosen.destination_id] = wanted.source_id
    crosspoints[wanted.destination_id] = chosen.source_id
  } else {
    crosspoints[wanted.destination_id] = wanted.source_id
  }
}

pub fn Wiring.spans_routers(self, wanted: Take) -> Bool {
  not @are_on_one_router(wanted.source_id, wanted.destination_id)
}

pub fn Wiring.can_carry(self, line: TieLine, wanted: Take) -> Bool {
  @are_on_one_router(wanted.source_id, line.destination_id)
    and @are_on_one_router(line.source_id, wanted.destination_id)
}

fn Wiring.are_on_one_router(self, source_id: Int, destination_id: Int) -> Bool {
  @port(source_id).router_id == @port(destination_id).router_id
}
