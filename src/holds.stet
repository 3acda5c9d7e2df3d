// The holds that panels have on destinations, and their history. Whatever acts on a hold reads and
// writes it under the lock of its destination's router.
import json { Json }
import sql { Row }
import server/db { Tx }
import ./access { Panel, Releaser, Who }
import ./wiring { Take }

// Under `protect` only the holder may disturb the destination, and under `lock` no panel may.
pub type Mode = protect | lock
pub Mode is Json
pub Mode is Row

pub type Reason = Text where 1 <= it.char_count() <= 100

// What a take asks for.
pub data Terms is Json { mode: Mode, reason: Reason? = none }

// `panel` is the holder's name.
pub data Hold {
  destination_id: Int,
  panel_id: Int,
  panel: Text,
  mode: Mode,
  reason: Text?,
  since: Moment,
}

pub Hold is Row
pub Hold is Json { writes_null = true }

// Each is under the id of its destination.
pub type Holds = Map<Int, Hold>

pub fn views() -> sql.Rows<Hold> {
  """
    select hold.*, panel.name as panel
    from {access.holds()} join {access.panel_names()} panel on panel.id = hold.panel_id
    """
}

pub fn load(edit tx: Tx, destination_ids: [Int]) -> Holds {
  rows = tx.all<Hold>("select * from {views()} hold where destination_id = any({destination_ids})")
  Map.of(rows, hold => (hold.destination_id, hold))
}

// ## History

pub type Action = placed | changed | released
pub Action is Json
pub Action is Row

// The mode and the reason are the hold's from then on, or its last ones if it was released.
data Entry is Row {
  action: Action,
  made_at: Moment,
  destination_id: Int,
  panel_id: Int,
  mode: Mode,
  reason: Text?,
  salvo_id: Int?,
  engineer: Text?,
}

// ## Placing

data NewHold is Row { destination_id: Int, panel_id: Int, mode: Mode, reason: Text?, since: Moment }

// Saves the holds that an accepted salvo asks for. `held` has those that it was judged by.
pub fn place(edit tx: Tx, panel: Panel, held: Holds, takes: [Take], salvo_id: Int, now: Moment) {
  entries = entries_for_salvo(held, panel.id, takes, salvo_id, now)
  if entries.is_empty() { return }

  rows = entries.map(entry => {
    Entry { destination_id, panel_id, mode, reason, .. } = entry
    NewHold { destination_id, panel_id, mode, reason, since: now }
  })

  _ = tx.insert_all(
    panel.holds(),
    rows,
    on_conflict: "(destination_id) do update set mode = excluded.mode, reason = excluded.reason",
  )
  _ = tx.insert_all(panel.history_to_write(), entries)
}

spec fn is_news(held: Holds, wanted: Take) -> Bool {
  wanted.hold is some(terms)
    and not (held.get(wanted.destination_id) is some(hold)
      and hold.mode == terms.mode
      and hold.reason == terms.reason)
}

spec fn Entry.describes(self, held: Holds, wanted: Take) -> Bool {
  wanted.hold is some(terms)
    and @destination_id == wanted.destination_id
    and @mode == terms.mode
    and @reason == terms.reason
    and @action == if held.has(@destination_id) { Action.changed } else { Action.placed }
}

fn entries_for_salvo(
  held: Holds,
  panel_id: Int,
  takes: [Take],
  salvo_id: Int,
  made_at: Moment,
) -> List<Entry> {
  // Each take whose hold is new or differs has an entry, and there are no more than that.
  claim result.size == takes.count(wanted => is_news(held, wanted))
  claim every wanted in takes {
    if is_news(held, wanted) {
      any entry in result { entry.describes(held, wanted) }
    }
  }

  claim every entry in result {
    entry.panel_id == panel_id and entry.salvo_id == salvo_id and entry.engineer is none
  }

  takes.filter_map(wanted => {
    Terms { mode, reason } = try wanted.hold
    destination_id = wanted.destination_id
    action: Action = match held.get(destination_id) {
      none => :placed
      some(hold) if hold.mode == mode and hold.reason == reason => return none
      some(_) => :changed
    }

    Entry { action, made_at, destination_id, panel_id, mode, reason, salvo_id, engineer: none }
  })
}

// ## Releasing

// Another panel holds this destination.
pub data NotHolder { destination_id: Int }

// Frees those of these destinations that are held, and returns their ids in ascending order. The
// caller has locked their routers.
pub fn release(edit tx: Tx, releaser: Releaser, ids: [Int]) -> List<Int> {
  entries = entries_for_release(load(edit tx, ids), releaser.who, ids, Clock.now())
  freed = entries.map(entry => entry.destination_id)
  tx.execute("delete from {releaser.holds()} where destination_id = any({freed})")
  _ = tx.insert_all(releaser.history_to_write(), entries)
  freed
}

spec fn may_release(who: Who, held: Holds, id: Int) -> Bool {
  if who is :panel(panel_id) and held.get(id) is some(hold) { hold.panel_id == panel_id }
}

fn entries_for_release(held: Holds, who: Who, ids: [Int], made_at: Moment) -> List<Entry> {
  // Only a panel is refused, and just when it names another's hold. The first of those is given.
  claim succeeds == every id in ids { may_release(who, held, id) }
  claim if fails NotHolder(refusal) {
    any at in 0..ids.size {
      ids[at] == refusal.destination_id
        and not may_release(who, held, ids[at])
        and every id in ids[..at] { may_release(who, held, id) }
    }
  }

  // Each hold that's named has one entry, which says what it was and who released it.
  claim if succeeds {
    result.all_distinct(entry => entry.destination_id) and every id in ids {
      if held.has(id) {
        any entry in result { entry.destination_id == id }
      }
    }
  }

  claim if succeeds {
    every entry in result {
      ids.has(entry.destination_id)
        and held.get(entry.destination_id) is some(hold)
        and entry.action is :released
        and entry.panel_id == hold.panel_id
        and entry.mode == hold.mode
        and entry.reason == hold.reason
        and match who {
          :panel(id) => entry.panel_id == id and entry.engineer is none
          :engineer(name) => entry.engineer == name
        }
    }
  }

  if who is :panel(panel_id) {
    for id in ids {
      hold = held.get(id) else continue
      if hold.panel_id != panel_id { fail NotHolder { destination_id: id } }
    }
  }

  engineer: Text? = if who is :engineer(name) { name } else { none }
  held.keys().filter(id => ids.has(id)).sorted().map(destination_id => {
    Hold { panel_id, mode, reason, .. } = held[destination_id]
    Entry {
      action: :released,
      made_at,
      destination_id,
      panel_id,
      mode,
      reason,
      salvo_id: none,
      engineer,
    }
  })
}
