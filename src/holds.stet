// The holds that panels have on destinations. A hold is read and written under the lock of its
// destination's router.
import json { Json }
import sql { Row }
import server/db { Tx }
import ./access { Panel }
import ./wiring { Take }

// Under `protect` only the holder may disturb the destination, and under `lock` no panel may.
pub type Mode = protect | lock
pub Mode is Json
pub Mode is Row

pub type Reason = Text where 1 <= it.char_count() <= 100

// What a take asks for.
pub data Terms is Json { mode: Mode, reason: Reason? = none }

// `panel` is the holder's name.
pub data Hold {
  destination_id: Int,
  panel_id: Int,
  panel: Text,
  mode: Mode,
  reason: Text?,
  since: Moment,
}

pub Hold is Row
pub Hold is Json { writes_null = true }

// Each is under the id of its destination.
pub type Holds = Map<Int, Hold>

pub fn views() -> sql.Rows<Hold> {
  """
    select hold.*, panel.name as panel
    from {access.holds()} join {access.panel_names()} panel on panel.id = hold.panel_id
    """
}

pub fn load(edit tx: Tx, destination_ids: [Int]) -> Holds {
  rows = tx.all<Hold>("select * from {views()} hold where destination_id = any({destination_ids})")
  Map.of(rows, hold => (hold.destination_id, hold))
}

// ## Placing

data NewHold is Row { destination_id: Int, panel_id: Int, mode: Mode, reason: Text?, since: Moment }

// Saves the holds that these takes ask for, once their salvo has been accepted.
pub fn place(edit tx: Tx, panel: Panel, takes: [Take], now: Moment) {
  rows = takes.filter_map(wanted => {
    Terms { mode, reason } = try wanted.hold
    NewHold { destination_id: wanted.destination_id, panel_id: panel.id, mode, reason, since: now }
  })

  if rows.is_empty() { return }
  _ = tx.insert_all(
    panel.holds(),
    rows,
    on_conflict: "(destination_id) do update set mode = excluded.mode, reason = excluded.reason",
  )
}
