// Ways to make calls overlap. Computing takes no time in a scene, so a lock that the scene keeps in
// the database stands in for a slow salvo, or for another copy of the server.
import sql
import tasks
import server/db
import server/scenarios { Reply, TestClient, wait }
import server/test_db
import /src/wiring { SentTake }
import ./requests { send_pairs, send_take }

pub const db_lock_time = 2s

// Keeps a lock of the database's for this long, and then makes the writes in the same transaction.
pub fn keep_db_lock(lock: sql.Statement, time: Duration, writes: [sql.Statement] = []) {
  var database_of_scene = test_db.of_scene()
  database_of_scene.idle_transaction_timeout = none
  with db.Pool = db.new_pool(), db.Db = database_of_scene {
    db.transaction_no_retry(tx => {
      _ = tx.execute_and_count(lock)
      wait(time)
      for write in writes { tx.execute(write) }
    })
  }
}

// Holds `first` up at this lock of the database's, and starts `second` while it's waiting there.
pub fn overlap<A: Owned, B: Owned>(
  lock: sql.Statement,
  first: concurrent fn() -> A,
  second: concurrent fn() -> B,
  time: Duration = db_lock_time,
) -> (A, B) {
  (_, a, b) = tasks.all(
    () => keep_db_lock(lock, time),
    () => {
      wait(500ms)
      first()
    },
    () => {
      wait(1s)
      second()
    },
  )

  (a, b)
}

// Sends a salvo, and calls `meanwhile` at the same time. Each of their calls to the database is
// held up in some run, so that the other can overtake it there.
pub fn race<T: Owned>(
  panel: TestClient,
  pairs: [(Int, Int)],
  meanwhile: concurrent fn() -> T,
) -> (Reply, T) {
  simulate(only: [:slow], () => tasks.all(() => send_pairs(panel, pairs), meanwhile))
}

// Sends each a little after the last, without waiting for its reply. Returns their statuses.
pub fn in_order(calls: [(TestClient, SentTake)]) -> List<Int> {
  tasks.map_index(calls.size, i => {
    wait(100ms * i)
    send_take(calls[i].0, calls[i].1).status()
  })
}
