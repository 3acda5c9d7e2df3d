// Reads what's been saved straight from the database.
import sql
import server/test_db

pub fn saved_pairs(query: Sql) -> List<(Int, Int)> {
  test_db.rows(query).map(cells => {
    numbers = cells.filter_map(cell => cell?.to_int())
    (numbers[0], numbers[1])
  })
}

// Each is a source and a destination, in order of destination.
pub fn crosspoints() -> List<(Int, Int)> {
  saved_pairs("select source_id, destination_id from crosspoint order by destination_id")
}

// Each entry's source and destination, oldest first.
pub fn logged() -> List<(Int, Int)> {
  saved_pairs("select source_id, destination_id from log_entry order by id")
}

// Each is a destination, a panel, a mode and any reason, as in "7 2 lock News".
pub fn holds_saved() -> List<Text> {
  test_db.rows("""
    select concat_ws(' ', destination_id, panel_id, mode, reason) from hold order by destination_id
    """)
    .filter_map(cells => cells[0])
}
