// Returns how many owners a table has room for.
pub fn rows_in(tally: Tally) -> Size { tally.rows.size }
