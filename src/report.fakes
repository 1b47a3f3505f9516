import ./tally

// Returns how many owners a report's table has room for.
pub fn rows_in(report: Report) -> Size { tally.rows_in(report.tally) }
