// Finds rows by their times. The rows are in write order, and the clock can go back, so their times
// may not be sorted.
import ./entry { Entry, Time }

// Returns the first of the rows that are closest to this time, or 0 if there are no rows.
pub fn nearest(rows: [Entry], time: Time) -> Size {
  claim result < rows.size or result == 0
  claim every row in rows { (rows[result].time - time).abs() <= (row.time - time).abs() }

  rows.find_min_by(row => (row.time - time).abs()) else 0
}
