// Names one entry, so that it can be found again when a filter or a replay has changed the rows.
import ./entry { Entry }

// Entries can be identical, as when an event is logged twice in one millisecond. A filter shows all
// of those or none, and a replay drops the oldest first, so they're told apart by counting from the
// newest.
pub data Anchor { entry: Entry, newer_copies: Size }

pub fn Anchor.new(rows: [Entry], row: Size) -> Anchor {
  require row < rows.size
  claim result.is_at(rows, row)

  Anchor { entry: rows[row], newer_copies: rows[row + 1..].count(other => other == rows[row]) }
}

pub spec fn Anchor.is_at(self, rows: [Entry], row: Int) -> Bool {
  0 <= row < rows.size
    and rows[row] == @entry
    and rows[row + 1..].count(other => other == @entry) == @newer_copies
}

// Returns the entry's row, or none if it isn't among these.
pub fn Anchor.find(self, rows: [Entry]) -> Size? {
  claim if result is some(row) { @is_at(rows, row) }
  claim every row in 0..rows.size {
    if @is_at(rows, row) { result == row }
  }

  var copies = 0
  for row, entry in reverse rows {
    invariant copies == rows[row..].count(other => other == @entry) and copies <= @newer_copies
    invariant every later in row..rows.size { not @is_at(rows, later) }

    if entry == @entry {
      if copies == @newer_copies { return row }
      copies += 1
    }
  }

  none
}
