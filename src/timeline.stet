// Finds rows by their times. The rows are in write order, and the clock can go back, so their times
// may not be sorted.
import ./entry { Boot, Entry, Time }

// How far one key press moves, from the shortest to the longest.
pub table Step | ms: Int    | title: Str {
  second       | 1000       | "1s"
  ten_seconds  | 10_000     | "10s"
  minute       | 60_000     | "1m"
  ten_minutes  | 600_000    | "10m"
  hour         | 3_600_000  | "1h"
  day          | 86_400_000 | "1d"
}

pub fn Step.next(self) -> Step { Step.all[(Int(self) + 1) % Step.all.size] }

fn is_a_step_away(a: Entry, b: Entry, step: Step) -> Bool { (a.time - b.time).abs() >= step.ms }

spec fn gap(rows: [Entry], a: Int, b: Int) -> Int {
  require 0 <= a < rows.size, 0 <= b < rows.size

  max(rows[a].time, rows[b].time) - min(rows[a].time, rows[b].time)
}

// Returns the next row that's at least a step away in time, or else the last row.
pub fn later(rows: [Entry], from: Size, step: Step) -> Size {
  require from < rows.size
  claim from <= result < rows.size
  claim result == rows.size - 1 or gap(rows, from, result) >= step.ms
  claim every skipped in from..result { gap(rows, from, skipped) < step.ms }

  // The key never gets stuck, even where the clock stood still or went back.
  claim result > from or from == rows.size - 1

  ahead =
    rows[from..].find_where(row => is_a_step_away(row, rows[from], step)) else return rows.size - 1
  from + ahead
}

// Returns the previous row that's at least a step away in time, or else the first row.
pub fn earlier(rows: [Entry], from: Size, step: Step) -> Size {
  require from < rows.size
  claim result < from or result == 0
  claim result == 0 or gap(rows, from, result) >= step.ms
  claim every skipped in result + 1..from { gap(rows, from, skipped) < step.ms }

  rows[..from].find_last_where(row => is_a_step_away(row, rows[from], step)) else 0
}

// The row at `at` is the first of those in this boot that are closest to this time.
pub spec fn is_nearest(rows: [Entry], at: Int, boot: Int, time: Int) -> Bool {
  0 <= at < rows.size and rows[at].boot == boot and every other, row in rows {
    row.boot != boot
      or (rows[at].time - time).abs() < (row.time - time).abs()
      or ((rows[at].time - time).abs() == (row.time - time).abs() and at <= other)
  }
}

// The row at `at` is the nearest in the hidden entry's boot. If that has no rows, it's the last row
// of an earlier boot, or else the first row.
pub spec fn is_stand_in(rows: [Entry], at: Int, hidden: Entry) -> Bool {
  if rows.any(row => row.boot == hidden.boot) {
    is_nearest(rows, at, hidden.boot, hidden.time)
  } else {
    (at == 0 or (0 < at < rows.size and rows[at].boot < hidden.boot))
      and every later in at + 1..rows.size { rows[later].boot > hidden.boot }
  }
}

// Returns none if this boot has no rows. Times in different boots can't be compared.
pub fn nearest(rows: [Entry], boot: Boot, time: Time) -> Size? {
  claim (result is not none) == rows.any(row => row.boot == boot)
  claim if result is some(at) { is_nearest(rows, at, boot, time) }

  best = try rows.find_min_by(row => (row.boot != boot, (row.time - time).abs()))
  if rows[best].boot == boot { best } else { none }
}

// Returns the row to select while an entry is hidden, or 0 if there are no rows.
pub fn stand_in(rows: [Entry], hidden: Entry) -> Size {
  claim is_stand_in(rows, result, hidden)

  if nearest(rows, hidden.boot, hidden.time) is some(at) { return at }
  rows.find_last_where(row => row.boot < hidden.boot) else 0
}
