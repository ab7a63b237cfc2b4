import ./boots

fn rows_at(seconds: [Int]) -> List<Entry> {
  seconds.map(second => Entry { time: second * 1000, event: 0, severity: :info })
}

test "a step stops at the first row that's far enough, or at the end" {
  rows = rows_at([0, 59, 60, 60, 500, 510])
  expect later(rows, 0, :minute) == 2 and later(rows, 2, :minute) == 4
  expect later(rows, 4, :minute) == 5 and later(rows, 5, :minute) == 5
  expect earlier(rows, 5, :minute) == 3 and earlier(rows, 3, :minute) == 0
  expect earlier(rows, 1, :minute) == 0 and earlier(rows, 0, :minute) == 0
}

test "a step doesn't skip over a restart of the clock" {
  rows = rows_at([9000, 9010, 1, 2, 9100])
  expect later(rows, 0, :minute) == 2 and earlier(rows, 3, :minute) == 1
}

test "the nearest row is found among unsorted times, and the first wins a tie" {
  rows = rows_at([50, 10, 30, 30])
  expect nearest(rows, 1, 0) == 1 and nearest(rows, 1, 31_000) == 2
  expect nearest(rows, 1, 40_000) == 0
}

test "a nearer row of another boot is passed over" {
  var rows = rows_at([50, 10, 30, 30])
  boots.number(edit rows)
  expect nearest(rows, 1, 10_000) == 0 and nearest(rows, 2, 50_000) == 2
  expect nearest(rows, 3, 0) is none
}

expect Step.day.next() == :second
