fn boots_at(times: [Int]) -> List<Int> {
  var entries = times.map(time => Entry { time, event: 0, severity: :info })
  number(edit entries)
  entries.map(entry => Int(entry.boot))
}

test "a boot begins wherever the clock goes back, even by a millisecond" {
  expect boots_at([5, 9, 0, 7, 6, 8]) == [1, 1, 2, 2, 3, 3]
  expect boots_at([(1 << 48) - 1, 1, 0]) == [1, 2, 3]
}

test "a clock that stands still or goes forward begins no boot" {
  expect boots_at([0, 0, 3, 3, (1 << 48) - 1]) == [1, 1, 1, 1, 1]
  expect boots_at([]).is_empty()
}
