import ./counter { Counter, max_total }
import ./fixtures { small_dump }

test "the totals cover just the event types that are asked for" {
  expect totals(small_dump().ring, [0, 3]) == Totals { written: 5, retained: 3, lost: 2 }
  expect totals(small_dump().ring, []) == Totals {}
}

test "the most event types, each with a full counter, add up exactly" {
  full = Ring.restore(1, [], List.filled(65_535, Counter.new(max_total)))
  sums = totals(full, List.filled_by(65_535, event => Size(event)))
  expect "{sums.written}" == "18446462598732775425" and sums.lost == sums.written
}
