import ./entry { Severity }

// Each severity has an event type of its own, and an entry's time is its place in the batch.
fn writes(severities: [Severity]) -> List<Entry> {
  List.filled_by(severities.size, at => Entry {
    time: at,
    event: u16(Int(severities[at])),
    severity: severities[at],
  })
}

fn ring_after(capacity: Size, severities: [Severity]) -> Ring {
  var ring = Ring.new(capacity, 4)
  for entry in writes(severities) { ring.write(entry) }
  ring
}

fn times(ring: Ring) -> List<Int> { ring.entries.map(entry => Int(entry.time)) }

test "nothing is dropped while there's room" {
  expect times(ring_after(3, [:fault, :debug, :info])) == [0, 1, 2]
}

test "the oldest entry of the lowest severity goes first" {
  expect times(ring_after(4, [:fault, :info, :debug, :debug, :warning])) == [0, 1, 3, 4]
  expect times(ring_after(2, [:fault, :fault, :fault])) == [1, 2]
}

test "chatter doesn't overwrite a fault" {
  ring = ring_after(2, [:fault, :fault, :debug])
  expect times(ring) == [0, 1]
  expect ring.tallies[0] == Tally { written: Counter.new(1), lost: 1 }
}

test "the counts stay exact after a counter wraps" {
  ring = ring_after(3, List.filled(65_540, Severity.info))
  expect ring.tallies[1].written == Counter { low: 4, wraps: 1 }
  expect ring.tallies[1].lost == 65_537 and ring.tallies[1].retained() == 3
}

test "the ring holds the most severe writes, the newest first among equals" (
  capacity: u8,
  severities: List<Severity>,
) {
  best = writes(severities).sorted_by(entry => (entry.rank(), entry.time))
  expected = best.last_items(capacity % 12).sorted_by(entry => entry.time)
  expect ring_after(capacity % 12, severities).entries == expected
}

test "a batch leaves the same ring as its writes one at a time" (
  capacity: u8,
  earlier: List<Severity>,
  batch: List<Severity>,
) {
  var at_once = ring_after(capacity % 12, earlier), one_by_one = ring_after(capacity % 12, earlier)
  at_once.write_all(writes(batch))
  for entry in writes(batch) { one_by_one.write(entry) }
  expect at_once == one_by_one
}

test "one batch can wrap a counter twice" {
  var ring = ring_after(3, [:fault])
  ring.write_all(writes(List.filled(131_073, Severity.debug)))
  expect times(ring) == [0, 131_071, 131_072]
  expect ring.tallies[0] == Tally { written: Counter { low: 1, wraps: 2 }, lost: 131_071 }
}

test "a replay equals a smaller ring that saw every write" (
  capacity: u8,
  spare: u8,
  severities: List<Severity>,
) {
  larger = ring_after(capacity % 8 + spare % 8, severities)
  expect larger.replay(capacity % 8) == ring_after(capacity % 8, severities)
}

test "a replay carries the counts across a wrap" {
  severities = List.filled(65_538, Severity.info)
  expect ring_after(5, severities).replay(2) == ring_after(2, severities)
}
