import ./counter { Counter, max_total }
import ./dump { Dump }
import ./fixtures {
  Event, UntimedWrites, dump_after, ten_writes, ten_writes_with_room, usual_events,
}

fn coverage_of(dump: Dump) -> List<Coverage> {
  by_rank(dump.events, dump.ring, dump.gets_warning())
}

test "each severity adds up its event types, and is complete from its first retained entry" {
  rows = coverage_of(ten_writes())
  expect rows.map(row => "{row.written} {row.lost} {row.slots_needed}")
    == ["1 1 10", "2 2 9", "4 1 7", "3 0 3"]
  expect rows.map(row => row.first_retained) == [none, none, 2, 0]
  expect rows.map(row => row.complete_from) == [:never, :never, :entry(2), :start]
}

test "under the warning, only a severity that lost nothing is known to be complete" {
  expect coverage_of(ten_writes_with_room()).map(row => row.complete_from)
    == [:unknown, :unknown, :unknown, :start]
}

test "a severity that was never written is complete, and a ring has at least one slot" {
  rows = coverage_of(dump_after(4, [(1s, :tick), (2s, :tick)]))
  expect rows.all(row => row.complete_from is :start)
  expect rows.map(row => row.slots_needed) == [2, 1, 1, 1]
}

test "the most event types, each with a full counter, add up exactly" {
  types = List.filled(65_535, EventType { name: "brownout", severity: :fault })
  rows = by_rank(types, Ring.restore(1, [], List.filled(65_535, Counter.new(max_total))), true)
  expect "{rows[3].written}" == "18446462598732775425" and rows[3].lost == rows[3].written
  expect rows.all(row => row.slots_needed == rows[3].written)
}

test "the slots needed are those of the smallest ring that loses nothing so severe" (
  events: UntimedWrites,
  severity: Severity,
) {
  writes: List<(Duration, Event)> = events.map(event => (0s, event))
  needed = coverage_of(dump_after(3, writes))[Int(severity)].slots_needed
  for slots in 1..=21 {
    tallies = dump_after(slots, writes).ring.tallies
    loses = usual_events.any(
      event => Int(event.severity) >= Int(severity) and tallies[Int(event)].lost > 0
    )
    expect loses == (slots < needed)
  }
}
