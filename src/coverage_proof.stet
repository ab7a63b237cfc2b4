// What a row of coverage has to say, and why its number of slots is the one that's needed.
// The highest rank is spelled out here, as 3, so that a slip in `highest_rank` can't change that.
part of coverage

// The writes of the first `events` event types whose ranks are from `lowest` to `highest`.
spec fn written_among(
  types: [EventType],
  ring: Ring,
  events: Int,
  lowest: Int,
  highest: Int,
) -> Int {
  require 0 <= events <= min(types.size, ring.tallies.size)

  range_list(0, events).sum(event => if lowest <= Int(types[event].severity) <= highest {
    ring.tallies[event].written.total()
  } else {
    0
  })
}

// The lost entries of the first `events` event types that have this rank.
spec fn lost_among(types: [EventType], ring: Ring, events: Int, rank: Int) -> Int {
  require 0 <= events <= min(types.size, ring.tallies.size)

  range_list(0, events)
    .sum(event => if Int(types[event].severity) == rank { ring.tallies[event].lost } else { 0 })
}

// `first` is the position of the first entry of this rank, or none if there's no such entry.
pub spec fn is_first_of_rank(entries: [Entry], first: Size?, rank: Int) -> Bool {
  if first is some(at) {
    at < entries.size
      and entries[at].rank() == rank
      and every before in 0..at { entries[before].rank() != rank }
  } else {
    every entry in entries { entry.rank() != rank }
  }
}

pub spec fn Coverage.is_of(
  self,
  types: [EventType],
  ring: Ring,
  gets_warning: Bool,
  rank: Int,
) -> Bool {
  types.size == ring.tallies.size
    and @written == written_among(types, ring, types.size, rank, rank)
    and @lost == lost_among(types, ring, types.size, rank)
    and @slots_needed == max(written_among(types, ring, types.size, rank, 3), 1)
    and is_first_of_rank(ring.entries, @first_retained, rank)
    and (@complete_from is :start) == (every event in 0..types.size {
      Int(types[event].severity) != rank or ring.tallies[event].lost == 0
    })
    and match @complete_from {
      :start => true
      :unknown => gets_warning
      :never => not gets_warning and @first_retained is none
      :entry(at) => not gets_warning and @first_retained == at
    }
}

// One of these event types has this rank, and has lost entries.
pub spec fn has_loss_among(types: [EventType], ring: Ring, events: [Size], rank: Int) -> Bool {
  require types.size == ring.tallies.size, every event in events { event < types.size }

  any event in events {
    Int(types[event].severity) == rank and ring.tallies[event].lost > 0
  }
}

// The ring's counters are those of these writes, and each write has its event type's severity.
pub spec fn has_counted(types: [EventType], ring: Ring, writes: [Entry]) -> Bool {
  types.size == ring.tallies.size
    and (every write in writes {
      write.event < types.size and write.severity == types[write.event].severity
    })
    and every event in 0..types.size {
      ring.tallies[event].written.total() == writes.count(write => write.event == event)
    }
}

// A ring keeps every write of this rank or above just if it has at least the slots needed.
pub proof fn slots_needed_is_least(
  row: Coverage,
  types: [EventType],
  ring: Ring,
  gets_warning: Bool,
  rank: Int,
  writes: [Entry],
  slots: Int,
) {
  require row.is_of(types, ring, gets_warning, rank), has_counted(types, ring, writes), slots >= 1
  claim (slots >= row.slots_needed)
    == (after_writes([], writes, slots).count(entry => entry.rank() >= rank)
      == writes.count(entry => entry.rank() >= rank))

  counters_add_up(types, ring, writes, types.size, rank)
  drop_rule.severe_writes_are_kept_first(writes, slots, rank)
}

proof fn counters_add_up(types: [EventType], ring: Ring, writes: [Entry], events: Int, rank: Int) {
  require has_counted(types, ring, writes), 0 <= events <= types.size
  claim written_among(types, ring, events, rank, 3)
    == writes.count(write => write.event < events and write.rank() >= rank)

  if events > 0 {
    counters_add_up(types, ring, writes, events - 1, rank)
    count_one_more(writes, events - 1, Int(types[events - 1].severity), rank)
  }
}

proof fn count_one_more(writes: [Entry], event: Int, its_rank: Int, rank: Int) {
  require every write in writes { write.event != event or write.rank() == its_rank }
  claim writes.count(write => write.event < event + 1 and write.rank() >= rank)
    == writes.count(write => write.event < event and write.rank() >= rank)
      + if its_rank >= rank { writes.count(write => write.event == event) } else { 0 }
}
