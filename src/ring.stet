// The device's event ring, which keeps its most severe entries and counts the ones that it loses.
part batch, batch_proof

import ./counter { Counter, Total }
import ./drop_rule { after_drop, after_write, after_writes, drop_after_write, next_to_drop }
import ./entry { Entry, rank_count }

// The counts for one event type.
pub data Tally { written: Counter = Counter {}, lost: Total = 0 }

pub fn Tally.retained(self) -> Int { @written.total() - @lost }

// `entries` is in write order, and `tallies` has an item for each event type.
pub type Ring {
  pub readonly capacity: Size,
  pub readonly entries: List<Entry>,
  pub readonly tallies: List<Tally>,
}
  claim @entries.size <= @capacity
  claim every entry in @entries { entry.event < @tallies.size }

  // For every event type, lost plus retained equals written.
  claim every event in 0..@tallies.size {
    @tallies[event].lost + @entries.count(entry => entry.event == event)
      == @tallies[event].written.total()
  }

pub fn Ring.new(capacity: Size, event_count: Size) -> Ring {
  Ring { capacity, entries: [], tallies: List.filled(event_count, Tally {}) }
}

// The ring holds more entries of this event type than its counter says were written.
pub data Undercounted { event: Size }

// Rebuilds a ring from what the device stores. Whatever was written and isn't there was lost.
pub fn Ring.restore(capacity: Size, take entries: List<Entry>, counters: [Counter]) -> Ring {
  require entries.size <= capacity, every entry in entries { entry.event < counters.size }
  claim fails == any event in 0..counters.size {
    (old entries).count(entry => entry.event == event) > counters[event].total()
  }

  claim if succeeds {
    result.capacity == capacity
      and result.entries == old entries
      and result.tallies.map(tally => tally.written) == counters
  }

  var retained = List.filled(counters.size, Size(0)), tallies = List<Tally>()
  for entry in entries { retained[entry.event] += 1 }
  prove every event in 0..counters.size {
    retained[event] == entries.count(entry => entry.event == event)
  }

  for event, written in counters {
    lost = Total.of(written.total() - retained[event]) else fail Undercounted { event }
    tallies.push(Tally { written, lost })
  }

  Ring { capacity, entries, tallies }
}

pub fn Ring.write(edit self, entry: Entry) {
  require entry.event < @tallies.size
  claim @capacity == old @capacity and @tallies.size == old @tallies.size
  claim @entries == after_write(old @entries, entry, @capacity)

  // The write is counted once, against its own event type.
  claim every event in 0..@tallies.size {
    @tallies[event].written.total()
      == (old @tallies)[event].written.total() + Int(event == entry.event)
  }

  // Nothing is lost to make room for something less severe.
  claim every earlier in old @entries { earlier.rank() <= entry.rank() or @entries.has(earlier) }

  @tallies[entry.event].written.add_one()
  @entries.push(entry)
  if @entries.size > @capacity {
    dropped = @entries.remove(oldest_of_lowest_severity(@entries))
    @tallies[dropped.event].lost += 1
  }
}

// Returns what a ring of this capacity would hold after the same writes. The lost writes are known
// only from the counters, but that's enough, since a smaller ring would have lost them too.
pub fn Ring.replay(self, capacity: Size) -> Ring {
  require capacity <= @capacity
  claim result.capacity == capacity and result.tallies.size == @tallies.size
  claim every event in 0..@tallies.size {
    result.tallies[event].written.total() == @tallies[event].written.total()
  }

  claim result.entries == after_writes([], @entries, capacity)

  // That holds whatever the lost writes were, and wherever they came among the others.
  claim every writes: [Entry] {
    if @entries == after_writes([], writes, @capacity) {
      result.entries == after_writes([], writes, capacity)
    }
  } by {
    drop_rule.lost_writes_dont_matter(writes, @capacity, capacity)
  }

  tallies = @tallies.map(tally => Tally { written: Counter.new(tally.lost), lost: tally.lost })
  var smaller = Ring { capacity, entries: [], tallies }
  smaller.write_all(@entries)
  smaller
}

fn oldest_of_lowest_severity(entries: [Entry]) -> Size {
  require not entries.is_empty()
  claim result == next_to_drop(entries)

  entries.find_min_by(entry => entry.rank()) else panic("there is at least one entry")
}
