// The rule for what a full ring drops, in the terms that claims use. Nothing here is compiled.
import ./boots
import ./entry { Entry }

// The entry at this position is the oldest of the lowest severity present.
pub spec fn is_next_to_drop(entries: [Entry], at: Int) -> Bool {
  0 <= at < entries.size
    and (every i in 0..entries.size { entries[at].rank() <= entries[i].rank() })
    and (every i in 0..at { entries[at].rank() < entries[i].rank() })
}

pub spec fn next_to_drop(entries: [Entry]) -> Int {
  claim entries.is_empty() or is_next_to_drop(entries, result)

  if entries.size <= 1 { return 0 }
  newest = entries.size - 1
  earlier = next_to_drop(entries[..newest])
  if entries[newest].rank() < entries[earlier].rank() { newest } else { earlier }
}

pub spec fn after_drop(entries: [Entry]) -> [Entry] {
  claim result.size == max(entries.size - 1, 0)

  if entries.is_empty() { entries } else { entries.without(next_to_drop(entries)) }
}

// The new entry counts as present, so it's the one dropped if all the others are more severe.
pub spec fn after_write(entries: [Entry], entry: Entry, capacity: Int) -> [Entry] {
  if entries.size < capacity { entries + [entry] } else { after_drop(entries + [entry]) }
}

pub spec fn after_writes(entries: [Entry], writes: [Entry], capacity: Int) -> [Entry] {
  newest = writes.last() else return entries
  after_write(after_writes(entries, writes[..writes.size - 1], capacity), newest, capacity)
}

// Where each entry that a ring keeps was among the writes. This tells identical writes apart.
pub spec fn positions_kept(writes: [Entry], capacity: Int) -> [Int] {
  claim result.size == after_writes([], writes, capacity).size
  claim every at, position in result {
    0 <= position < writes.size and writes[position] == after_writes([], writes, capacity)[at]
  }

  claim every at in 0..result.size {
    every before in 0..at { result[before] < result[at] }
  }

  newest = writes.last() else return []
  earlier = writes[..writes.size - 1]
  kept = after_writes([], earlier, capacity)
  positions = positions_kept(earlier, capacity) + [earlier.size]
  if kept.size < capacity { positions } else { positions.without(next_to_drop(kept + [newest])) }
}

pub spec fn is_lost(writes: [Entry], capacity: Int, position: Int) -> Bool {
  0 <= position < writes.size and not positions_kept(writes, capacity).has(position)
}

// A ring that holds `kept` is full, and has nothing less severe than this rank.
pub spec fn may_have_lost(kept: [Entry], capacity: Int, rank: Int) -> Bool {
  kept.size == capacity and every entry in kept { rank <= entry.rank() }
}

// A new entry is dropped only if it's less severe than all the others.
pub proof fn drop_after_write(entries: [Entry], entry: Entry) {
  claim after_drop(entries + [entry])
    == if entries.is_empty() or entry.rank() < entries[next_to_drop(entries)].rank() {
      entries
    } else {
      after_drop(entries) + [entry]
    }
}

// Whatever a ring has lost, a smaller one would have lost too. So it makes no difference whether
// the smaller one is given every write, or only those that the larger one kept.
pub proof fn lost_writes_dont_matter(writes: [Entry], larger: Int, smaller: Int) {
  require 0 <= smaller <= larger
  claim after_writes([], after_writes([], writes, larger), smaller)
    == after_writes([], writes, smaller)

  // Each of the three rings ends up as if it had taken all its writes first, and then made its
  // drops.
  drops_can_wait(writes, larger)
  drops_can_wait(writes, smaller)                   // The smaller ring, given every write.
  drops_can_wait(trimmed(writes, larger), smaller)  // The same, given only what was kept.
  trim_twice(writes, larger, smaller)
}

pub proof fn nothing_lost_with_room(writes: [Entry], capacity: Int) {
  require writes.size <= capacity
  claim after_writes([], writes, capacity) == writes
}

// What's kept is what was written, unchanged and in the same order of boots.
pub proof fn kept_entries_keep_their_boots(writes: [Entry], capacity: Int) {
  require boots.are_in_order(writes)

  spec kept = after_writes([], writes, capacity)
  claim every entry in kept { writes.has(entry) }
  claim boots.are_in_order(kept)

  if not writes.is_empty() {
    kept_entries_keep_their_boots(writes[..writes.size - 1], capacity)
  }
}

// Nothing is lost while there's room, or while something less severe is kept.
pub proof fn losses_are_least_severe(writes: [Entry], capacity: Int, event: Int, rank: Int) {
  require capacity >= 0, every entry in writes { entry.event != event or entry.rank() == rank }

  spec kept = after_writes([], writes, capacity)
  claim kept.count(entry => entry.event == event) == writes.count(entry => entry.event == event)
    or may_have_lost(kept, capacity, rank)

  drops_can_wait(writes, capacity)
  trim_loses_least_severe(writes, capacity, event, rank)
}

// A ring keeps just `kept`, if all that was written before it may have been lost.
pub proof fn least_severe_can_be_lost(lost: [Entry], kept: [Entry], capacity: Int) {
  require kept.size <= capacity, every entry in lost { may_have_lost(kept, capacity, entry.rank()) }
  claim after_writes([], lost + kept, capacity) == kept

  drops_can_wait(lost + kept, capacity)
  trim_to_kept(lost, kept, capacity)
}

// Less severe writes never take the place of these.
pub proof fn severe_writes_are_kept_first(writes: [Entry], capacity: Int, rank: Int) {
  require capacity >= 0
  claim after_writes([], writes, capacity).count(entry => entry.rank() >= rank)
    == min(writes.count(entry => entry.rank() >= rank), capacity)

  drops_can_wait(writes, capacity)
  trim_keeps_severe_first(writes, capacity, rank)
}

// A lost write came before every entry of its severity that's kept.
pub proof fn losses_are_oldest(writes: [Entry], capacity: Int, lost: Int) {
  require is_lost(writes, capacity, lost)
  claim every at, entry in after_writes([], writes, capacity) {
    entry.rank() != writes[lost].rank() or lost < positions_kept(writes, capacity)[at]
  }

  earlier = writes[..writes.size - 1]
  if is_lost(earlier, capacity, lost) { losses_are_oldest(earlier, capacity, lost) }
}

// A lost write shows in its event type's counts.
pub proof fn losses_are_counted(writes: [Entry], capacity: Int, event: Int, lost: Int) {
  claim after_writes([], writes, capacity).count(entry => entry.event == event)
      + Int(is_lost(writes, capacity, lost) and writes[lost].event == event)
    <= writes.count(entry => entry.event == event)

  if not writes.is_empty() {
    losses_are_counted(writes[..writes.size - 1], capacity, event, lost)
  }
}

// Drops entries until they fit.
spec fn trimmed(entries: [Entry], capacity: Int) -> [Entry] {
  require capacity >= 0
  decreases entries.size
  claim result.size == min(entries.size, capacity)

  if entries.size <= capacity { entries } else { trimmed(after_drop(entries), capacity) }
}

proof fn trim_twice(entries: [Entry], larger: Int, smaller: Int) {
  require 0 <= smaller <= larger
  decreases entries.size
  claim trimmed(trimmed(entries, larger), smaller) == trimmed(entries, smaller)

  if entries.size > larger { trim_twice(after_drop(entries), larger, smaller) }
}

proof fn trim_loses_least_severe(entries: [Entry], capacity: Int, event: Int, rank: Int) {
  require capacity >= 0, every entry in entries { entry.event != event or entry.rank() == rank }
  decreases entries.size

  spec kept = trimmed(entries, capacity)
  claim kept.count(entry => entry.event == event) == entries.count(entry => entry.event == event)
    or may_have_lost(kept, capacity, rank)

  if entries.size > capacity {
    trim_loses_least_severe(after_drop(entries), capacity, event, rank)
    trim_keeps_rank(entries, capacity, entries[next_to_drop(entries)].rank())
  }
}

proof fn trim_keeps_rank(entries: [Entry], capacity: Int, rank: Int) {
  require capacity >= 0, every entry in entries { rank <= entry.rank() }
  decreases entries.size
  claim every entry in trimmed(entries, capacity) { rank <= entry.rank() }

  if entries.size > capacity { trim_keeps_rank(after_drop(entries), capacity, rank) }
}

proof fn trim_keeps_severe_first(entries: [Entry], capacity: Int, rank: Int) {
  require capacity >= 0
  decreases entries.size
  claim trimmed(entries, capacity).count(entry => entry.rank() >= rank)
    == min(entries.count(entry => entry.rank() >= rank), capacity)

  if entries.size > capacity { trim_keeps_severe_first(after_drop(entries), capacity, rank) }
}

proof fn trim_to_kept(lost: [Entry], kept: [Entry], capacity: Int) {
  require kept.size <= capacity, every entry in lost { may_have_lost(kept, capacity, entry.rank()) }
  decreases lost.size
  claim trimmed(lost + kept, capacity) == kept

  if not lost.is_empty() {
    at = next_to_drop(lost + kept)
    prove at < lost.size  // The lost entries are older, and no more severe.
    trim_to_kept(lost.without(at), kept, capacity)
  }
}

proof fn drops_can_wait(writes: [Entry], capacity: Int) {
  require capacity >= 0
  claim after_writes([], writes, capacity) == trimmed(writes, capacity)

  if writes.last() is some(newest) {
    earlier = writes[..writes.size - 1]
    drops_can_wait(earlier, capacity)
    write_after_trim(earlier, newest, capacity)
  }
}

proof fn write_after_trim(entries: [Entry], entry: Entry, capacity: Int) {
  require capacity >= 0
  decreases entries.size
  claim after_write(trimmed(entries, capacity), entry, capacity)
    == trimmed(entries + [entry], capacity)

  if entries.size > capacity {
    write_after_trim(after_drop(entries), entry, capacity)
    drop_and_write_commute(entries, entry)
  }
}

// Two drops take the same two entries, whether the first comes before a write or after it.
proof fn drop_and_write_commute(entries: [Entry], entry: Entry) {
  require not entries.is_empty()
  claim after_drop(after_drop(entries) + [entry]) == after_drop(after_drop(entries + [entry]))

  drop_after_write(after_drop(entries), entry)  // What the second drop takes, after the write.
}
