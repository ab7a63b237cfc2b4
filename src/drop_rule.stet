// The rule for what a full ring drops, in the terms that claims use. Nothing here is compiled.
import ./entry { Entry }

// The entry at this position is the oldest of the lowest severity present.
pub spec fn is_next_to_drop(entries: [Entry], at: Int) -> Bool {
  0 <= at < entries.size
    and (every i in 0..entries.size { entries[at].rank() <= entries[i].rank() })
    and (every i in 0..at { entries[at].rank() < entries[i].rank() })
}

pub spec fn next_to_drop(entries: [Entry]) -> Int {
  claim entries.is_empty() or is_next_to_drop(entries, result)

  if entries.size <= 1 { return 0 }
  newest = entries.size - 1
  earlier = next_to_drop(entries[..newest])
  if entries[newest].rank() < entries[earlier].rank() { newest } else { earlier }
}

pub spec fn after_drop(entries: [Entry]) -> [Entry] {
  claim result.size == max(entries.size - 1, 0)

  if entries.is_empty() { entries } else { entries.without(next_to_drop(entries)) }
}

// The new entry counts as present, so it's the one dropped if all the others are more severe.
pub spec fn after_write(entries: [Entry], entry: Entry, capacity: Int) -> [Entry] {
  if entries.size < capacity { entries + [entry] } else { after_drop(entries + [entry]) }
}

pub spec fn after_writes(entries: [Entry], writes: [Entry], capacity: Int) -> [Entry] {
  newest = writes.last() else return entries
  after_write(after_writes(entries, writes[..writes.size - 1], capacity), newest, capacity)
}

// A new entry is dropped only if it's less severe than all the others.
pub proof fn drop_after_write(entries: [Entry], entry: Entry) {
  claim after_drop(entries + [entry])
    == if entries.is_empty() or entry.rank() < entries[next_to_drop(entries)].rank() {
      entries
    } else {
      after_drop(entries) + [entry]
    }
}

// Whatever a ring has lost, a smaller one would have lost too. So it makes no difference whether
// the smaller one is given every write, or only those that the larger one kept.
pub proof fn lost_writes_dont_matter(writes: [Entry], larger: Int, smaller: Int) {
  require 0 <= smaller <= larger
  claim after_writes([], after_writes([], writes, larger), smaller)
    == after_writes([], writes, smaller)

  // Each of the three rings ends up as if it had taken all its writes first, and then made its
  // drops.
  drops_can_wait(writes, larger)
  drops_can_wait(writes, smaller)                   // The smaller ring, given every write.
  drops_can_wait(trimmed(writes, larger), smaller)  // The same, given only what was kept.
  trim_twice(writes, larger, smaller)
}

// Drops entries until they fit.
spec fn trimmed(entries: [Entry], capacity: Int) -> [Entry] {
  require capacity >= 0
  decreases entries.size
  claim result.size == min(entries.size, capacity)

  if entries.size <= capacity { entries } else { trimmed(after_drop(entries), capacity) }
}

proof fn trim_twice(entries: [Entry], larger: Int, smaller: Int) {
  require 0 <= smaller <= larger
  decreases entries.size
  claim trimmed(trimmed(entries, larger), smaller) == trimmed(entries, smaller)

  if entries.size > larger { trim_twice(after_drop(entries), larger, smaller) }
}

proof fn drops_can_wait(writes: [Entry], capacity: Int) {
  require capacity >= 0
  claim after_writes([], writes, capacity) == trimmed(writes, capacity)

  if writes.last() is some(newest) {
    earlier = writes[..writes.size - 1]
    drops_can_wait(earlier, capacity)
    write_after_trim(earlier, newest, capacity)
  }
}

proof fn write_after_trim(entries: [Entry], entry: Entry, capacity: Int) {
  require capacity >= 0
  decreases entries.size
  claim after_write(trimmed(entries, capacity), entry, capacity)
    == trimmed(entries + [entry], capacity)

  if entries.size > capacity {
    write_after_trim(after_drop(entries), entry, capacity)
    drop_and_write_commute(entries, entry)
  }
}

// Two drops take the same two entries, whether the first comes before a write or after it.
proof fn drop_and_write_commute(entries: [Entry], entry: Entry) {
  require not entries.is_empty()
  claim after_drop(after_drop(entries) + [entry]) == after_drop(after_drop(entries + [entry]))

  drop_after_write(after_drop(entries), entry)
}
