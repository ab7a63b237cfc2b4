// The rule for what a full ring drops, in the terms that claims use. Nothing here is compiled.
import ./entry { Entry }

// The entry at this position is the oldest of the lowest severity present.
pub spec fn is_next_to_drop(entries: [Entry], at: Int) -> Bool {
  0 <= at < entries.size
    and (every i in 0..entries.size { entries[at].rank() <= entries[i].rank() })
    and (every i in 0..at { entries[at].rank() < entries[i].rank() })
}

pub spec fn next_to_drop(entries: [Entry]) -> Int {
  claim entries.is_empty() or is_next_to_drop(entries, result)

  if entries.size <= 1 { return 0 }
  newest = entries.size - 1
  earlier = next_to_drop(entries[..newest])
  if entries[newest].rank() < entries[earlier].rank() { newest } else { earlier }
}

pub spec fn after_drop(entries: [Entry]) -> [Entry] {
  claim result.size == max(entries.size - 1, 0)

  if entries.is_empty() { entries } else { entries.without(next_to_drop(entries)) }
}

// A new entry is dropped only if it's less severe than all the others.
pub proof fn drop_after_write(entries: [Entry], entry: Entry) {
  claim after_drop(entries + [entry])
    == if entries.is_empty() or entry.rank() < entries[next_to_drop(entries)].rank() {
      entries
    } else {
      after_drop(entries) + [entry]
    }
}
