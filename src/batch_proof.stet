// Why putting off a batch's drops until its end leaves the same entries as making each at once.
// The ranks are spelled out here, as 0..4, so that a slip in `rank_count` can't change these terms.
part of ring

spec fn count_rank(entries: [Entry], rank: Int) -> Int {
  entries.count(entry => entry.rank() == rank)
}

// What's left without the oldest `drops[rank]` entries of each rank.
spec fn survivors(entries: [Entry], drops: [Size]) -> [Entry] {
  require drops.size == 4
  claim result.size <= entries.size
  claim every rank in 0..4 {
    count_rank(result, rank) == max(count_rank(entries, rank) - drops[rank], 0)
  }

  newest = entries.last() else return []
  earlier = entries[..entries.size - 1]
  is_dropped = count_rank(earlier, newest.rank()) < drops[newest.rank()]
  if is_dropped { survivors(earlier, drops) } else { survivors(earlier, drops) + [newest] }
}

proof fn no_drops(entries: [Entry], drops: [Size]) {
  require drops.size == 4, every rank in 0..4 { drops[rank] == 0 }
  claim survivors(entries, drops) == entries
}

proof fn one_more_write(entries: [Entry], drops: [Size], entry: Entry) {
  require drops.size == 4, drops[entry.rank()] <= count_rank(entries, entry.rank())
  claim survivors(entries + [entry], drops) == survivors(entries, drops) + [entry]
}

// A rank that has no survivors has nothing more to give up.
proof fn spare_drop(entries: [Entry], drops: [Size], more: [Size], rank: Int) {
  require is_one_more(drops, more, rank), count_rank(entries, rank) <= drops[rank]
  claim survivors(entries, more) == survivors(entries, drops)
}

spec fn is_one_more(drops: [Size], more: [Size], rank: Int) -> Bool {
  drops.size == 4
    and more.size == 4
    and 0 <= rank < 4
    and every other in 0..4 { more[other] == drops[other] + Int(other == rank) }
}

// One more drop from the lowest rank that has survivors is just what the drop rule does.
proof fn one_more_drop(entries: [Entry], drops: [Size], more: [Size], lowest: Int) {
  require is_one_more(drops, more, lowest), drops[lowest] < count_rank(entries, lowest)
  require every rank in 0..lowest { count_rank(entries, rank) <= drops[rank] }
  claim survivors(entries, more) == after_drop(survivors(entries, drops))

  earlier = entries[..entries.size - 1]
  newest = entries[entries.size - 1]
  left = survivors(earlier, drops)

  // The newest entry adds one to its own rank, and nothing to the others.
  prove every rank in 0..4 {
    count_rank(entries, rank) == count_rank(earlier, rank) + Int(newest.rank() == rank)
  }

  if drops[lowest] < count_rank(earlier, lowest) {
    one_more_drop(earlier, drops, more, lowest)
    prove count_rank(left, lowest) > 0
    prove left[next_to_drop(left)].rank() <= lowest
    drop_after_write(left, newest)
  } else {
    spare_drop(earlier, drops, more, lowest)
    prove every rank in 0..=lowest { count_rank(left, rank) == 0 }
    prove every entry in left { entry.rank() > lowest } by {
      count_range(left, other => other.rank() == entry.rank())
    }

    drop_after_write(left, newest)
  }
}
