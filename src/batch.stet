// Writing many entries at once. `write_each` says what that means, and `write_all` does it quickly.
part of ring

// A number of entries for each rank of severity.
type ByRank = [Size; rank_count]

fn Ring.write_each(edit self, batch: [Entry]) {
  require every entry in batch { entry.event < @tallies.size }

  for entry in batch { @write(entry) }
}

// Each `write` to a full ring searches it and closes a gap. This only counts how many entries each
// severity has to give up, and then removes them all in one sweep.
pub fn Ring.write_all(edit self, batch: [Entry]) {
  require every entry in batch { entry.event < @tallies.size }
  claim same as Ring.write_each
  claim @capacity == old @capacity and @tallies.size == old @tallies.size
  claim @entries == after_writes(old @entries, batch, @capacity)
  claim every event in 0..@tallies.size {
    @tallies[event].written.total()
      == (old @tallies)[event].written.total() + batch.count(entry => entry.event == event)
  }

  var held = count_by_rank(@entries), drops: ByRank = [0; rank_count]
  proof no_drops(@entries, drops)
  for done, entry in batch {
    // Sweeping now would give the ring that `write_each` has after this many writes.
    invariant Ring.write_each.after(done).self.entries == survivors(@entries, drops)
    invariant Ring.write_each.after(done).self.capacity == @capacity
    invariant Ring.write_each.after(done).self.tallies.size == @tallies.size
    invariant every event in 0..@tallies.size {
      Ring.write_each.after(done).self.tallies[event].written == @tallies[event].written
    }

    invariant survivors(@entries, drops) == after_writes(old @entries, batch[..done], @capacity)
    invariant every event in 0..@tallies.size {
      @tallies[event].written.total()
        == (old @tallies)[event].written.total()
          + batch[..done].count(other => other.event == event)
    }

    invariant survivors(@entries, drops).size == min(@entries.size, @capacity)
    invariant every rank in 0..rank_count { held[rank] + drops[rank] == count_rank(@entries, rank) }
    invariant every kept in @entries { kept.event < @tallies.size }
    invariant every event in 0..@tallies.size {
      @tallies[event].lost + @entries.count(kept => kept.event == event)
        == @tallies[event].written.total()
    }

    proof one_more_write(@entries, drops, entry)
    @tallies[entry.event].written.add_one()
    @entries.push(entry)
    held[entry.rank()] += 1
    if @entries.size > @capacity {
      lowest = held.find_where(count => count > 0) else panic("an entry was just added")
      spec fewer = drops
      held[lowest] -= 1
      drops[lowest] += 1
      proof one_more_drop(@entries, fewer, drops, lowest)
    }
  }

  @entries = sweep(@entries, drops, edit @tallies)
}

fn count_by_rank(entries: [Entry]) -> ByRank {
  claim every rank in 0..rank_count { result[rank] == count_rank(entries, rank) }

  var counts: ByRank = [0; rank_count]
  for entry in entries { counts[entry.rank()] += 1 }

  counts
}

// Returns all but the oldest `drops[rank]` entries of each rank, and counts those as lost.
fn sweep(entries: [Entry], drops: ByRank, edit tallies: List<Tally>) -> List<Entry> {
  proved require every entry in entries { entry.event < tallies.size }
  proved require every event in 0..tallies.size {
    tallies[event].lost + entries.count(entry => entry.event == event)
      == tallies[event].written.total()
  }

  claim result == survivors(entries, drops)
  claim tallies.size == old tallies.size
  claim every entry in result { entry.event < tallies.size }
  claim every event in 0..tallies.size {
    tallies[event].written == (old tallies)[event].written
      and tallies[event].lost + result.count(entry => entry.event == event)
        == tallies[event].written.total()
  }

  var kept = List<Entry>(), seen: ByRank = [0; rank_count]
  for at, entry in entries {
    invariant every rank in 0..rank_count { seen[rank] == count_rank(entries[..at], rank) }
    invariant every event in 0..tallies.size {
      tallies[event].written == (old tallies)[event].written
        and tallies[event].lost
            + kept.count(other => other.event == event)
            + entries[at..].count(other => other.event == event)
          == tallies[event].written.total()
    }

    if seen[entry.rank()] < drops[entry.rank()] {
      tallies[entry.event].lost += 1
    } else {
      kept.push(entry)
    }

    seen[entry.rank()] += 1
  }

  kept
}
