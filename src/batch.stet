// Writing many entries at once. `write_each` says what that means, and `write_all` does it quickly.
part of ring

// A number of entries for each rank of severity.
type ByRank = [Size; 4]

fn Ring.write_each(edit self, batch: [Entry]) {
  require every entry in batch { entry.event < @tallies.size }

  for entry in batch { @write(entry) }
}

// Each `write` to a full ring searches it and closes a gap. This only counts how many entries each
// severity has to give up, and then removes them all in one sweep.
pub fn Ring.write_all(edit self, batch: [Entry]) {
  require every entry in batch { entry.event < @tallies.size }
  tested claim same as Ring.write_each

  var held = count_by_rank(@entries), drops: ByRank = [0; 4]
  for entry in batch {
    @tallies[entry.event].written.add_one()
    @entries.push(entry)
    held[entry.rank()] += 1
    if @entries.size > @capacity {
      lowest = held.find_where(count => count > 0) else panic("an entry was just added")
      held[lowest] -= 1
      drops[lowest] += 1
    }
  }

  @entries = sweep(@entries, drops, edit @tallies)
}

fn count_by_rank(entries: [Entry]) -> ByRank {
  var counts: ByRank = [0; 4]
  for entry in entries { counts[entry.rank()] += 1 }
  counts
}

// Returns all but the oldest `drops[rank]` entries of each rank, and counts those as lost.
fn sweep(entries: [Entry], drops: ByRank, edit tallies: List<Tally>) -> List<Entry> {
  var kept = List<Entry>(), seen: ByRank = [0; 4]
  for entry in entries {
    if seen[entry.rank()] < drops[entry.rank()] {
      tallies[entry.event].lost += 1
    } else {
      kept.push(entry)
    }

    seen[entry.rank()] += 1
  }

  kept
}
