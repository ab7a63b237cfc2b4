// Where each severity's record is complete, and what size of ring would have kept all of it.
part coverage_proof

import ./counter { Sum }
import ./drop_rule { after_writes }
import ./dump { EventType }
import ./entry { Entry, Severity, highest_rank, rank_count }
import ./ring { Ring }
import ./search

// `entry` has a position among the ring's entries, since times can tie or go back.
pub type CompleteFrom = start | unknown | never | entry(Size)

pub data Coverage {
  written: Sum,
  lost: Sum,
  first_retained: Size?,
  complete_from: CompleteFrom,
  slots_needed: Sum,
}

// Returns a row for each severity, in order of rank. `gets_warning` is about the dump, even if
// `ring` is a replay of it.
pub fn by_rank(types: [EventType], ring: Ring, gets_warning: Bool) -> List<Coverage> {
  require types.size == ring.tallies.size
  claim result.size == rank_count
  claim every rank in 0..rank_count { result[rank].is_of(types, ring, gets_warning, rank) }

  firsts = first_of_each_rank(ring.entries)
  List.filled_by(rank_count, rank => of_rank(types, ring, gets_warning, rank, firsts[rank]))
}

fn first_of_each_rank(entries: [Entry]) -> [Size?; rank_count] {
  claim every rank in 0..rank_count { is_first_of_rank(entries, result[rank], rank) }

  var firsts: [Size?; rank_count] = [none; rank_count]
  for at, entry in reverse entries { firsts[entry.rank()] = at }

  firsts
}

fn of_rank(
  types: [EventType],
  ring: Ring,
  gets_warning: Bool,
  rank: Int,
  first_retained: Size?,
) -> Coverage {
  proved require types.size == ring.tallies.size and 0 <= rank < rank_count
  proved require is_first_of_rank(ring.entries, first_retained, rank)
  claim result.is_of(types, ring, gets_warning, rank)

  var written: Sum = 0, lost: Sum = 0, written_above: Sum = 0
  for event, tally in ring.tallies {
    invariant written == written_among(types, ring, event, rank, rank)
    invariant written + written_above == written_among(types, ring, event, rank, highest_rank)
    invariant lost == lost_among(types, ring, event, rank) and lost >= 0

    if Int(types[event].severity) > rank { written_above += tally.written.total() }
    if Int(types[event].severity) == rank {
      written += tally.written.total()
      lost += tally.lost
    }
  }

  Coverage {
    written,
    lost,
    first_retained,
    complete_from: complete_from(lost > 0, gets_warning, first_retained),

    // Less severe entries always make way, so they need no room.
    slots_needed: max(written + written_above, 1),
  }
}

// A severity loses its oldest entries first, so all its losses come before the first that it keeps.
table complete_from(has_lost: Bool, gets_warning: Bool, first: Size?) -> CompleteFrom {
  false | _    | _        => :start
  _     | true | _        => :unknown
  _     | _    | none     => :never
  _     | _    | some(at) => :entry(at)
}

// The rows are the ring's entries of these event types. For each rank, this returns how many of
// them, from the first, may have been followed by a lost write of that rank and of those types.
pub fn rows_in_doubt(
  types: [EventType],
  ring: Ring,
  coverage: [Coverage],
  events: [Size],
  row_count: Size,
) -> List<Size> {
  proved require types.size == ring.tallies.size, every event in events { event < types.size }
  proved require every row in coverage {
    if row.complete_from is :entry(first) { first < ring.entries.size }
  }

  claim result.size == coverage.size
  claim every rank, row in coverage {
    result[rank]
      == if has_loss_among(types, ring, events, rank) {
        match row.complete_from {
          :start => 0
          :unknown | :never => row_count
          :entry(first) => ring.entries[..first].count(entry => events.has(entry.event))
        }
      } else {
        0
      }
  }

  List.filled_by(coverage.size, rank => {
    has_lost =
      events.any(event => Int(types[event].severity) == rank and ring.tallies[event].lost > 0)
    if not has_lost { return 0 }
    match coverage[rank].complete_from {
      :start => 0
      :unknown | :never => row_count
      :entry(first) => search.count_before(ring, events, first)
    }
  })
}
