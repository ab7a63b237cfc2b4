// What the viewer lists of a dump, under one filter and one size of ring.
part listing_proof

import ./boots
import ./coverage { Coverage }
import ./drop_rule { after_writes, is_lost, positions_kept }
import ./dump { Dump }
import ./entry { Entry, Severity }
import ./ring { Ring }
import ./search
import ./summary { Totals }

// A Listing never changes, and a filter or a replay makes a new one. The viewer's state is copied
// at every key, so whatever grows with the dump is Frozen.
pub type Listing {
  pub readonly dump: Frozen<Dump>,
  pub readonly gets_warning: Bool,

  // The device's own ring or a replay into a smaller one, and its coverage for each rank.
  pub readonly ring: Frozen<Ring>,
  pub readonly coverage: List<Coverage>,

  // The event types that match the filter, their entries and their totals.
  pub readonly filter: Text,
  pub readonly events: Frozen<List<Size>>,
  pub readonly rows: Frozen<List<Entry>>,
  pub readonly totals: Totals,

  // For each rank, how many rows come before the record of the matching events is complete.
  pub readonly rows_in_doubt: List<Size>,
}
  claim @gets_warning == @dump.value.gets_warning()

  // The ring is what its number of slots keeps of the dump, with the dump's counts of writes.
  claim is_replay_of(@ring.value, @dump.ring)

  // The rows and the totals are those of that ring and of the filter, and never of earlier ones.
  claim @events.value == search.matching_events(@dump.events, @filter)
  claim if search.is_unfiltered(@filter) { search.has_each_once(@events.value, @dump.events.size) }
  claim every event in @events.value { event < @ring.tallies.size }
  claim @rows.value == @ring.entries.filter(entry => @events.value.has(entry.event))
  claim @totals.written == @events.value.sum(event => @ring.tallies[event].written.total())
  claim @totals.lost == @events.value.sum(event => @ring.tallies[event].lost)
  claim @totals.lost + @totals.retained == @totals.written

  // So are the coverage, which no filter has a part in, and the rows that are in doubt.
  claim @coverage == coverage.by_rank(@dump.events, @ring.value, @gets_warning)
  claim @rows_in_doubt
    == coverage.rows_in_doubt(@dump.events, @ring.value, @coverage, @events.value, @rows.value.size)

// Lists the device's own ring, with no filter.
pub fn Listing.new(take dump: Dump) -> Listing {
  claim result.dump.value == old dump
    and result.ring.value == (old dump).ring
    and result.filter == ""

  gets_warning = dump.gets_warning()
  by_rank = coverage.by_rank(dump.events, dump.ring, gets_warning)
  proof drop_rule.nothing_lost_with_room(dump.ring.entries, dump.ring.capacity)
  ring = Frozen.of(dump.ring)
  build(Frozen.of(dump), gets_warning, ring, by_rank, "")
}

pub fn Listing.with_filter(self, filter: Str) -> Listing {
  claim result.dump.value == @dump.value
  claim result.ring.value == @ring.value and result.filter == filter

  build(@dump, @gets_warning, @ring, @coverage, filter)
}

// Always starts from the device's ring, so that growing a replay brings its entries back.
pub fn Listing.with_slots(self, slots: Size) -> Listing {
  proved require 1 <= slots <= @dump.ring.capacity
  claim result.dump.value == @dump.value
  claim result.ring.capacity == slots and result.filter == @filter

  ring = @dump.ring.replay(slots)
  by_rank = coverage.by_rank(@dump.events, ring, @gets_warning)
  build(@dump, @gets_warning, Frozen.of(ring), by_rank, @filter)
}

// Works out all that depends on the filter. The caller has the rest, so that typing a filter
// needn't work it out again.
fn build(
  take dump: Frozen<Dump>,
  gets_warning: Bool,
  take ring: Frozen<Ring>,
  take by_rank: List<Coverage>,
  filter: Str,
) -> Listing {
  proved require gets_warning == dump.value.gets_warning()
  proved require is_replay_of(ring.value, dump.ring)
  proved require by_rank == coverage.by_rank(dump.events, ring.value, gets_warning)
  claim result.dump.value == (old dump).value
  claim result.ring.value == (old ring).value and result.filter == filter

  events = search.matching_events(dump.events, filter)
  rows = search.entries_of(ring.value, events)
  Listing {
    totals: summary.totals(ring.value, events),
    rows_in_doubt: coverage.rows_in_doubt(dump.events, ring.value, by_rank, events, rows.size),
    dump,
    gets_warning,
    ring,
    coverage: by_rank,
    filter,
    events: Frozen.of(events),
    rows: Frozen.of(rows),
  }
}

pub fn Listing.shows_all_events(self) -> Bool {
  claim if @filter.bytes.all(byte => byte == ' ') { result }

  // The totals then count every event, and so hide no write and no loss.
  claim if result {
    @totals.written == @ring.tallies.sum(tally => tally.written.total())
      and @totals.lost == @ring.tallies.sum(tally => tally.lost)
  }

  proof every_event_adds_up(@ring.value, @events.value)
  search.is_unfiltered(@filter)
}

pub fn Listing.is_replaying(self) -> Bool { @ring.capacity < @dump.ring.capacity }

// Returns how many more entries the ring that's shown has lost than the device's own.
pub fn Listing.more_lost(self) -> Int {
  claim result == extra_losses(@ring.value, @dump.ring, @dump.events.size)

  proof extra_losses_add_up(@ring.value, @dump.ring, @dump.events.size)
  @dump.ring.entries.size - @ring.entries.size
}
