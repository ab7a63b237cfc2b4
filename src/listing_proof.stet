// The terms that Listing's claims use, and why what it says about losses is right.
part of listing

// `ring` holds what its number of slots keeps of the device's entries, and counts the same writes.
spec fn is_replay_of(ring: Ring, device: Ring) -> Bool {
  1 <= ring.capacity <= device.capacity
    and ring.entries == after_writes([], device.entries, ring.capacity)
    and ring.tallies.size == device.tallies.size
    and every event in 0..ring.tallies.size {
      ring.tallies[event].written.total() == device.tallies[event].written.total()
    }
}

// Whatever a filter or a replay hides, each row has the boot that it has in the whole dump. The
// rows of earlier boots are just those that were written before this boot's entries.
pub proof fn rows_keep_their_boots(listing: Listing) {
  claim every row in listing.rows.value { listing.dump.ring.entries.has(row) }
  claim boots.are_in_order(listing.rows.value)

  drop_rule.kept_entries_keep_their_boots(listing.dump.ring.entries, listing.ring.capacity)
}

// Adds up the summary's "More lost" column, for the first `events` event types.
spec fn extra_losses(ring: Ring, device: Ring, events: Int) -> Int {
  require 0 <= events <= min(ring.tallies.size, device.tallies.size)

  range_list(0, events).sum(event => ring.tallies[event].lost - device.tallies[event].lost)
}

proof fn extra_losses_add_up(ring: Ring, device: Ring, events: Int) {
  require is_replay_of(ring, device), 0 <= events <= device.tallies.size
  claim extra_losses(ring, device, events)
    == device.entries.count(entry => entry.event < events)
      - ring.entries.count(entry => entry.event < events)

  if events > 0 {
    extra_losses_add_up(ring, device, events - 1)
    count_one_more(ring.entries, events - 1)    // The last event type's share of the replay,
    count_one_more(device.entries, events - 1)  // and of the device's ring.
  }
}

proof fn count_one_more(entries: [Entry], event: Int) {
  claim entries.count(entry => entry.event < event + 1)
    == entries.count(entry => entry.event < event) + entries.count(entry => entry.event == event)
}

// Adding up each event type once, in any order, gives the whole ring's counts.
proof fn every_event_adds_up(ring: Ring, events: [Size]) {
  require every event in events { event < ring.tallies.size }

  claim if search.has_each_once(events, ring.tallies.size) {
    events.sum(event => ring.tallies[event].written.total())
        == ring.tallies.sum(tally => tally.written.total())
      and events.sum(event => ring.tallies[event].lost) == ring.tallies.sum(tally => tally.lost)
  }

  spec all = List.filled_by(ring.tallies.size, event => Size(event))
  prove all.map(event => ring.tallies[event]) == ring.tallies
}

// A ring of Slots needed loses nothing of that severity or above, and a smaller one does.
pub proof fn slots_needed_is_smallest_ring(
  listing: Listing,
  writes: [Entry],
  severity: Severity,
  slots: Int,
) {
  require coverage.has_counted(listing.dump.events, listing.dump.ring, writes), slots >= 1

  spec rank = Int(severity)
  claim (slots >= listing.coverage[rank].slots_needed)
    == (after_writes([], writes, slots).count(entry => entry.rank() >= rank)
      == writes.count(entry => entry.rank() >= rank))

  coverage.slots_needed_is_least(
    listing.coverage[rank],
    listing.dump.events,
    listing.ring.value,
    listing.gets_warning,
    rank,
    writes,
    slots,
  )
}

// These are all the device's writes, lost or not, and it followed the drop rule.
pub spec fn Listing.is_record_of(self, writes: [Entry]) -> Bool {
  @dump.ring.entries == after_writes([], writes, @dump.ring.capacity)
    and coverage.has_counted(@dump.events, @dump.ring, writes)
}

// No write was lost from its severity's Complete from on, by the device or by a replay.
pub proof fn nothing_is_lost_once_complete(listing: Listing, writes: [Entry], lost: Int) {
  require listing.is_record_of(writes), is_lost(writes, listing.ring.capacity, lost)
  claim listing.ring.entries == after_writes([], writes, listing.ring.capacity)
  claim listing.ring.tallies[writes[lost].event].lost > 0
  claim match listing.coverage[writes[lost].rank()].complete_from {
    :start => false
    :unknown | :never => true
    :entry(first) => lost < positions_kept(writes, listing.ring.capacity)[first]
  }

  drop_rule.lost_writes_dont_matter(writes, listing.dump.ring.capacity, listing.ring.capacity)
  drop_rule.losses_are_counted(writes, listing.ring.capacity, writes[lost].event, lost)
  drop_rule.losses_are_oldest(writes, listing.ring.capacity, lost)
}
