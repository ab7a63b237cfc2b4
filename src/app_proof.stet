// The terms that App's claims use, and why its count of further losses is right.
part of app

// `ring` holds what its number of slots keeps of the device's entries, and counts the same writes.
spec fn is_replay_of(ring: Ring, device: Ring) -> Bool {
  1 <= ring.capacity <= device.capacity
    and ring.entries == after_writes([], device.entries, ring.capacity)
    and ring.tallies.size == device.tallies.size
    and every event in 0..ring.tallies.size {
      ring.tallies[event].written.total() == device.tallies[event].written.total()
    }
}

spec fn App.keeps_choice_of(self, earlier: App) -> Bool {
  earlier.choice() is none or @choice() == earlier.choice()
}

spec fn App.selected_boot(self) -> Int? { @rows.value.get(@selected)?.boot }

// Whatever a filter or a replay hides, each row has the boot that it has in the whole dump. The
// rows of earlier boots are just those that were written before this boot's entries.
pub proof fn rows_keep_their_boots(app: App) {
  claim every row in app.rows.value { app.dump.ring.entries.has(row) }
  claim boots.are_in_order(app.rows.value)

  drop_rule.kept_entries_keep_their_boots(app.dump.ring.entries, app.ring.capacity)
}

// Adds up the summary's "More lost" column, for the first `events` event types.
spec fn extra_losses(ring: Ring, device: Ring, events: Int) -> Int {
  require 0 <= events <= min(ring.tallies.size, device.tallies.size)

  range_list(0, events).sum(event => ring.tallies[event].lost - device.tallies[event].lost)
}

proof fn extra_losses_add_up(ring: Ring, device: Ring, events: Int) {
  require is_replay_of(ring, device), 0 <= events <= device.tallies.size
  claim extra_losses(ring, device, events)
    == device.entries.count(entry => entry.event < events)
      - ring.entries.count(entry => entry.event < events)

  if events > 0 {
    extra_losses_add_up(ring, device, events - 1)
    count_one_more(ring.entries, events - 1)    // The last event type's share of the replay,
    count_one_more(device.entries, events - 1)  // and of the device's ring.
  }
}

proof fn count_one_more(entries: [Entry], event: Int) {
  claim entries.count(entry => entry.event < event + 1)
    == entries.count(entry => entry.event < event) + entries.count(entry => entry.event == event)
}

// A ring of Slots needed loses nothing of that severity or above, and a smaller one does.
pub proof fn slots_needed_is_smallest_ring(
  app: App,
  writes: [Entry],
  severity: Severity,
  slots: Int,
) {
  require coverage.has_counted(app.dump.events, app.dump.ring, writes), slots >= 1

  spec rank = Int(severity)
  claim (slots >= app.coverage[rank].slots_needed)
    == (after_writes([], writes, slots).count(entry => entry.rank() >= rank)
      == writes.count(entry => entry.rank() >= rank))

  coverage.slots_needed_is_least(
    app.coverage[rank],
    app.dump.events,
    app.ring.value,
    app.follows_drop_rule,
    rank,
    writes,
    slots,
  )
}
