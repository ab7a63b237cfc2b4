// The terms that App's claims use, and why what it says about losses is right.
part of app

// `ring` holds what its number of slots keeps of the device's entries, and counts the same writes.
spec fn is_replay_of(ring: Ring, device: Ring) -> Bool {
  1 <= ring.capacity <= device.capacity
    and ring.entries == after_writes([], device.entries, ring.capacity)
    and ring.tallies.size == device.tallies.size
    and every event in 0..ring.tallies.size {
      ring.tallies[event].written.total() == device.tallies[event].written.total()
    }
}

spec fn App.keeps_choice_of(self, earlier: App) -> Bool {
  earlier.choice() is none or @choice() == earlier.choice()
}

// The counts, the rows and the selected one are all as they were.
spec fn App.keeps_rows_of(self, earlier: App) -> Bool {
  @ring.value == earlier.ring.value
    and @filter == earlier.filter
    and @rows.value == earlier.rows.value
    and @totals == earlier.totals
    and @selected == earlier.selected
    and @hidden_choice == earlier.hidden_choice
}

spec fn App.selected_boot(self) -> Int? { @rows.value.get(@selected)?.boot }

// Whatever a filter or a replay hides, each row has the boot that it has in the whole dump. The
// rows of earlier boots are just those that were written before this boot's entries.
pub proof fn rows_keep_their_boots(app: App) {
  claim every row in app.rows.value { app.dump.ring.entries.has(row) }
  claim boots.are_in_order(app.rows.value)

  drop_rule.kept_entries_keep_their_boots(app.dump.ring.entries, app.ring.capacity)
}

// Adds up the summary's "More lost" column, for the first `events` event types.
spec fn extra_losses(ring: Ring, device: Ring, events: Int) -> Int {
  require 0 <= events <= min(ring.tallies.size, device.tallies.size)

  range_list(0, events).sum(event => ring.tallies[event].lost - device.tallies[event].lost)
}

proof fn extra_losses_add_up(ring: Ring, device: Ring, events: Int) {
  require is_replay_of(ring, device), 0 <= events <= device.tallies.size
  claim extra_losses(ring, device, events)
    == device.entries.count(entry => entry.event < events)
      - ring.entries.count(entry => entry.event < events)

  if events > 0 {
    extra_losses_add_up(ring, device, events - 1)
    count_one_more(ring.entries, events - 1)    // The last event type's share of the replay,
    count_one_more(device.entries, events - 1)  // and of the device's ring.
  }
}

proof fn count_one_more(entries: [Entry], event: Int) {
  claim entries.count(entry => entry.event < event + 1)
    == entries.count(entry => entry.event < event) + entries.count(entry => entry.event == event)
}

// Adding up each event type once, in any order, gives the whole ring's counts.
proof fn every_event_adds_up(ring: Ring, events: [Size]) {
  require every event in events { event < ring.tallies.size }

  claim if search.has_each_once(events, ring.tallies.size) {
    events.sum(event => ring.tallies[event].written.total())
        == ring.tallies.sum(tally => tally.written.total())
      and events.sum(event => ring.tallies[event].lost) == ring.tallies.sum(tally => tally.lost)
  }

  spec all = List.filled_by(ring.tallies.size, event => Size(event))
  prove all.map(event => ring.tallies[event]) == ring.tallies
}

// A ring of Slots needed loses nothing of that severity or above, and a smaller one does.
pub proof fn slots_needed_is_smallest_ring(
  app: App,
  writes: [Entry],
  severity: Severity,
  slots: Int,
) {
  require coverage.has_counted(app.dump.events, app.dump.ring, writes), slots >= 1

  spec rank = Int(severity)
  claim (slots >= app.coverage[rank].slots_needed)
    == (after_writes([], writes, slots).count(entry => entry.rank() >= rank)
      == writes.count(entry => entry.rank() >= rank))

  coverage.slots_needed_is_least(
    app.coverage[rank],
    app.dump.events,
    app.ring.value,
    app.gets_warning,
    rank,
    writes,
    slots,
  )
}

// The selected row shows the ring's entry at this position.
spec fn App.is_selected(self, position: Int) -> Bool {
  0 <= position < @ring.entries.size
    and @events.value.has(@ring.entries[position].event)
    and @ring.entries[..position].count(entry => @events.value.has(entry.event)) == @selected
}

// Whenever there are rows, there's such a position, so the claims about it leave no row out.
pub proof fn selected_row_has_a_position(app: App) {
  require not app.rows.value.is_empty()
  claim any position in 0..app.ring.entries.size {
    app.is_selected(position) and app.ring.entries[position] == app.rows.value[app.selected]
  }

  row_has_a_position(app.ring.entries, app.events.value, app.selected)
}

proof fn row_has_a_position(entries: [Entry], events: [Size], row: Int) {
  require 0 <= row < entries.filter(entry => events.has(entry.event)).size
  claim any position in 0..entries.size {
    events.has(entries[position].event)
      and entries[..position].count(entry => events.has(entry.event)) == row
      and entries[position] == entries.filter(entry => events.has(entry.event))[row]
  }

  earlier = entries[..entries.size - 1]
  if row < earlier.filter(entry => events.has(entry.event)).size {
    row_has_a_position(earlier, events, row)
  }
}

// These are all the device's writes, lost or not, and it followed the drop rule.
spec fn App.is_record_of(self, writes: [Entry]) -> Bool {
  @dump.ring.entries == after_writes([], writes, @dump.ring.capacity)
    and coverage.has_counted(@dump.events, @dump.ring, writes)
}

// No write was lost from its severity's Complete from on, by the device or by a replay.
pub proof fn nothing_is_lost_once_complete(app: App, writes: [Entry], lost: Int) {
  require app.is_record_of(writes), is_lost(writes, app.ring.capacity, lost)
  claim app.ring.entries == after_writes([], writes, app.ring.capacity)
  claim app.ring.tallies[writes[lost].event].lost > 0
  claim match app.coverage[writes[lost].rank()].complete_from {
    :start => false
    :unknown | :never => true
    :entry(first) => lost < positions_kept(writes, app.ring.capacity)[first]
  }

  drop_rule.lost_writes_dont_matter(writes, app.dump.ring.capacity, app.ring.capacity)
  drop_rule.losses_are_counted(writes, app.ring.capacity, writes[lost].event, lost)
  drop_rule.losses_are_oldest(writes, app.ring.capacity, lost)
}

// The line names the severity of every matching write that was lost after the selected entry.
pub proof fn every_later_loss_is_named(app: App, writes: [Entry], position: Int, lost: Int) {
  require app.is_record_of(writes), app.is_selected(position)
  require is_lost(writes, app.ring.capacity, lost), app.events.value.has(writes[lost].event)
  require positions_kept(writes, app.ring.capacity).get(position) is some(shown) and shown < lost

  claim app.may_be_missing(writes[lost].severity)

  nothing_is_lost_once_complete(app, writes, lost)
}
