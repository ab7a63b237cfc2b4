// The terms that App's claims use, and why the line under the entries names every later loss.
part of app

spec fn App.keeps_choice_of(self, earlier: App) -> Bool {
  earlier.choice() is none or @choice() == earlier.choice()
}

// The counts, the rows and the selected one are all as they were.
spec fn App.keeps_rows_of(self, earlier: App) -> Bool {
  identical(@listing, earlier.listing)
    and @selected == earlier.selected
    and @hidden_choice == earlier.hidden_choice
}

spec fn App.selected_boot(self) -> Int? { @listing.rows.value.get(@selected)?.boot }

// The selected row shows the ring's entry at this position.
spec fn App.is_selected(self, position: Int) -> Bool {
  0 <= position < @listing.ring.entries.size
    and @listing.events.value.has(@listing.ring.entries[position].event)
    and @listing.ring.entries[..position].count(entry => @listing.events.value.has(entry.event))
      == @selected
}

// Whenever there are rows, there's such a position, so the claims about it leave no row out.
pub proof fn selected_row_has_a_position(app: App) {
  require not app.listing.rows.value.is_empty()
  claim any position in 0..app.listing.ring.entries.size {
    app.is_selected(position)
      and app.listing.ring.entries[position] == app.listing.rows.value[app.selected]
  }

  row_has_a_position(app.listing.ring.entries, app.listing.events.value, app.selected)
}

proof fn row_has_a_position(entries: [Entry], events: [Size], row: Int) {
  require 0 <= row < entries.filter(entry => events.has(entry.event)).size
  claim any position in 0..entries.size {
    events.has(entries[position].event)
      and entries[..position].count(entry => events.has(entry.event)) == row
      and entries[position] == entries.filter(entry => events.has(entry.event))[row]
  }

  earlier = entries[..entries.size - 1]
  if row < earlier.filter(entry => events.has(entry.event)).size {
    row_has_a_position(earlier, events, row)
  }
}

// The line names the severity of every matching write that was lost after the selected entry.
pub proof fn every_later_loss_is_named(app: App, writes: [Entry], position: Int, lost: Int) {
  require app.listing.is_record_of(writes), app.is_selected(position)
  require is_lost(writes, app.listing.ring.capacity, lost),
    app.listing.events.value.has(writes[lost].event)
  require positions_kept(writes, app.listing.ring.capacity).get(position) is some(shown)
    and shown < lost

  claim app.may_be_missing(writes[lost].severity)

  listing.nothing_is_lost_once_complete(app.listing, writes, lost)
}
