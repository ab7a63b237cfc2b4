// What the viewer is showing, and what the user can do to it. It knows nothing about the screen.
part app_proof

import io
import extra/tui
import ./anchor { Anchor }
import ./clock
import ./counter { Counter }
import ./coverage
import ./drop_rule { is_lost, positions_kept }
import ./dump { Dump }
import ./entry { Boot, Entry, Severity, Time }
import ./listing { Listing }
import ./report
import ./timeline { Step }

pub table Page | title: Str {
  entries      | "Entries"
  summary      | "Summary"
  coverage     | "Coverage"
}

// What the user can be asked to type.
pub table Prompt | label: Str     | placeholder: Str {
  filter         | "Filter:"      | "part of an event's name"
  time           | "Go to:"       | "2d 03:15, or 03:15:20 on this day"
  slots          | "Replay with:" | "a number of slots, or fault, warning, info or debug"
  file_name      | "Save as:"     | "a file name, such as report.csv"
}

pub type App {
  pub readonly file_name: Text,
  pub readonly listing: Listing,
  pub readonly page: Page = :entries,
  pub readonly step: Step = :minute,

  // The selected row of each page.
  pub readonly selected: Size,
  pub readonly selected_event: Size = 0,
  pub readonly selected_severity: Severity = :fault,

  // The entry that the user last chose, while a filter or a replay hides it.
  hidden_choice: Anchor? = none,

  // What the summary's columns need room for.
  pub readonly widest_name: Size,
  pub readonly most_written: Counter,

  // The open prompt, what's been typed at it, and why that was refused.
  pub readonly prompt: Prompt? = none,
  pub readonly typed: Text = "",
  pub readonly complaint: Text = "",

  // The prompt's field, with its cursor and what can be undone.
  pub readonly editor: tui.Editor = tui.Editor.new([]),

  // What the last key saved, if anything.
  pub readonly confirmation: Text = "",
}
  claim every method { @listing.dump.value == old @listing.dump.value }

  claim @selected < max(@listing.rows.value.size, 1)
  claim if @hidden_choice is some(choice) {
    choice.find(@listing.rows.value) is none
      and timeline.is_stand_in(@listing.rows.value, @selected, choice.entry)
  }

  // No filter or replay takes the user out of the chosen entry's boot while that has a row.
  claim if @hidden_choice is some(choice)
      and @listing.rows.value.any(row => row.boot == choice.entry.boot) {
        @listing.rows.value[@selected].boot == choice.entry.boot
      }

  // The user's choice of entry is kept by everything but a move, or an answer at a prompt.
  claim every pub method except [
    select,
    step_later,
    step_earlier,
    go_to_first_retained,
    accept_prompt,
  ] { @keeps_choice_of(old self) }

// Starts at the newest entry.
pub fn App.new(file_name: Str, take dump: Dump) -> App {
  claim result.listing.dump.value == old dump
    and result.listing.ring.value == (old dump).ring
    and result.listing.filter == ""
  claim result.selected == max(result.listing.rows.value.size - 1, 0)

  widest_name = dump.events.map(event => tui.display_width(event.name)).max() else 0
  most_written = dump.ring.tallies.max_by(tally => tally.written.total())?.written else Counter {}
  listing = Listing.new(dump)
  App {
    file_name,
    widest_name,
    most_written,
    selected: max(listing.rows.value.size - 1, 0),
    listing,
  }
}

// Returns the entry that the user last chose. The selection stays on it or near it.
fn App.choice(self) -> Anchor? {
  claim if @hidden_choice is none and not @listing.rows.value.is_empty() {
    result is some(choice) and choice.is_at(@listing.rows.value, @selected)
  } else {
    result == @hidden_choice
  }

  if @hidden_choice is not none or @listing.rows.value.is_empty() { return @hidden_choice }
  Anchor.new(@listing.rows.value, @selected)
}

// Returns the row to select for a chosen entry, and the choice too if it isn't among the rows.
fn place(choice: Anchor, rows: [Entry]) -> (Size, Anchor?) {
  if choice.find(rows) is some(row) { return (row, none) }
  (timeline.stand_in(rows, choice.entry), choice)
}

fn App.show(edit self, take listing: Listing) {
  proved require listing.dump.value == @listing.dump.value
  claim identical(@listing, old listing)

  // If the chosen entry is among the new rows, it's the one selected.
  claim if (old self).choice() is some(choice) {
    @choice() == choice and every row in 0..@listing.rows.value.size {
      if choice.is_at(@listing.rows.value, row) { @selected == row }
    }
  }

  if @choice() is some(choice) {
    (@selected, @hidden_choice) = place(choice, listing.rows.value)
  }

  @listing = listing
}

// Returns whether a write of this severity that matches the filter may have been lost after the
// selected entry.
pub fn App.may_be_missing(self, severity: Severity) -> Bool {
  claim every position in 0..@listing.ring.entries.size {
    if @is_selected(position) {
      result
        == (coverage.has_loss_among(
          @listing.dump.events,
          @listing.ring.value,
          @listing.events.value,
          Int(severity),
        )
          and match @listing.coverage[Int(severity)].complete_from {
            :start => false
            :unknown | :never => true
            :entry(first) => first > position
          })
    }
  }

  @selected < @listing.rows_in_doubt[Int(severity)]
}

pub fn App.select(edit self, row: Size) {
  require row < max(@listing.rows.value.size, 1)
  claim @selected == row and (@listing.rows.value.is_empty() or @hidden_choice is none)

  @selected = row
  if not @listing.rows.value.is_empty() { @hidden_choice = none }
}

pub fn App.step_later(edit self) {
  if not @listing.rows.value.is_empty() {
    @select(timeline.later(@listing.rows.value, @selected, @step))
  }
}

pub fn App.step_earlier(edit self) {
  if not @listing.rows.value.is_empty() {
    @select(timeline.earlier(@listing.rows.value, @selected, @step))
  }
}

pub fn App.change_step(edit self) { @step = @step.next() }

pub fn App.select_event(edit self, row: Size) { @selected_event = row }

pub fn App.select_severity(edit self, severity: Severity) {
  claim @selected_severity == severity and @keeps_rows_of(old self)

  @selected_severity = severity
}

// Goes to the selected severity's first retained entry, if it has one.
pub fn App.go_to_first_retained(edit self) {
  claim @listing.ring.value == old @listing.ring.value and @listing.filter == old @listing.filter
  claim if old @listing.coverage[Int(@selected_severity)].first_retained is some(at) {
    @page == :entries and @choice() is some(choice) and choice.is_at(@listing.ring.entries, at)
  } else {
    identical(self, old self)
  }

  first = @listing.coverage[Int(@selected_severity)].first_retained else return
  (@selected, @hidden_choice) = place(Anchor.new(@listing.ring.entries, first), @listing.rows.value)
  @page = :entries
}

pub fn App.turn_page(edit self) {
  claim @keeps_rows_of(old self)

  @page = Page.all[(Int(@page) + 1) % Page.all.size]
}

fn App.set_filter(edit self, filter: Str) {
  // A filter changes no event's counts.
  claim @listing.filter == filter and @listing.ring.value == old @listing.ring.value
  claim @keeps_choice_of(old self)

  @selected_event = 0
  @show(@listing.with_filter(filter))
}

fn App.replay(edit self, slots: Size) {
  proved require 1 <= slots <= @listing.dump.ring.capacity
  claim @listing.ring.capacity == slots and @listing.filter == old @listing.filter
  claim @keeps_choice_of(old self)

  @show(@listing.with_slots(slots))
}

pub fn App.halve_ring(edit self) { @replay(@listing.ring.capacity.ceil_div(2)) }

pub fn App.double_ring(edit self) {
  @replay(min(@listing.ring.capacity * 2, @listing.dump.ring.capacity))
}

// Clears the filter, or if there's none, ends the replay.
pub fn App.go_back(edit self) {
  if @listing.filter.is_empty() { @replay(@listing.dump.ring.capacity) } else { @set_filter("") }
}

pub fn App.open_prompt(edit self, prompt: Prompt) {
  claim @keeps_rows_of(old self)

  (@prompt, @complaint) = (prompt, "")
  @typed = if prompt is :filter { @listing.filter } else { "" }
  @editor = tui.Editor.with_text(@typed, [])
}

pub fn App.set_editor(edit self, take editor: tui.Editor) {
  claim @listing.ring.value == old @listing.ring.value
  claim if old @prompt == :file_name { @keeps_rows_of(old self) }

  typed = editor.text()
  @editor = editor
  if typed != @typed { @set_typed(typed) }
}

// The filter follows each key, without waiting for Enter.
fn App.set_typed(edit self, typed: Str) {
  claim @keeps_choice_of(old self)
  claim @listing.filter == if old @prompt == :filter { typed } else { old @listing.filter }
  claim @listing.ring.value == old @listing.ring.value
  claim if old @prompt == :file_name { @keeps_rows_of(old self) }

  (@typed, @complaint) = (typed, "")
  if @prompt == :filter { @set_filter(typed) }
}

// An answer that's refused stays at the prompt, to be corrected.
pub fn App.accept_prompt(edit self) {
  // An answer chooses an entry only if it's a time, or a filter whose entries the user can see.
  claim @keeps_choice_of(old self)
    or old @prompt == :time
    or (old @prompt == :filter and old @page == :entries)

  // Going to a time leaves the selected entry's boot only for one that the user names.
  claim if old @prompt == :time {
    @selected_boot() == (old self).selected_boot()
      or @selected_boot() == clock.cut_boot(old @typed).0?.to_int()
  }

  // Saving changes no row, count or chosen entry, whether or not it succeeds.
  claim if old @prompt == :file_name { @keeps_rows_of(old self) }

  prompt = @prompt else return
  match prompt {
    // If the filter is cleared later, the user sees what happened around the entry that it found.
    :filter => if @page is :entries { @select(@selected) }
    :time => @go_to_typed_time()
    :slots => @replay_typed_slots()
    :file_name => @save_as_typed_name()
  }

  if @complaint.is_empty() { @prompt = none }
}

fn App.go_to_typed_time(edit self) {
  (typed_boot, typed_time) = clock.cut_boot(@typed)
  near = if typed_boot is none { @listing.rows.value.get(@selected)?.time else 0 } else { 0 }
  time = clock.parse(typed_time, near) else {
    @complaint = "Type a time such as 2d 03:15:20."
    return
  }

  last_boot = @listing.dump.value.last_boot()
  if typed_boot is none {
    if @listing.rows.value.get(@selected)?.boot is some(boot) { @go_to(boot, time) }
  } else if typed_boot?.to_int() is some(boot) and 1 <= boot <= last_boot {
    @go_to(boot, time)
  } else {
    @complaint = "Type a boot from 1 to {last_boot}."
  }
}

fn App.go_to(edit self, boot: Boot, time: Time) {
  claim if @listing.rows.value.any(row => row.boot == boot) {
    timeline.is_nearest(@listing.rows.value, @selected, boot, time)
  } else {
    @selected == old @selected and @hidden_choice == old @hidden_choice
  }

  if timeline.nearest(@listing.rows.value, boot, time) is some(row) {
    @select(row)
  } else {
    @complaint = "Boot {boot} has no entries shown."
  }
}

// A larger ring would have kept entries that the dump doesn't have, so it can't be replayed.
fn App.replay_typed_slots(edit self) {
  if Severity.from_name(@typed.trim()) is some(severity) {
    @replay_slots_needed(severity)
  } else if @typed.trim().replace(",", "").to_int() is some(slots)
      and 1 <= slots <= @listing.dump.ring.capacity {
    @replay(slots)
  } else {
    @complaint = "Type a number from 1 to {@listing.dump.ring.capacity.with_commas()}."
  }
}

fn App.replay_slots_needed(edit self, severity: Severity) {
  claim @keeps_choice_of(old self)
  claim if old @listing.coverage[Int(severity)].slots_needed <= @listing.dump.ring.capacity {
    @listing.ring.capacity == old @listing.coverage[Int(severity)].slots_needed
  } else {
    @keeps_rows_of(old self) and not @complaint.is_empty()
  }

  (needed, most) = (@listing.coverage[Int(severity)].slots_needed, @listing.dump.ring.capacity)
  if needed <= most {
    @replay(Size(needed))
  } else {
    @complaint =
      "That needs {"{needed}".with_commas()} slots, and the device has {most.with_commas()}."
  }
}

fn App.save_as_typed_name(edit self) {
  claim @keeps_rows_of(old self)

  // What's saved is the rows, and the prompt closes just if that succeeded.
  claim before report.save(name, events, rows) {
    name == old @typed.trim()
      and events == old @listing.dump.events
      and rows == old @listing.rows.value
  }

  claim @complaint.is_empty() == report.save returned _

  name = @typed.trim()
  if name.is_empty() or name.has('/') {
    @complaint = "Type a file name with no folder."
    return
  }

  report.save(name, @listing.dump.events, @listing.rows.value) catch e {
    @complaint = match e {
      io.Error(error) => "Can't save {name}: {error.reason}."
      report.InTheWay(file) => "Can't save {name}: {file.reason}."
    }

    return
  }

  // The same name may have failed before, as when the disk was full.
  @complaint = ""
  @confirmation = "Saved {@listing.rows.value.size.with_noun("entry", "entries")} to {name}."
}

pub fn App.clear_confirmation(edit self) {
  claim @keeps_rows_of(old self)

  @confirmation = ""
}

pub fn App.cancel_prompt(edit self) {
  claim if old @prompt == :file_name { @keeps_rows_of(old self) }

  if @prompt == :filter { @set_filter("") }
  @prompt = none
}
