// The viewer's state, and what the user can do to it. src/view.stet draws it and reads the keys.
part app_prompts, app_proof

import io
import extra/tui
import ./anchor { Anchor }
import ./clock
import ./counter { format_sum }
import ./coverage
import ./drop_rule { is_lost, positions_kept }
import ./dump { Dump }
import ./entry { Boot, Entry, Severity, Time }
import ./listing { Listing }
import ./prompt { Prompt, Question, Refusal }
import ./report
import ./summary { Widest }
import ./timeline { Step }

pub table Page | title: Str {
  entries      | "Entries"
  summary      | "Summary"
  coverage     | "Coverage"
}

pub type App {
  pub readonly file_name: Text,
  pub readonly listing: Listing,
  pub readonly widest: Widest,
  pub readonly page: Page = :entries,
  pub readonly step: Step = :minute,

  // The selected row of each page.
  pub readonly selected: Size,
  pub readonly selected_event: Size = 0,
  pub readonly selected_severity: Severity = :fault,

  // The entry that the user last chose, while a filter or a replay hides it.
  hidden_choice: Anchor? = none,

  pub readonly prompt: Prompt? = none,

  // What the last key saved, if anything.
  pub readonly confirmation: Text = "",
}
  claim every method { @listing.dump.value == old @listing.dump.value }

  claim @selected < max(@listing.rows.value.size, 1)
  claim if @hidden_choice is some(choice) {
    choice.find(@listing.rows.value) is none
      and timeline.is_stand_in(@listing.rows.value, @selected, choice.entry)
  }

  // No filter or replay takes the user out of the chosen entry's boot while that has a row.
  claim if @hidden_choice is some(choice)
      and @listing.rows.value.any(row => row.boot == choice.entry.boot) {
        @listing.rows.value[@selected].boot == choice.entry.boot
      }

  // The user's choice of entry is kept by everything but a move, or an answer at a prompt.
  claim every pub method except [
    select,
    step_later,
    step_earlier,
    go_to_first_retained,
    accept_prompt,
  ] { @keeps_choice_of(old self) }

// Starts at the newest entry.
pub fn App.new(file_name: Str, take dump: Dump) -> App {
  claim result.listing.dump.value == old dump
    and result.listing.ring.value == (old dump).ring
    and result.listing.filter == ""
  claim result.selected == max(result.listing.rows.value.size - 1, 0)

  listing = Listing.new(dump)
  newest = max(listing.rows.value.size - 1, 0)
  App { file_name, widest: summary.widest(listing.dump.value), listing, selected: newest }
}

// Returns the entry that the user last chose. The selection stays on it or near it.
fn App.choice(self) -> Anchor? {
  claim if @hidden_choice is none and not @listing.rows.value.is_empty() {
    result is some(choice) and choice.is_at(@listing.rows.value, @selected)
  } else {
    result == @hidden_choice
  }

  if @hidden_choice is not none or @listing.rows.value.is_empty() { return @hidden_choice }
  Anchor.new(@listing.rows.value, @selected)
}

// Returns the row to select for a chosen entry, and the choice too if it isn't among the rows.
fn place(choice: Anchor, rows: [Entry]) -> (Size, Anchor?) {
  if choice.find(rows) is some(row) { return (row, none) }
  (timeline.stand_in(rows, choice.entry), choice)
}

fn App.show(edit self, take listing: Listing) {
  proved require listing.dump.value == @listing.dump.value
  claim identical(@listing, old listing)

  // If the chosen entry is among the new rows, it's the one selected.
  claim if (old self).choice() is some(choice) {
    @choice() == choice and every row in 0..@listing.rows.value.size {
      if choice.is_at(@listing.rows.value, row) { @selected == row }
    }
  }

  if @choice() is some(choice) {
    (@selected, @hidden_choice) = place(choice, listing.rows.value)
  }

  @listing = listing
}

// Returns whether a write of this severity that matches the filter may have been lost after the
// selected entry.
pub fn App.may_be_missing(self, severity: Severity) -> Bool {
  claim every position in 0..@listing.ring.entries.size {
    if @is_selected(position) {
      result
        == (coverage.has_loss_among(
          @listing.dump.events,
          @listing.ring.value,
          @listing.events.value,
          Int(severity),
        )
          and match @listing.coverage[Int(severity)].complete_from {
            :start => false
            :unknown | :never => true
            :entry(first) => first > position
          })
    }
  }

  @selected < @listing.rows_in_doubt[Int(severity)]
}

pub fn App.select(edit self, row: Size) {
  require row < max(@listing.rows.value.size, 1)
  claim @selected == row and (@listing.rows.value.is_empty() or @hidden_choice is none)

  @selected = row
  if not @listing.rows.value.is_empty() { @hidden_choice = none }
}

pub fn App.step_later(edit self) {
  if not @listing.rows.value.is_empty() {
    @select(timeline.later(@listing.rows.value, @selected, @step))
  }
}

pub fn App.step_earlier(edit self) {
  if not @listing.rows.value.is_empty() {
    @select(timeline.earlier(@listing.rows.value, @selected, @step))
  }
}

pub fn App.change_step(edit self) { @step = @step.next() }

pub fn App.select_event(edit self, row: Size) { @selected_event = row }

pub fn App.select_severity(edit self, severity: Severity) {
  claim @selected_severity == severity and @keeps_rows_of(old self)

  @selected_severity = severity
}

// Goes to the selected severity's first retained entry, if it has one.
pub fn App.go_to_first_retained(edit self) {
  claim @listing.ring.value == old @listing.ring.value and @listing.filter == old @listing.filter
  claim if old @listing.coverage[Int(@selected_severity)].first_retained is some(at) {
    @page == :entries and @choice() is some(choice) and choice.is_at(@listing.ring.entries, at)
  } else {
    identical(self, old self)
  }

  first = @listing.coverage[Int(@selected_severity)].first_retained else return
  (@selected, @hidden_choice) = place(Anchor.new(@listing.ring.entries, first), @listing.rows.value)
  @page = :entries
}

pub fn App.turn_page(edit self) {
  claim @keeps_rows_of(old self)

  @page = Page.all[(Int(@page) + 1) % Page.all.size]
}

fn App.set_filter(edit self, filter: Str) {
  // A filter changes no event's counts.
  claim @listing.filter == filter and @listing.ring.value == old @listing.ring.value
  claim @keeps_choice_of(old self)

  @selected_event = 0
  @show(@listing.with_filter(filter))
}

fn App.replay(edit self, slots: Size) {
  proved require 1 <= slots <= @listing.dump.ring.capacity
  claim @listing.ring.capacity == slots and @listing.filter == old @listing.filter
  claim @keeps_choice_of(old self)

  @show(@listing.with_slots(slots))
}

pub fn App.halve_ring(edit self) { @replay(@listing.ring.capacity.ceil_div(2)) }

pub fn App.double_ring(edit self) {
  @replay(min(@listing.ring.capacity * 2, @listing.dump.ring.capacity))
}

// Clears the filter, or if there's none, ends the replay.
pub fn App.go_back(edit self) {
  if @listing.filter.is_empty() { @replay(@listing.dump.ring.capacity) } else { @set_filter("") }
}
