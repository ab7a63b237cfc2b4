// The three tables: the ring's entries, each event type's summary and each severity's coverage.
import unicode
import extra/fuzzy
import extra/term_ui as ui
import extra/tui { Style, StyledRange }
import ./app { App }
import ./clock
import ./counter { format_sum }
import ./entry { Entry, Severity }
import ./listing { Listing }

table EntryColumn | title: Str | width: ui.Length | align: ui.Align {
  boot            | "Boot"     | :fit             | :right
  time            | "Time"     | :fit             | :right
  severity        | "Severity" | :fixed(8)        | :left
  event           | "Event"    | :fill            | :left
  value           | "Value"    | :fixed(10)       | :right
}

table SummaryColumn | title: Str  | align: ui.Align {
  event             | "Event"     | :left
  severity          | "Severity"  | :left
  written           | "Written"   | :right
  retained          | "Retained"  | :right
  lost              | "Lost"      | :right
  wraps             | "Wraps"     | :right
  more_lost         | "More lost" | :right  // In a replay, than on the device.
}

table CoverageColumn | title: Str      | align: ui.Align {
  severity           | "Severity"      | :left
  written            | "Written"       | :right
  lost               | "Lost"          | :right
  complete_from      | "Complete from" | :right
  slots_needed       | "Slots needed"  | :right
}

table style_of(severity: Severity) -> Style {
  :debug   => Style { dim: true }
  :info    => Style {}
  :warning => Style { color: :yellow }
  :fault   => Style { color: :red, bold: true }
}

pub fn entries(edit app: App) {
  count = app.listing.rows.value.size
  if app.listing.dump.ring.entries.is_empty() { return notice("The ring is empty.") }
  if count == 0 { return notice("No retained entry matches the filter.") }

  query = fuzzy.query(app.listing.filter)
  columns =
    EntryColumn.all.filter(column => column != :boot or app.listing.dump.value.has_several_boots())
  selected = ui.table_list(
    "entries",
    columns.map(column => ui.TableColumn {
      title: column.title,
      width: column.width,
      align: column.align,
    }),
    count,
    app.selected,
    takes_focus: false,
    (row, column) => {
      entry = app.listing.rows.value[row]
      style = style_of(entry.severity)
      match columns[column] {
        :boot => ui.label("{entry.boot}", style: style, align: :right)
        :time => ui.label(clock.format(entry.time), style: style, align: :right)
        :severity => ui.label(entry.severity.name, style: style)
        :event => name_cell(app.listing.dump.events[entry.event].name, query, style)
        :value => ui.label("{entry.value}", style: style, align: :right)
      }
    },
  )
  if selected != app.selected { app.select(selected) }
}

pub fn summary(edit app: App) {
  count = app.listing.events.value.size
  if app.listing.dump.events.is_empty() { return notice("The dump has no event types.") }
  if count == 0 { return notice("No event type matches the filter.") }

  query = fuzzy.query(app.listing.filter)
  ui.with_size((width, _) => {
    columns = columns_that_fit(app, width)
    headings = columns.map(column => ui.TableColumn {
      title: column.title,
      width: if column is :event { :fill } else { :fixed(width_of(app, column)) },
      align: column.align,
    })

    selected = ui.table_list(
      "summary",
      headings,
      count,
      app.selected_event,
      takes_focus: false,
      (row, column) => summary_cell(
        app.listing,
        app.listing.events.value[row],
        columns[column],
        query,
      ),
    )
    app.select_event(selected)
  })
}

// Gives up the columns that matter least, so that names and counts aren't cut short.
fn columns_that_fit(app: App, width: Size) -> List<SummaryColumn> {
  var columns =
    SummaryColumn.all.filter(column => column != :more_lost or app.listing.is_replaying())
  for spare in [SummaryColumn.wraps, :severity] {
    // Each column is followed by a space or by the scrollbar.
    if columns.sum(column => width_of(app, column) + 1) > width {
      columns.retain(column => column != spare)
    }
  }

  columns
}

fn width_of(app: App, column: SummaryColumn) -> Size {
  widest = match column {
    :event => app.widest.name
    :severity => 0
    :written | :lost => app.widest.written.total().with_commas().size
    :retained | :more_lost => app.listing.dump.ring.entries.size.with_commas().size
    :wraps => Int(app.widest.written.wraps).with_commas().size
  }

  max(widest, column.title.size) + if column.align is :right { 1 } else { 0 }
}

fn summary_cell(listing: Listing, event: Size, column: SummaryColumn, query: fuzzy.Query) {
  (event_type, tally) = (listing.dump.events[event], listing.ring.tallies[event])
  style = style_of(event_type.severity)
  match column {
    :event => name_cell(event_type.name, query, style)
    :severity => ui.label(event_type.severity.name, style: style)
    :written => number_cell(tally.written.total())
    :retained => number_cell(tally.retained())
    :lost => number_cell(tally.lost)
    :wraps => number_cell(tally.written.wraps)
    :more_lost => number_cell(tally.lost - listing.dump.ring.tallies[event].lost)
  }
}

pub fn coverage(edit app: App) {
  severities = Severity.all.reversed()
  ui.with_size((width, _) => {
    headings = coverage_headings(app.listing, width)
    selected = ui.table_list(
      "coverage",
      headings,
      severities.size,
      severities.size - 1 - Int(app.selected_severity),
      takes_focus: false,
      (row, column) => ui.label(
        coverage_text(app.listing, severities[row], CoverageColumn.all[column]),
        style: style_of(severities[row]),
        align: headings[column].align,
      ),
    )
    app.select_severity(severities[selected])
  })
}

// Gives up the padding between columns, and then the end of a time, so that counts stay whole.
fn coverage_headings(listing: Listing, width: Size) -> List<ui.TableColumn> {
  is_roomy = CoverageColumn.all.sum(column => coverage_width(listing, column) + 3) <= width
  CoverageColumn.all.map(column => ui.TableColumn {
    title: column.title,
    width: if is_roomy {
      :fixed(coverage_width(listing, column) + 2)
    } else if column is :complete_from {
      :fill
    } else {
      :fixed(coverage_width(listing, column))
    },
    align: column.align,
  })
}

fn coverage_width(listing: Listing, column: CoverageColumn) -> Size {
  widest = Severity.all.map(severity => coverage_text(listing, severity, column).size).max() else 0
  max(widest, column.title.size)
}

fn coverage_text(listing: Listing, severity: Severity, column: CoverageColumn) -> Text {
  row = listing.coverage[Int(severity)]
  match column {
    :severity => severity.name
    :written => format_sum(row.written)
    :lost => format_sum(row.lost)
    :slots_needed => format_sum(row.slots_needed)
    :complete_from => match row.complete_from {
      :start => "start"
      :unknown => "unknown"
      :never => "never"
      :entry(at) => boot_and_time(listing, listing.ring.entries[at])
    }
  }
}

fn boot_and_time(listing: Listing, entry: Entry) -> Text {
  time = clock.format(entry.time)
  if listing.dump.value.has_several_boots() { "b{entry.boot} {time}" } else { time }
}

// Underlines the letters that the filter matched.
fn name_cell(name: Str, query: fuzzy.Query, style: Style) {
  var ranges: List<StyledRange> = [StyledRange { start: 0, end: name.size, style }]
  for offset in query.match_offsets(name) {
    // A letter and its marks are drawn as one, in the style of their first byte.
    start = unicode.grapheme_start(name, offset)
    ranges.push(StyledRange { start, end: start + 1, style: Style { ..style, underline: true } })
  }

  ui.styled_text(tui.styled_runs(name, ranges), wraps: false)
}

fn number_cell(number: Int) {
  ui.label(number.with_commas(), style: Style { dim: number == 0 }, align: :right)
}

fn notice(text: Str) {
  ui.text(text)
  ui.spacer()
}
