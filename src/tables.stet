// The two tables: the ring's entries, and the summary of each event type.
import unicode
import extra/fuzzy
import extra/term_ui as ui
import extra/tui { Run, Style }
import ./app { App }
import ./clock
import ./entry { Severity }

const entry_columns = [
  ui.TableColumn { title: "Time", width: :fit, align: :right },
  ui.TableColumn { title: "Severity", width: :fixed(8) },
  ui.TableColumn { title: "Event" },
  ui.TableColumn { title: "Value", width: :fixed(10), align: :right },
]

const summary_columns = [
  ui.TableColumn { title: "Event" },
  ui.TableColumn { title: "Severity", width: :fixed(8) },
  ui.TableColumn { title: "   Written", width: :fit, align: :right },
  ui.TableColumn { title: "  Retained", width: :fit, align: :right },
  ui.TableColumn { title: "      Lost", width: :fit, align: :right },
  ui.TableColumn { title: "  Wraps", width: :fit, align: :right },
]

// A replay adds how many more of each event were lost than on the device.
const replay_columns =
  summary_columns[..] + [ui.TableColumn { title: "  More lost", width: :fit, align: :right }]

table style_of(severity: Severity) -> Style {
  :debug   => Style { dim: true }
  :info    => Style {}
  :warning => Style { color: :yellow }
  :fault   => Style { color: :red, bold: true }
}

pub fn entries(edit app: App) {
  count = app.rows.value.size
  if app.dump.ring.entries.is_empty() { return notice("The ring is empty.") }
  if count == 0 { return notice("No retained entry matches the filter.") }

  query = fuzzy.query(app.filter)
  selected = ui.table_list(
    "entries",
    entry_columns,
    count,
    app.selected,
    takes_focus: false,
    (row, column) => {
      entry = app.rows.value[row]
      style = style_of(entry.severity)
      match column {
        0 => ui.label(clock.format(entry.time), style: style, align: :right)
        1 => ui.label(entry.severity.name, style: style)
        2 => name_cell(app.dump.events[entry.event].name, query, style)
        else => ui.label("{entry.value}", style: style, align: :right)
      }
    },
  )
  if selected != app.selected { app.select(selected) }
}

pub fn summary(edit app: App) {
  count = app.events.value.size
  if app.dump.events.is_empty() { return notice("The dump has no event types.") }
  if count == 0 { return notice("No event type matches the filter.") }

  query = fuzzy.query(app.filter)
  columns = if app.is_replaying() { replay_columns[..] } else { summary_columns[..] }
  app.selected_event = ui.table_list(
    "summary",
    columns,
    count,
    app.selected_event,
    takes_focus: false,
    (row, column) => {
      event = app.events.value[row]
      (event_type, tally) = (app.dump.events[event], app.ring.tallies[event])
      style = style_of(event_type.severity)
      match column {
        0 => name_cell(event_type.name, query, style)
        1 => ui.label(event_type.severity.name, style: style)
        2 => number_cell(tally.written.total())
        3 => number_cell(tally.retained())
        4 => number_cell(tally.lost)
        5 => number_cell(tally.written.wraps)
        else => number_cell(tally.lost - app.dump.ring.tallies[event].lost)
      }
    },
  )
}

// Underlines the letters that the filter matched.
fn name_cell(name: Str, query: fuzzy.Query, style: Style) {
  matched = query.match_offsets(name)
  var runs = List<Run>()
  for (offset, letter) in unicode.char_indices(name) {
    runs.push(Run { text: "{letter}", style: Style { ..style, underline: matched.has(offset) } })
  }

  ui.styled_text(runs, wraps: false)
}

fn number_cell(number: Int) {
  ui.label(number.with_commas(), style: Style { dim: number == 0 }, align: :right)
}

fn notice(text: Str) {
  ui.text(text)
  ui.spacer()
}
