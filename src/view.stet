// What the screen shows, and what each key does.
import extra/term_ui as ui
import extra/tui { Style }
import ./app { App }
import ./clock
import ./entry { Severity }

const entry_columns = [
  ui.TableColumn { title: "Time", width: :fit, align: :right },
  ui.TableColumn { title: "Severity", width: :fixed(8) },
  ui.TableColumn { title: "Event" },
  ui.TableColumn { title: "Value", width: :fixed(10), align: :right },
]

table style_of(severity: Severity) -> Style {
  :debug   => Style { dim: true }
  :info    => Style {}
  :warning => Style { color: :yellow }
  :fault   => Style { color: :red, bold: true }
}

// This runs again after every key, so change the state only inside a handler.
pub fn show(edit app: App) {
  heading(app)
  ui.separator()
  entry_list(edit app)
  ui.separator()
  if ui.is_pressed(:char('q'), help: "quit") { ui.quit() }
  ui.key_help()
}

fn heading(app: App) {
  ring = app.dump.ring
  ui.row(gap: 2, () => {
    ui.label(app.file_name, style: Style { bold: true }, width: :fill)
    ui.label("{ring.entries.size.with_commas()} of {ring.capacity.with_noun("slot", "slots")} used")
  })
}

fn entry_list(edit app: App) {
  if app.rows.value.is_empty() { return notice("The ring is empty.") }

  selected = ui.table_list(
    "entries",
    entry_columns,
    app.rows.value.size,
    app.selected,
    (row, column) => {
      entry = app.rows.value[row]
      style = style_of(entry.severity)
      match column {
        0 => ui.label(clock.format(entry.time), style: style, align: :right)
        1 => ui.label(entry.severity.name, style: style)
        2 => ui.label(app.dump.events[entry.event].name, style: style)
        else => ui.label("{entry.value}", style: style, align: :right)
      }
    },
  )
  app.select(selected)
}

fn notice(text: Str) {
  ui.text(text)
  ui.spacer()
}
