// What the screen shows, and what each key does.
import extra/term_ui as ui
import extra/tui { Style }
import ./app { App, Page }
import ./tables

// This runs again after every key, so change the state only inside a handler.
pub fn show(edit app: App) {
  heading(app)
  ui.separator()
  match app.page {
    :entries => tables.entries(edit app)
    :summary => tables.summary(edit app)
  }

  ui.separator()
  totals_line(app)
  if ui.is_pressed(:tab, help: "page") { app.turn_page() }
  if ui.is_pressed(:char('q'), help: "quit") { ui.quit() }
  ui.key_help()
}

fn heading(app: App) {
  ring = app.dump.ring
  ui.row(gap: 2, () => {
    for page in Page.all {
      is_open = page == app.page
      ui.label(page.title, style: Style { bold: is_open, underline: is_open, dim: not is_open })
    }

    ui.label(app.file_name, align: :right, width: :fill)
    ui.label("{ring.entries.size.with_commas()} of {ring.capacity.with_noun("slot", "slots")} used")
  })
}

fn totals_line(app: App) {
  written = "{app.totals.written}".with_commas()
  retained = "{app.totals.retained}".with_commas()
  lost = "{app.totals.lost}".with_commas()
  ui.text("{written} written = {retained} retained + {lost} lost")
}
