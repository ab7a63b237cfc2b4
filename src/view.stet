// What the screen shows, and what each key does.
import extra/term_ui as ui
import extra/tui { Style }
import ./app { App, Page, Prompt }
import ./tables

// This runs again after every key, so change the state only inside a handler.
pub fn show(edit app: App) {
  heading(app)
  if app.is_replaying() { replay_banner(app) }
  ui.separator()
  match app.page {
    :entries => tables.entries(edit app)
    :summary => tables.summary(edit app)
  }

  ui.separator()
  totals_line(app)
  if ui.is_pressed(:tab, help: "page") { app.turn_page() }
  if app.prompt is some(prompt) { prompt_line(edit app, prompt) } else { commands(edit app) }
}

fn commands(edit app: App) {
  if ui.is_pressed(:char('/'), help: "filter") { app.open_prompt(:filter) }
  if not app.filter.is_empty() and ui.is_pressed(:escape, help: "clear") { app.set_filter("") }
  replay_commands(edit app)
  if app.page is :entries { time_commands(edit app) }
  if ui.is_pressed(:char('q'), help: "quit") { ui.quit() }
  ui.key_help()
}

fn replay_commands(edit app: App) {
  if ui.is_pressed(:char('r'), help: "replay") { app.open_prompt(:slots) }
  if ui.is_pressed(:char('-'), help: "halve") { app.halve_ring() }
  if app.is_replaying() and ui.is_pressed(:char('+'), help: "double") { app.double_ring() }
  if app.is_replaying() and app.filter.is_empty() and ui.is_pressed(:escape, help: "end replay") {
    app.end_replay()
  }
}

fn time_commands(edit app: App) {
  if ui.is_pressed(:left, help: "-{app.step.title}") { app.step_earlier() }
  if ui.is_pressed(:right, help: "+{app.step.title}") { app.step_later() }
  if ui.is_pressed(:char('s'), help: "step") { app.step = app.step.next() }
  if ui.is_pressed(:char('t'), help: "time") { app.open_prompt(:time) }
}

fn prompt_line(edit app: App, prompt: Prompt) {
  ui.row(gap: 1, () => {
    ui.label(prompt.label, style: Style { bold: true })
    var typed = copy app.typed
    is_entered = ui.text_input(prompt.name, edit typed, placeholder: prompt.placeholder)
    if typed != app.typed { app.set_typed(typed) }
    if is_entered { app.accept_prompt() }
    ui.label(app.complaint, style: Style { color: :red })
  })

  if ui.is_pressed(:escape) { app.cancel_prompt() }
}

fn heading(app: App) {
  ring = app.ring.value
  ui.row(gap: 2, () => {
    for page in Page.all {
      is_open = page == app.page
      ui.label(page.title, style: Style { bold: is_open, underline: is_open, dim: not is_open })
    }

    ui.label(app.file_name, align: :right, width: :fill)
    ui.label("{ring.entries.size.with_commas()} of {ring.capacity.with_noun("slot", "slots")} used")
  })
}

fn replay_banner(app: App) {
  device = app.dump.ring
  extra = (device.entries.size - app.ring.entries.size).with_noun("more entry", "more entries")
  ui.text(
    "Replay: a ring of {app.ring.capacity.with_commas()} would have lost {extra} than the device's {device.capacity.with_commas()}.",
    style: Style { color: :cyan, bold: true },
  )
}

fn totals_line(app: App) {
  written = "{app.totals.written}".with_commas()
  retained = "{app.totals.retained}".with_commas()
  lost = "{app.totals.lost}".with_commas()
  scope = if app.filter.is_blank() { "All events" } else { "Matching \"{app.filter}\"" }
  ui.text("{scope}: {written} written = {retained} retained + {lost} lost")
}
