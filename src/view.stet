// What the screen shows, and what each key does.
import extra/term_ui as ui
import extra/tui { Run, Style }
import ./app { App, Page }
import ./counter { format_sum }
import ./entry { Severity }
import ./line_input
import ./listing { Listing }
import ./prompt { Prompt }
import ./tables

// This runs again after every key, so change the state only inside a handler.
pub fn show(edit app: App) {
  // Any key removes a save's message, and then does its usual job.
  ui.intercept_keys(_ => {
    app.clear_confirmation()
    false
  })

  heading(app)
  if app.listing.gets_warning {
    ui.text(
      "This device lost entries that it should have kept, so a replay isn't exact.",
      style: Style { color: :yellow },
    )
  }

  if app.listing.is_replaying() { replay_banner(app.listing) }
  ui.separator()
  match app.page {
    :entries => tables.entries(edit app)
    :summary => tables.summary(edit app)
    :coverage => tables.coverage(edit app)
  }

  ui.separator()
  if app.page is :entries and not app.listing.rows.value.is_empty() { completeness_line(app) }
  totals_line(app.listing)
  if ui.is_pressed(:tab) { app.turn_page() }
  if app.prompt is some(prompt) { prompt_line(edit app, prompt) } else { commands(edit app) }
}

fn commands(edit app: App) {
  if ui.is_pressed(:char('/')) { app.open_prompt(:filter) }
  if ui.is_pressed(:escape) { app.go_back() }
  if ui.is_pressed(:char('r')) { app.open_prompt(:slots) }
  if ui.is_pressed(:char('-')) { app.halve_ring() }
  if ui.is_pressed(:char('+')) { app.double_ring() }
  if app.page is :entries { time_commands(edit app) }
  if app.page is :entries and ui.is_pressed(:char('w')) { app.open_prompt(:file_name) }
  if app.page is :coverage and ui.is_pressed(:enter) { app.go_to_first_retained() }
  if ui.is_pressed(:char('q')) { ui.quit() }

  // Two fixed lines, as at a prompt, so that the table keeps its height.
  key_hints([
    ("Tab", "page"),
    ("/", "filter"),
    ("r", "replay"),
    ("-", "halve ring"),
    ("+", "double"),
    ("Esc", "back"),
    ("q", "quit"),
  ])
  if not app.confirmation.is_empty() {
    return ui.text(app.confirmation, style: Style { color: :green })
  }

  key_hints(match app.page {
    :entries => [
      ("↑↓", "row"),
      ("←→", "by {app.step.title}"),
      ("s", "change step"),
      ("t", "go to time"),
      ("w", "save"),
    ]
    :summary => [("↑↓", "row")]
    :coverage => [("↑↓", "row"), ("Enter", "go to first retained entry")]
  })
}

fn time_commands(edit app: App) {
  if ui.is_pressed(:left) { app.step_earlier() }
  if ui.is_pressed(:right) { app.step_later() }
  if ui.is_pressed(:char('s')) { app.change_step() }
  if ui.is_pressed(:char('t')) { app.open_prompt(:time) }
}

fn prompt_line(edit app: App, prompt: Prompt) {
  wording = prompt.question.wording()
  boots_hint = if app.listing.dump.value.has_several_boots() { wording.boots_hint } else { "" }
  ui.row(gap: 1, () => {
    ui.label(wording.label, style: Style { bold: true })
    var editor = copy prompt.editor
    is_entered =
      line_input.show(prompt.question.name, edit editor, wording.placeholder + boots_hint)
    app.set_editor(editor)
    if is_entered { app.accept_prompt() }
  })

  if ui.is_pressed(:escape) { app.cancel_prompt() }

  refusal =
    app.prompt?.refusal else return key_hints([("Enter", "accept"), ("Esc", wording.escape_hint)])

  style = Style { color: :red }
  if wording.wraps_refusal {
    ui.text(refusal.message, style: style)
  } else {
    ui.label(refusal.message, style: style)
  }
}

fn key_hints(hints: List<(Str, Text)>) {
  var runs = List<Run>()
  for (key, action) in hints {
    runs.push(Run { text: key, style: Style { bold: true } })
    runs.push(Run { text: " {action}  ", style: Style { dim: true } })
  }

  ui.styled_text(runs, wraps: false)
}

fn heading(app: App) {
  ring = app.listing.ring.value
  ui.row(gap: 2, () => {
    for page in Page.all {
      is_open = page == app.page
      ui.label(page.title, style: Style { bold: is_open, underline: is_open, dim: not is_open })
    }

    ui.label(app.file_name, align: :right, width: :fill)
    ui.label("{ring.entries.size.with_commas()} of {ring.capacity.with_noun("slot", "slots")} used")
  })
}

fn replay_banner(listing: Listing) {
  device = listing.dump.ring
  extra = listing.more_lost().with_noun("more entry", "more entries")
  ui.text(
    "Replay: a ring of {listing.ring.capacity.with_commas()} would have lost {extra} than the device's {device.capacity.with_commas()}.",
    style: Style { color: :cyan, bold: true },
  )
}

fn completeness_line(app: App) {
  missing = Severity.all.reversed().filter(severity => app.may_be_missing(severity))
  if missing.is_empty() { return ui.text("Complete from here on.") }

  names = missing.map(severity => severity.name).join(", ")
  ui.text("May be missing here: {names}.", style: Style { color: :yellow })
}

fn totals_line(listing: Listing) {
  written = format_sum(listing.totals.written)
  retained = format_sum(listing.totals.retained)
  lost = format_sum(listing.totals.lost)
  scope = if listing.shows_all_events() { "All events" } else { "Matching \"{listing.filter}\"" }
  ui.text("{scope}: {written} written = {retained} retained + {lost} lost")
}
