// Presses keys in the view and reads its screen, with no terminal, for the tests in this folder.
import io
import extra/term_ui as ui
import extra/tui
import ../app { App }
import ../dump { Dump }
import ../fixtures { small_dump, ten_writes, three_boots }
import ../view

pub const up = "\x1b[A"
pub const down = "\x1b[B"
pub const left = "\x1b[D"
pub const right = "\x1b[C"
pub const home = "\x1b[H"
pub const escape = "\x1b"
pub const to_coverage = "\t\t"

pub fn render(edit session: ui.Session, edit app: App) -> tui.Frame {
  session.render((edit provider) => with ui.View = edit provider { view.show(edit app) })
}

// Draws a frame after each group of keys, and returns the last.
pub fn frame_after(groups: [Str], dump: Dump, height: Size = 17) -> tui.Frame {
  var app = App.new("pump.ring", dump), session = ui.Session.new((80, height))
  var frame = render(edit session, edit app)
  for keys in groups {
    session.send_keys(keys)
    frame = render(edit session, edit app)
  }

  frame
}

pub fn squeezed(line: Str) -> Text { line.words().list().join(" ") }

// Returns the lines that have words on them, with one space between words.
pub fn lines_of(frame: tui.Frame) -> List<Text> {
  lines = frame.text().lines().map(line => squeezed(line))
  lines.filter(line => not line.is_empty() and not line.starts_with("─"))
}

pub fn screen_after(groups: [Str], dump: Dump = small_dump()) -> List<Text> {
  lines_of(frame_after(groups, dump))
}

pub fn selection_after(groups: [Str], dump: Dump = small_dump()) -> Text {
  squeezed(ui.highlighted_text(frame_after(groups, dump)))
}

// Returns the rows of `small_dump` that are shown.
pub fn entries_after(groups: [Str]) -> List<Text> {
  screen_after(groups).filter(line => line.starts_with("0d"))
}

// Returns the number of the entry that's selected.
pub fn entry_after(groups: [Str], dump: Dump = three_boots()) -> Int {
  row = selection_after(groups, dump)
  row.words().last()?.to_int() else panic("no entry is selected")
}

// Returns the four rows of Coverage, which the keys have to leave open.
pub fn coverage_after(groups: [Str], dump: Dump = ten_writes()) -> List<Text> {
  screen = screen_after(groups, dump)
  top = screen.find("Severity Written Lost Complete from Slots needed") else panic("{screen}")
  screen[top + 1..top + 5]
}

pub const csv_heading = "boot,time,severity,event,value"

// Returns the lines of a saved file that come after its heading.
pub fn saved_rows(name: Str) -> List<Text> {
  text = io.read_text("./{name}")
  rows = text.strip_prefix("{csv_heading}\n") else panic("it has no heading: {text}")
  expect text.ends_with("\n")
  rows.split('\n').map(row => "{row}")[..rows.count("\n")]
}
