// The field that a prompt is typed in. It's `ui.text_input`, except that every kind of space goes
// in as a plain one. That widget's text can't be mended afterward, since its cursor would jump to
// the end.
import extra/term_ui as ui
import extra/tui { Editor, Style }

const line_breaks = ascii_set("\r\n")

// Returns true when Enter is pressed.
pub fn show(name: Str, edit editor: Editor, placeholder: Str) -> Bool {
  var is_entered = false
  ui.control(name, width: :fill, _ => {
    is_entered = ui.is_pressed(:enter)
    ui.on_event(event => handle(edit editor, event))
    ui.canvas(height: :fixed(1), (edit frame) => draw(edit frame, editor, placeholder))
  })

  is_entered
}

fn handle(edit editor: Editor, event: tui.Event) -> Bool {
  // Even a key that the editor has no use for would end its step of undo, so try it on a copy.
  var edited = copy editor
  is_used = match event {
    // The editor would use these for more lines or a history, and a prompt has neither.
    :key(:up | :down | :enter, _) | :key(:char('j' | 'n' | 'p'), :ctrl) => false
    :key(:char(c), :plain) => edited.handle_event(:key(:char(plain(c)), :plain))
    :paste(text) => edited.handle_event(:paste(as_one_line(text)))
    else => edited.handle_event(event)
  }

  if is_used { editor = edited }
  is_used
}

fn plain(c: Char) -> Char {
  if c.is_space() or c is '\u{200b}' | '\u{feff}' { ' ' } else { c }
}

// Each line break becomes one space, and any at the end are dropped.
fn as_one_line(pasted: Str) -> Text {
  var line = ""
  for c in pasted.trim_end_chars(line_breaks).replace("\r\n", "\n").chars {
    line.push_char(plain(c))
  }

  line
}

// Scrolls a long text just enough to show the cursor.
fn draw(edit frame: tui.Frame, editor: Editor, placeholder: Str) {
  cursor = tui.display_width(editor.before_cursor)
  hidden = max(cursor + 1 - frame.columns, 0)
  text = editor.text()
  if text.is_empty() {
    frame.put(0, 0, placeholder, Style { dim: true })
  } else {
    frame.put(-hidden, 0, text, Style {})
  }

  frame.cursor = (cursor - hidden, 0)
}
