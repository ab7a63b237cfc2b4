// A question that the user answers by typing a line.
import extra/tui { Editor }

pub type Question = filter | time | slots | file_name

// All that differs in how the questions are drawn.
pub data Wording {
  label: Str,
  placeholder: Str,
  boots_hint: Str = "",  // This follows the placeholder if the dump has several boots.
  escape_hint: Str = "cancel",
  wraps_refusal: Bool = false,
}

pub fn Question.wording(self) -> Wording {
  match self {
    :filter => Wording {
      label: "Filter:",
      placeholder: "part of an event's name",
      escape_hint: "clear",
    }
    :time => Wording {
      label: "Go to:",
      placeholder: "2d 03:15, or 03:15:20 on this day",
      boots_hint: ", or b2 1d 03:15 in boot 2",
    }
    :slots => Wording {
      label: "Replay with:",
      placeholder: "a number of slots, or fault, warning, info or debug",
    }
    :file_name => Wording {
      label: "Save as:",
      placeholder: "a file name, such as report.csv",
      wraps_refusal: true,  // A long name mustn't push the reason off the screen.
    }
  }
}

// Why an answer wasn't taken, as the user reads it.
pub data Refusal { message: Text }

// An open prompt. `editor` has what's been typed, the cursor and what can be undone.
pub data Prompt { question: Question, editor: Editor, refusal: Refusal? = none }

// A refusal lasts until the answer is changed.
pub fn Prompt.set_editor(edit self, take editor: Editor) {
  if editor.text() != @editor.text() { @refusal = none }
  @editor = editor
}
