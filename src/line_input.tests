// What a field shows and holds, and the keys that it reported or left to others.
data Seen { lines: List<List<tui.Run>>, cursor: (Int, Int)?, text: Text, keys: Text }

// Presses each group of keys in the library's field, or in ours.
fn seen_after(groups: [Text], is_library: Bool) -> Seen {
  var session = ui.Session.new((12, 2)), editor = Editor.new([]), text = "", keys = ""
  for group in groups { session.send_keys(group) }
  frame = session.render((edit provider) => with ui.View = edit provider {
    is_entered = if is_library {
      ui.text_input("name", edit text, placeholder: "a long placeholder")
    } else {
      show("name", edit editor, "a long placeholder")
    }

    if is_entered { keys.add("entered ") }
    ui.on_event(_ => {
      keys.add("left ")
      true
    })
  })

  Seen { lines: frame.runs(), cursor: frame.cursor, text: text + editor.text(), keys }
}

// Every key with Ctrl or Alt, the keys that move, a click, and some text.
fn all_keys() -> List<Text> {
  with_ctrl = List.filled_by(32, code => "{Char(u8(code))}")
  with_alt = List.filled_by(26, at => "\x1b{Char(u8('a' + at))}")
  sequences = [
    "A", "B", "C", "D", "H", "F", "Z", "3~", "5~", "6~", "1;5D", "1;5A", "13;2u", "<0;3;1M",
  ]
  others = [
    "\x7f",
    "\x1b\r",
    "\x1b\x7f",
    "z",
    "電",
    "e\u{301}",
    "\u{200d}",
    "\x1b[200~a\r\nb\n\nc\rd\x01\n\r\n\x1b[201~",
  ]
  with_ctrl + with_alt + sequences.map(sequence => "\x1b[{sequence}") + others.map(keys => "{keys}")
}

test "with plain spaces, each key does what it does in the library's field" {
  before = each<Text>("", "ab cd\x1b[D", "abc def 電源 jkl mno", "abc def ghi jkl mno\x01")
  for key in all_keys() {
    for groups in [[before, key, ""], [before, key, "z"], ["{before}y", key, "z\x1f"]] {
      expect seen_after(groups, false) == seen_after(groups, true)
    }
  }
}

test "with plain spaces, any run of keys does what it does in the library's field" (
  choices: List<u8>,
) {
  keys = all_keys()
  groups = ["abc def ghi jkl mno"] + choices.first_items(12).map(choice => keys[choice % keys.size])
  expect seen_after(groups, false) == seen_after(groups, true)
}

test "a key that does nothing doesn't split what one undo takes back" {
  paste = "\x1b[200~a\x1b[201~"
  groups: List<Text> = ["b", paste, "\x00", paste, "\x1f"]
  expect seen_after(groups, false) == seen_after(groups, true)
}

test "only Unicode's white space, U+200B and U+FEFF are changed" {
  var changed = 0
  for code in 0..0x1_0000 {
    if Char.of(u32(code)) is some(c) and plain(c) != c { changed += 1 }
  }

  expect changed == 26
}
