// What all the prompts share: editing, refusals and the kinds of space.
import io
import system { FakeDisk }
import ../fixtures { dump_after, small_dump }
import ../sample
import ./session {
  entry_after, escape, frame_after, home, left, right, saved_rows, screen_after, selection_after,
  up,
}

with Fs, Disk, FileInfo, FileControl = FakeDisk.new()

const no_break = "\u{a0}"

// Unicode's White_Space, U+200B and U+FEFF. The first five are other keys unless they're pasted,
// and the terminal's library drops the sixth.
const spaces = "\t\n\x0b\x0c\r\u{85}\u{a0}\u{1680}\u{2000}\u{2001}\u{2002}\u{2003}\u{2004}\u{2005}\u{2006}\u{2007}\u{2008}\u{2009}\u{200a}\u{2028}\u{2029}\u{202f}\u{205f}\u{3000}\u{200b}\u{feff}"

fn pasted(text: Str) -> Text { "\x1b[200~{text}\x1b[201~" }

// Ctrl-W deletes a word, and Ctrl-_ undoes an edit.
const editing_keys = ["b", "r", "1", "d", left, right, home, "\x7f", "\x17", "\x1f", "\r", "\t"]

type Edit = press(u8) | type_space(u8) | paste_space(u8)
type Edits = List<Edit> where it.size <= 10

test "a command's letter is only text at a prompt" {
  expect screen_after(["/q"]).last_items(2) == ["Filter: q", "Enter accept Esc clear"]
  expect screen_after(["/q"]).has("No retained entry matches the filter.")
  expect screen_after(["/q\t"]).has("No event type matches the filter.")
}

test "a refusal is forgotten once the answer is edited or given up" {
  expect screen_after(["r7\r", "\x7f"]) == screen_after(["r"])
  expect screen_after(["r7\r", "\x7f3\r"]) == screen_after(["r3\r"])
  expect screen_after(["r7\r", escape, "t"]) == screen_after(["t"])
}

test "a refused number of slots can be corrected and accepted" {
  pump = sample.dump()
  expect screen_after(["r2000\r"], pump).last() == "Type a number from 1 to 1,024."
  expect screen_after(["r2000\r", left], pump).last() == "Type a number from 1 to 1,024."
  expect screen_after(["r2000\r", "\x7f"], pump).last_items(2)
    == ["Replay with: 200", "Enter accept Esc cancel"]

  screen = screen_after(["r2000\r", "\x7f", "\r"], pump)
  expect screen[1]
    == "Replay: a ring of 200 would have lost 824 more entries than the device's 1,024."
  expect screen.has("All events: 216,621 written = 200 retained + 216,421 lost")
}

test "a time that was refused is accepted, once a row of another day is selected" {
  // The clock ends at 05:31 on this day.
  dump = dump_after(4, [(1h, :tick), (6h, :tick), (7h, :tick), (24h * 3_257_812, :tick)])
  expect screen_after(["t06:00\r"], dump).last() == "Type a time such as 2d 03:15:20."
  expect screen_after(["t06:00\r", up, "\r"], dump) == screen_after([up, up], dump)
  expect entry_after(["t06:00\r", up, "\r"], dump) == 2
}

test "a no-break space is a space in a filter, a number of slots and a time" {
  pump = sample.dump()
  expect screen_after(["/brwn{no_break}\r"], pump)
    .has("Matching \"brwn \": 11 written = 11 retained + 0 lost")
  expect screen_after(["/flash{no_break}err\r"], pump)
      .count(line => line.contains("flash_write_error"))
    == 2
  expect screen_after(["r128{no_break}\r"], pump)
    .has("All events: 216,621 written = 128 retained + 216,493 lost")
  expect selection_after(["t1d{no_break}02:30\r"], pump)
    .starts_with("1d 02:30:48.231 info radio_tx ")
}

test "any kind of space around a file's name is ignored" {
  keys = "wr.csv\r/flash\rwr.csv{no_break}\r"
  expect screen_after([keys], sample.dump()).last() == "Saved 2 entries to r.csv."
  expect screen_after(["w\u{3000}\r"]).last() == "Type a file name with no folder."
  expect io.list_names(".") == ["r.csv"] and saved_rows("r.csv").size == 2
}

test "each kind of space is a plain one inside a file's name" {
  for space in spaces.chars { _ = screen_after(["w{pasted("a{space}b")}\r"]) }
  expect io.list_names(".") == ["a b"]
}

test "at every prompt, and wherever the cursor is, each kind of space does what a plain one does" (
  prompt: u8,
  edits: Edits,
) {
  opener = ["/", "t", "r", "w"][prompt % 4]
  (all, typable) = (spaces.char_list(), spaces.char_list()[6..])
  var odd = "{opener}", plain = "{opener}"
  for step in edits {
    (odd_keys, plain_keys) = match step {
      :press(key) =>
        ("{editing_keys[key % editing_keys.size]}", "{editing_keys[key % editing_keys.size]}")
      :type_space(kind) => ("{typable[kind % typable.size]}", " ")
      :paste_space(kind) => (pasted("{all[kind % all.size]}1"), pasted(" 1"))
    }

    odd.add(odd_keys)
    plain.add(plain_keys)
  }

  // A save's message gives the file's name, so the frames differ if that does.
  for ending in ["", "\r"] {
    (got, expected) =
      (frame_after([odd, ending], small_dump()), frame_after([plain, ending], small_dump()))
    expect got.runs() == expected.runs() and got.cursor == expected.cursor
  }
}
