import gzip
import io
import system { FakeDisk }
import ./dump { Dump, EventType }
import ./entry { Entry }
import ./fixtures { TimedWrites, UntimedWrites, dump_after, small_dump, usual_events }
import ./ring { Ring }
import ./sample
import ./screens/plain_device { PlainDevice, device_slots }
import ./screens/session {
  csv_heading, down, escape, frame_after, home, left, lines_of, render, right, saved_rows,
  screen_after, selection_after, to_coverage, up,
}

with Fs, Disk, FileInfo, FileControl = FakeDisk.new()

test "a command's letter is only text at a prompt" {
  expect screen_after(["/q"]).last_items(2) == ["Filter: q", "Enter accept Esc clear"]
  expect screen_after(["/q"]).has("No retained entry matches the filter.")
  expect screen_after(["/q\t"]).has("No event type matches the filter.")
}

test "a name can't send control codes to the terminal" {
  var dump = small_dump()
  dump.events[0].name = "a\x1b[2J\nb"
  expect selection_after([], dump) == "0d 01:06:41.000 debug a?[2J?b 8"
}

test "a name keeps its accents and vowel signs" {
  name = each<Str>("de\u{301}faut", "ไฟดับ", "त्रुटि")
  var dump = small_dump()
  dump.events[0].name = name
  expect selection_after([], dump) == "0d 01:06:41.000 debug {name} 8"
}

test "a refusal is forgotten once the answer is edited or given up" {
  expect screen_after(["r7\r", "\x7f"]) == screen_after(["r"])
  expect screen_after(["r7\r", "\x7f3\r"]) == screen_after(["r3\r"])
  expect screen_after(["r7\r", escape, "t"]) == screen_after(["t"])
}

const any_keys = [
  "/",
  "r",
  "t",
  "s",
  "-",
  "+",
  "b",
  "2",
  "1d",
  "tb2 1d\r",
  "rwarning\r",
  "w",
  "wa.csv\r",
  "\r",
  "\t",
  "\x7f",
  escape,
  up,
  down,
  left,
  right,
  home,
]

test "whatever is pressed, the rows and the totals agree" (
  writes: List<(u8, fixtures.UsualEvent)>,
  choices: List<u8>,
  size: (u8, u8),
) {
  dump = dump_after(5, writes.map(((seconds, event)) => (1s * seconds, event)))
  var app = App.new("pump.ring", dump), session = ui.Session.new((size.0 % 100, size.1 % 20))
  for choice in choices.first_items(30) {
    session.send_keys(any_keys[choice % any_keys.size])
    _ = render(edit session, edit app)
    expect app.selected < max(app.rows.value.size, 1)
    expect app.totals.retained == app.rows.value.size
    expect app.dump.value == dump
  }
}

// Each of these filters matches just the names that start with it.
type Prefix = brown | batt | radio | tick | watch
type Command = filter(Prefix) | replay(u8) | halve | double | back
type Commands = List<Command> where it.size <= 6

// Does the command to the plain device, and returns the keys that do it in the viewer.
fn obey(edit device: PlainDevice, command: Command) -> Text {
  match command {
    :filter(prefix) => {
      erase = "\x7f".repeat(device.filter.size)
      device.filter = prefix.name
      "/{erase}{prefix.name}\r"
    }
    :replay(number) => {
      device.slots = 1 + number % device_slots
      "r{device.slots}\r"
    }
    :halve => {
      device.slots = (device.slots + 1) / 2
      "-"
    }
    :double => {
      device.slots = min(device.slots * 2, device_slots)
      "+"
    }
    :back => {
      if device.filter.is_empty() { device.slots = device_slots }
      device.filter = ""
      escape
    }
  }
}

test "after any filters and replays, the entries and the summary are a plain device's" (
  events: UntimedWrites,
  commands: Commands,
) {
  var device = PlainDevice { writes: List.filled_by(events.size, at => (at % 3, events[at])) }
  var app = App.new("pump.ring", device.dump()), session = ui.Session.new((80, 14))
  for command in commands {
    session.send_keys(obey(edit device, command))
    entries_page = lines_of(render(edit session, edit app))
    expect entries_page.filter(line => line.contains("0d ")) == device.entry_rows()
    expect entries_page.any(line => line.ends_with(": {device.totals()}"))

    session.send_keys("\t")
    summary_page = lines_of(render(edit session, edit app))
    counts = device.summary_rows()
    expect counts.all(row => summary_page.any(line => "{line} ".starts_with("{row} ")))
    expect summary_page.count(line => usual_events.any(event => line.starts_with(event.name)))
      == counts.size
    session.send_keys("\t\t")
  }
}

test "w opens its prompt on the entries' page, and Esc cancels it" {
  expect screen_after(["wa.csv"]).last_items(2) == ["Save as: a.csv", "Enter accept Esc cancel"]
  expect screen_after(["/brwn\r", "wa.csv", escape]) == screen_after(["/brwn\r"])
  expect io.list_names(".").is_empty()
}

test "on the summary and on Coverage, w does nothing" {
  page = each<Str>("\t", to_coverage)
  expect screen_after([page, "w"], sample.dump()) == screen_after([page], sample.dump())
}

test "a save has the rows that match the filter" {
  expect screen_after(["/flash\r", "wflash.csv\r"], sample.dump()).last()
    == "Saved 2 entries to flash.csv."
  expect saved_rows("flash.csv") == [
    "1,0d 11:25:44.907,fault,flash_write_error,2126",
    "1,2d 06:44:51.973,fault,flash_write_error,699",
  ]
}

test "a save has the rows that are off the screen, and a later one replaces it" {
  pump = sample.dump()
  expect screen_after(["wall.csv\r"], pump).last() == "Saved 1,024 entries to all.csv."
  expect screen_after(["wall.csv\r", up], pump) == screen_after([up], pump)
  rows = saved_rows("all.csv")
  expect rows.size == 1024 and rows.last() == "1,2d 23:59:59.054,debug,adc_sample,1831"

  _ = screen_after(["r5\r", "/brwn\r", "wall.csv\r"], pump)
  expect saved_rows("all.csv")
    == ["1,2d 05:16:11.723,fault,brownout,2735", "1,2d 05:17:10.773,fault,brownout,2657"]
}

test "with no rows a save has only the heading, and spaces around its name are ignored" {
  expect screen_after(["/zzz\r", "w none.csv \r"], sample.dump()).last()
    == "Saved 0 entries to none.csv."
  expect io.list_names(".") == ["none.csv"] and io.read_text("none.csv") == "{csv_heading}\n"
}

test "a save leaves the replay, and a hidden choice to come back" {
  pump = sample.dump()
  expect screen_after(["rwarning\r", "wsevere.csv\r"], pump).last()
    == "Saved 163 entries to severe.csv."
  expect selection_after(["rwarning\r", "wsevere.csv\r", escape], pump)
    == "2d 23:59:59.054 debug adc_sample 1831"
  expect saved_rows("severe.csv").size == 163
}

test "a save gives each row's boot, and quotes a name that needs it" {
  var device = Ring.new(2, 2)
  device.write(Entry { time: 3_000_000, event: 0, severity: :fault, value: 3 })
  device.write(Entry { time: 1_200_000, event: 1, severity: :warning, value: 6 })
  events = [
    EventType { name: "brownout", severity: :fault },
    EventType { name: `valve "B", stuck`, severity: :warning },
  ]
  _ = screen_after(["wa.csv\r"], fixtures.dump_of(events, device))
  expect saved_rows("a.csv")
    == ["1,0d 00:50:00.000,fault,brownout,3", `2,0d 00:20:00.000,warning,"valve ""B"", stuck",6`]
}

test "a save's message takes the last line, and the rest of the screen is as it was" {
  before = screen_after([up, "/batt\r"])
  expect screen_after([up, "/batt\r", "wone.csv\r"])
    == before[..before.size - 1] + ["Saved 1 entry to one.csv."]
}

test "any key removes a save's message, and does what it would have done" {
  key = each<Str>(up, down, left, escape, "x", "\r", "\t", "-", "/", "w")
  expect screen_after(["wa.csv\r", key]) == screen_after([key])
  expect screen_after(["wa.csv\r{key}"]) == screen_after([key])
}

test "if Tab turns the page at the prompt, Enter still saves the entries" {
  expect screen_after(["wa.csv", "\t", "\r"]).last() == "Saved 6 entries to a.csv."
  expect saved_rows("a.csv").size == 6
}

test "a name that can't be saved to stays at the prompt, and no file is made or changed" {
  (typed, complaint) = each<(Str, Str)>(
    ("", "Type a file name with no folder."),
    ("  ", "Type a file name with no folder."),
    ("out/a.csv", "Type a file name with no folder."),
    ("./pump.ring", "Type a file name with no folder."),
    ("reports", "Can't save reports: it's a folder."),
    ("..", "Can't save ..: the path or the operation is invalid."),
    (" pump.ring", "Can't save pump.ring: it's a dump, which the viewer never changes."),
  )
  pump = sample.dump()
  for folder in ["out", "reports"] { io.make_folders("./{folder}") }
  io.save("pump.ring", pump.encode())
  before = Fs.files

  screen = screen_after(["w{typed}\r"], pump)
  expect screen[screen.size - 2].starts_with("Save as:") and screen.last() == complaint
  expect screen_after(["w{typed}\r", escape], pump) == screen_after([], pump)
  expect Fs.files == before
}

test "a file that isn't a saved report is refused, and left as it was" {
  pump = sample.dump()
  (name, contents) = each<(Str, List<u8>)>(
    ("pump.ring.gz", gzip.compress(pump.encode())),
    ("damaged.ring", concat(["\x00\x00\x00\x00", pump.encode()[4..]])),
    ("empty.csv", []),
    ("short.csv", copy "boot,time\n".bytes),
  )
  io.save("./{name}", contents)
  expect screen_after(["w{name}\r"], pump).last_items(2)
    == ["Save as: {name}", "Can't save {name}: it's already there, and isn't a saved report."]
  expect io.list_names(".") == [name] and io.read("./{name}") == contents
}

test "a report that has only the heading is replaced" {
  expect screen_after(["/zzz\r", "wr.csv\r", escape, "wr.csv\r"], sample.dump()).last()
    == "Saved 1,024 entries to r.csv."
  expect saved_rows("r.csv").size == 1024
}

test "a long name doesn't hide why it can't be saved" {
  name = "n".repeat(100)
  io.make_folders("./{name}")
  expect screen_after(["w{name}\r"]).join("").contains("{name}: it's a folder.")
}

test "a save that failed can be tried again with just Enter" {
  var app = App.new("pump.ring", small_dump()), session = ui.Session.new((80, 17))
  io.save("a.csv", "{csv_heading}\nearlier\n")
  Fs.free_bytes = 0
  session.send_keys("wa.csv\r")
  expect lines_of(render(edit session, edit app)).last_items(2)
    == ["Save as: a.csv", "Can't save a.csv: the disk is full."]
  expect io.read_text("a.csv") == "{csv_heading}\nearlier\n"

  Fs.free_bytes = 1_000_000
  session.send_keys("\r")
  _ = render(edit session, edit app)
  expect app.prompt is none and saved_rows("a.csv").size == 6
}

test "after any filter and replay, a save has what a plain device would have kept" (
  writes: TimedWrites,
  replay: u8,
  filter: u8,
) {
  device = PlainDevice.new(writes, replay, filter)
  _ = screen_after([device.keys(), "wa.csv\r"], device.dump())
  expect saved_rows("a.csv") == device.saved_rows()
}

// The second name is cut in the middle of a character, and the last two are empty.
fn odd_names() -> Dump {
  writes: List<(Duration, fixtures.Event)> = [(10m, :tick), (20m, :brownout), (30m, :stall)]
  device = dump_after(4, writes, [:tick, :brownout, :tick, :stall])
  names = [copy "tick".bytes, concat(["temp_", [0xc3]]), [], []]
  dump.decode(fixtures.encode_with_names(device, names))
}

test "a dump with cut or empty names opens, and its summary lists them" {
  expect screen_after(["\t"], odd_names())[2..7] == [
    "temp_\u{fffd} fault 1 1 0 0",
    "event_3 warning 1 1 0 0",
    "tick debug 1 1 0 0",
    "event_2 debug 0 0 0 0",
    "All events: 3 written = 3 retained + 0 lost",
  ]
}

test "the filter and a saved file have such names as they're shown" {
  (typed, row) = each<(Str, Str)>(
    ("evnt3", "0d 00:30:00.000 warning event_3 3"),
    ("p_\u{fffd}", "0d 00:20:00.000 fault temp_\u{fffd} 2"),
  )
  expect screen_after(["/{typed}"], odd_names()).filter(line => line.starts_with("0d")) == [row]

  _ = screen_after(["wa.csv\r"], odd_names())
  expect saved_rows("a.csv") == [
    "1,0d 00:10:00.000,debug,tick,1",
    "1,0d 00:20:00.000,fault,temp_\u{fffd},2",
    "1,0d 00:30:00.000,warning,event_3,3",
  ]
}

test "event types whose names read alike keep their own counts" {
  names = [
    copy "event_1".bytes,
    [],
    concat(["a", [0xc3]]),
    concat(["a", [0xff]]),
    List.filled(32, u8(0xff)),
  ]
  alike = dump.decode(fixtures.encode_with_names(small_dump(), names))
  expect screen_after(["\t"], alike)[2..7] == [
    "a\u{fffd} fault 2 2 0 0",
    "{"\u{fffd}".repeat(32)} fault 0 0 0 0",
    "a\u{fffd} warning 1 1 0 0",
    "event_1 info 2 2 0 0",
    "event_1 debug 3 1 2 0",
  ]
}

const no_break = "\u{a0}"

test "a no-break space is a space in a filter, a number of slots and a time" {
  pump = sample.dump()
  expect screen_after(["/brwn{no_break}\r"], pump)
    .has("Matching \"brwn \": 11 written = 11 retained + 0 lost")
  expect screen_after(["/flash{no_break}err\r"], pump)
      .count(line => line.contains("flash_write_error"))
    == 2
  expect screen_after(["r128{no_break}\r"], pump)
    .has("All events: 216,621 written = 128 retained + 216,493 lost")
  expect selection_after(["t1d{no_break}02:30\r"], pump)
    .starts_with("1d 02:30:48.231 info radio_tx ")
}

test "any kind of space around a file's name is ignored" {
  keys = "wr.csv\r/flash\rwr.csv{no_break}\r"
  expect screen_after([keys], sample.dump()).last() == "Saved 2 entries to r.csv."
  expect screen_after(["w\u{3000}\r"]).last() == "Type a file name with no folder."
  expect io.list_names(".") == ["r.csv"] and saved_rows("r.csv").size == 2
}

// Unicode's White_Space, U+200B and U+FEFF. The first five are other keys unless they're pasted,
// and the terminal's library drops the sixth.
const spaces = "\t\n\x0b\x0c\r\u{85}\u{a0}\u{1680}\u{2000}\u{2001}\u{2002}\u{2003}\u{2004}\u{2005}\u{2006}\u{2007}\u{2008}\u{2009}\u{200a}\u{2028}\u{2029}\u{202f}\u{205f}\u{3000}\u{200b}\u{feff}"

fn pasted(text: Str) -> Text { "\x1b[200~{text}\x1b[201~" }

// Ctrl-W deletes a word, and Ctrl-_ undoes an edit.
const editing_keys = ["b", "r", "1", "d", left, right, home, "\x7f", "\x17", "\x1f", "\r", "\t"]

type Edit = press(u8) | type_space(u8) | paste_space(u8)
type Edits = List<Edit> where it.size <= 10

test "at every prompt, and wherever the cursor is, each kind of space does what a plain one does" (
  prompt: u8,
  edits: Edits,
) {
  opener = ["/", "t", "r", "w"][prompt % 4]
  (all, typable) = (spaces.char_list(), spaces.char_list()[6..])
  var odd = "{opener}", plain = "{opener}"
  for step in edits {
    (odd_keys, plain_keys) = match step {
      :press(key) =>
        ("{editing_keys[key % editing_keys.size]}", "{editing_keys[key % editing_keys.size]}")
      :type_space(kind) => ("{typable[kind % typable.size]}", " ")
      :paste_space(kind) => (pasted("{all[kind % all.size]}1"), pasted(" 1"))
    }

    odd.add(odd_keys)
    plain.add(plain_keys)
  }

  // A save's message gives the file's name, so the frames differ if that does.
  for ending in ["", "\r"] {
    (got, expected) =
      (frame_after([odd, ending], small_dump()), frame_after([plain, ending], small_dump()))
    expect got.runs() == expected.runs() and got.cursor == expected.cursor
  }
}

test "each kind of space is a plain one inside a file's name" {
  for space in spaces.chars { _ = screen_after(["w{pasted("a{space}b")}\r"]) }
  expect io.list_names(".") == ["a b"]
}
