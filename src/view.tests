import system { FakeDisk }
import ./dump { Dump }
import ./fixtures { UntimedWrites, dump_after, small_dump, usual_events }
import ./screens/plain_device { PlainDevice, device_slots }
import ./screens/session {
  down, escape, home, left, lines_of, render, right, saved_rows, screen_after, selection_after, up,
}

with Fs, Disk, FileInfo, FileControl = FakeDisk.new()

test "a name can't send control codes to the terminal" {
  var dump = small_dump()
  dump.events[0].name = "a\x1b[2J\nb"
  expect selection_after([], dump) == "0d 01:06:41.000 debug a?[2J?b 8"
}

test "a name keeps its accents and vowel signs" {
  name = each<Str>("de\u{301}faut", "ไฟดับ", "त्रुटि")
  var dump = small_dump()
  dump.events[0].name = name
  expect selection_after([], dump) == "0d 01:06:41.000 debug {name} 8"
}

const any_keys = [
  "/",
  "r",
  "t",
  "s",
  "-",
  "+",
  "b",
  "2",
  "1d",
  "tb2 1d\r",
  "rwarning\r",
  "w",
  "wa.csv\r",
  "\r",
  "\t",
  "\x7f",
  escape,
  up,
  down,
  left,
  right,
  home,
]

test "whatever is pressed, the rows and the totals agree" (
  writes: List<(u8, fixtures.UsualEvent)>,
  choices: List<u8>,
  size: (u8, u8),
) {
  dump = dump_after(5, writes.map(((seconds, event)) => (1s * seconds, event)))
  var app = App.new("pump.ring", dump), session = ui.Session.new((size.0 % 100, size.1 % 20))
  for choice in choices.first_items(30) {
    session.send_keys(any_keys[choice % any_keys.size])
    _ = render(edit session, edit app)
    expect app.selected < max(app.rows.value.size, 1)
    expect app.totals.retained == app.rows.value.size
    expect app.dump.value == dump
  }
}

// Each of these filters matches just the names that start with it.
type Prefix = brown | batt | radio | tick | watch
type Command = filter(Prefix) | replay(u8) | halve | double | back
type Commands = List<Command> where it.size <= 6

// Does the command to the plain device, and returns the keys that do it in the viewer.
fn obey(edit device: PlainDevice, command: Command) -> Text {
  match command {
    :filter(prefix) => {
      erase = "\x7f".repeat(device.filter.size)
      device.filter = prefix.name
      "/{erase}{prefix.name}\r"
    }
    :replay(number) => {
      device.slots = 1 + number % device_slots
      "r{device.slots}\r"
    }
    :halve => {
      device.slots = (device.slots + 1) / 2
      "-"
    }
    :double => {
      device.slots = min(device.slots * 2, device_slots)
      "+"
    }
    :back => {
      if device.filter.is_empty() { device.slots = device_slots }
      device.filter = ""
      escape
    }
  }
}

test "after any filters and replays, the entries and the summary are a plain device's" (
  events: UntimedWrites,
  commands: Commands,
) {
  var device = PlainDevice { writes: List.filled_by(events.size, at => (at % 3, events[at])) }
  var app = App.new("pump.ring", device.dump()), session = ui.Session.new((80, 14))
  for command in commands {
    session.send_keys(obey(edit device, command))
    entries_page = lines_of(render(edit session, edit app))
    expect entries_page.filter(line => line.contains("0d ")) == device.entry_rows()
    expect entries_page.any(line => line.ends_with(": {device.totals()}"))

    session.send_keys("\t")
    summary_page = lines_of(render(edit session, edit app))
    counts = device.summary_rows()
    expect counts.all(row => summary_page.any(line => "{line} ".starts_with("{row} ")))
    expect summary_page.count(line => usual_events.any(event => line.starts_with(event.name)))
      == counts.size
    session.send_keys("\t\t")
  }
}

// The second name is cut in the middle of a character, and the last two are empty.
fn odd_names() -> Dump {
  writes: List<(Duration, fixtures.Event)> = [(10m, :tick), (20m, :brownout), (30m, :stall)]
  device = dump_after(4, writes, [:tick, :brownout, :tick, :stall])
  names = [copy "tick".bytes, concat(["temp_", [0xc3]]), [], []]
  dump.decode(fixtures.encode_with_names(device, names))
}

test "a dump with cut or empty names opens, and its summary lists them" {
  expect screen_after(["\t"], odd_names())[2..7] == [
    "temp_\u{fffd} fault 1 1 0 0",
    "event_3 warning 1 1 0 0",
    "tick debug 1 1 0 0",
    "event_2 debug 0 0 0 0",
    "All events: 3 written = 3 retained + 0 lost",
  ]
}

test "the filter and a saved file have such names as they're shown" {
  (typed, row) = each<(Str, Str)>(
    ("evnt3", "0d 00:30:00.000 warning event_3 3"),
    ("p_\u{fffd}", "0d 00:20:00.000 fault temp_\u{fffd} 2"),
  )
  expect screen_after(["/{typed}"], odd_names()).filter(line => line.starts_with("0d")) == [row]

  _ = screen_after(["wa.csv\r"], odd_names())
  expect saved_rows("a.csv") == [
    "1,0d 00:10:00.000,debug,tick,1",
    "1,0d 00:20:00.000,fault,temp_\u{fffd},2",
    "1,0d 00:30:00.000,warning,event_3,3",
  ]
}

test "event types whose names read alike keep their own counts" {
  names = [
    copy "event_1".bytes,
    [],
    concat(["a", [0xc3]]),
    concat(["a", [0xff]]),
    List.filled(32, u8(0xff)),
  ]
  alike = dump.decode(fixtures.encode_with_names(small_dump(), names))
  expect screen_after(["\t"], alike)[2..7] == [
    "a\u{fffd} fault 2 2 0 0",
    "{"\u{fffd}".repeat(32)} fault 0 0 0 0",
    "a\u{fffd} warning 1 1 0 0",
    "event_1 info 2 2 0 0",
    "event_1 debug 3 1 2 0",
  ]
}
