// Generated runs of keys and commands, across the pages.
import system { FakeDisk }
import extra/term_ui as ui
import ../app { App }
import ../fixtures { UntimedWrites, dump_after, usual_events }
import ./plain_device { PlainDevice, device_slots }
import ./session { down, escape, home, left, lines_of, render, right, up }

with Fs, Disk, FileInfo, FileControl = FakeDisk.new()

const any_keys = [
  "/",
  "r",
  "t",
  "s",
  "-",
  "+",
  "b",
  "2",
  "1d",
  "tb2 1d\r",
  "rwarning\r",
  "w",
  "wa.csv\r",
  "\r",
  "\t",
  "\x7f",
  escape,
  up,
  down,
  left,
  right,
  home,
]

// Each of these filters matches just the names that start with it.
type Prefix = brown | batt | radio | tick | watch
type Command = filter(Prefix) | replay(u8) | halve | double | back
type Commands = List<Command> where it.size <= 6

// Does the command to the plain device, and returns the keys that do it in the viewer.
fn obey(edit device: PlainDevice, command: Command) -> Text {
  match command {
    :filter(prefix) => {
      erase = "\x7f".repeat(device.filter.size)
      device.filter = prefix.name
      "/{erase}{prefix.name}\r"
    }
    :replay(number) => {
      device.slots = 1 + number % device_slots
      "r{device.slots}\r"
    }
    :halve => {
      device.slots = (device.slots + 1) / 2
      "-"
    }
    :double => {
      device.slots = min(device.slots * 2, device_slots)
      "+"
    }
    :back => {
      if device.filter.is_empty() { device.slots = device_slots }
      device.filter = ""
      escape
    }
  }
}

test "whatever is pressed, the rows and the totals agree" (
  writes: List<(u8, fixtures.UsualEvent)>,
  choices: List<u8>,
  size: (u8, u8),
) {
  dump = dump_after(5, writes.map(((seconds, event)) => (1s * seconds, event)))
  var app = App.new("pump.ring", dump), session = ui.Session.new((size.0 % 100, size.1 % 20))
  for choice in choices.first_items(30) {
    session.send_keys(any_keys[choice % any_keys.size])
    _ = render(edit session, edit app)
    expect app.selected < max(app.listing.rows.value.size, 1)
    expect app.listing.totals.retained == app.listing.rows.value.size
    expect app.listing.dump.value == dump
  }
}

test "after any filters and replays, the entries and the summary are a plain device's" (
  events: UntimedWrites,
  commands: Commands,
) {
  var device = PlainDevice { writes: List.filled_by(events.size, at => (at % 3, events[at])) }
  var app = App.new("pump.ring", device.dump()), session = ui.Session.new((80, 14))
  for command in commands {
    session.send_keys(obey(edit device, command))
    entries_page = lines_of(render(edit session, edit app))
    expect entries_page.filter(line => line.contains("0d ")) == device.entry_rows()
    expect entries_page.any(line => line.ends_with(": {device.totals()}"))

    session.send_keys("\t")
    summary_page = lines_of(render(edit session, edit app))
    counts = device.summary_rows()
    expect counts.all(row => summary_page.any(line => "{line} ".starts_with("{row} ")))
    expect summary_page.count(line => usual_events.any(event => line.starts_with(event.name)))
      == counts.size
    session.send_keys("\t\t")
  }
}
