// Saving the rows with w. What happens on the disk is tested in report.tests and arrivals.tests.
import gzip
import io
import system { FakeDisk }
import extra/term_ui as ui
import ../app { App }
import ../dump { EventType }
import ../entry { Entry }
import ../fixtures { TimedWrites, small_dump }
import ../ring { Ring }
import ../sample
import ./plain_device { PlainDevice }
import ./session {
  csv_heading, down, escape, left, lines_of, render, saved_rows, screen_after, selection_after,
  to_coverage, up,
}

with Fs, Disk, FileInfo, FileControl = FakeDisk.new()

test "w opens its prompt on the entries' page, and Esc cancels it" {
  expect screen_after(["wa.csv"]).last_items(2) == ["Save as: a.csv", "Enter accept Esc cancel"]
  expect screen_after(["/brwn\r", "wa.csv", escape]) == screen_after(["/brwn\r"])
  expect io.list_names(".").is_empty()
}

test "on the summary and on Coverage, w does nothing" {
  page = each<Str>("\t", to_coverage)
  expect screen_after([page, "w"], sample.dump()) == screen_after([page], sample.dump())
}

test "if Tab turns the page at the prompt, Enter still saves the entries" {
  expect screen_after(["wa.csv", "\t", "\r"]).last() == "Saved 6 entries to a.csv."
  expect saved_rows("a.csv").size == 6
}

test "a save that ends on the summary has just the filter's entries" {
  screen = screen_after(["/low bat\r", "wa.csv", "\t", "\r"], sample.dump())
  expect screen[1].starts_with("Event Severity") and screen.last() == "Saved 39 entries to a.csv."
  rows = saved_rows("a.csv")
  expect rows.size == 39 and rows.all(row => row.contains(",battery_low,"))
}

test "a save has the rows that match the filter" {
  expect screen_after(["/flash\r", "wflash.csv\r"], sample.dump()).last()
    == "Saved 2 entries to flash.csv."
  expect saved_rows("flash.csv") == [
    "1,0d 11:25:44.907,fault,flash_write_error,2126",
    "1,2d 06:44:51.973,fault,flash_write_error,699",
  ]
}

test "a save has the rows that are off the screen, and a later one replaces it" {
  pump = sample.dump()
  expect screen_after(["wall.csv\r"], pump).last() == "Saved 1,024 entries to all.csv."
  expect screen_after(["wall.csv\r", up], pump) == screen_after([up], pump)
  rows = saved_rows("all.csv")
  expect rows.size == 1024 and rows.last() == "1,2d 23:59:59.054,debug,adc_sample,1831"

  _ = screen_after(["r5\r", "/brwn\r", "wall.csv\r"], pump)
  expect saved_rows("all.csv")
    == ["1,2d 05:16:11.723,fault,brownout,2735", "1,2d 05:17:10.773,fault,brownout,2657"]
}

test "with no rows a save has only the heading, and spaces around its name are ignored" {
  expect screen_after(["/zzz\r", "w none.csv \r"], sample.dump()).last()
    == "Saved 0 entries to none.csv."
  expect io.list_names(".") == ["none.csv"] and io.read_text("none.csv") == "{csv_heading}\n"
}

test "a save gives each row's boot, and quotes a name that needs it" {
  var device = Ring.new(2, 2)
  device.write(Entry { time: 3_000_000, event: 0, severity: :fault, value: 3 })
  device.write(Entry { time: 1_200_000, event: 1, severity: :warning, value: 6 })
  events = [
    EventType { name: "brownout", severity: :fault },
    EventType { name: `valve "B", stuck`, severity: :warning },
  ]
  _ = screen_after(["wa.csv\r"], fixtures.dump_of(events, device))
  expect saved_rows("a.csv")
    == ["1,0d 00:50:00.000,fault,brownout,3", `2,0d 00:20:00.000,warning,"valve ""B"", stuck",6`]
}

test "after any filter and replay, a save has what a plain device would have kept" (
  writes: TimedWrites,
  replay: u8,
  filter: u8,
) {
  device = PlainDevice.new(writes, replay, filter)
  _ = screen_after([device.keys(), "wa.csv\r"], device.dump())
  expect saved_rows("a.csv") == device.saved_rows()
}

test "a report that has only the heading is replaced" {
  expect screen_after(["/zzz\r", "wr.csv\r", escape, "wr.csv\r"], sample.dump()).last()
    == "Saved 1,024 entries to r.csv."
  expect saved_rows("r.csv").size == 1024
}

test "a save leaves the replay, and a hidden choice to come back" {
  pump = sample.dump()
  expect screen_after(["rwarning\r", "wsevere.csv\r"], pump).last()
    == "Saved 163 entries to severe.csv."
  expect selection_after(["rwarning\r", "wsevere.csv\r", escape], pump)
    == "2d 23:59:59.054 debug adc_sample 1831"
  expect saved_rows("severe.csv").size == 163
}

test "a save's message takes the last line, and the rest of the screen is as it was" {
  before = screen_after([up, "/batt\r"])
  expect screen_after([up, "/batt\r", "wone.csv\r"])
    == before[..before.size - 1] + ["Saved 1 entry to one.csv."]
}

test "any key removes a save's message, and does what it would have done" {
  key = each<Str>(up, down, left, escape, "x", "\r", "\t", "-", "/", "w")
  expect screen_after(["wa.csv\r", key]) == screen_after([key])
  expect screen_after(["wa.csv\r{key}"]) == screen_after([key])
}

test "a name that can't be saved to stays at the prompt, and no file is made or changed" {
  (typed, complaint) = each<(Str, Str)>(
    ("", "Type a file name with no folder."),
    ("  ", "Type a file name with no folder."),
    ("out/a.csv", "Type a file name with no folder."),
    ("./pump.ring", "Type a file name with no folder."),
    ("reports", "Can't save reports: it's a folder."),
    ("..", "Can't save ..: the path or the operation is invalid."),
    (" pump.ring", "Can't save pump.ring: it's a dump, which the viewer never changes."),
  )
  pump = sample.dump()
  for folder in ["out", "reports"] { io.make_folders("./{folder}") }
  io.save("pump.ring", pump.encode())
  before = Fs.files

  screen = screen_after(["w{typed}\r"], pump)
  expect screen[screen.size - 2].starts_with("Save as:") and screen.last() == complaint
  expect screen_after(["w{typed}\r", escape], pump) == screen_after([], pump)
  expect Fs.files == before
}

test "a file that isn't a saved report is refused, and left as it was" {
  pump = sample.dump()
  (name, contents) = each<(Str, List<u8>)>(
    ("pump.ring.gz", gzip.compress(pump.encode())),
    ("damaged.ring", concat(["\x00\x00\x00\x00", pump.encode()[4..]])),
    ("empty.csv", []),
    ("short.csv", copy "boot,time\n".bytes),
  )
  io.save("./{name}", contents)
  expect screen_after(["w{name}\r"], pump).last_items(2)
    == ["Save as: {name}", "Can't save {name}: it's already there, and isn't a saved report."]
  expect io.list_names(".") == [name] and io.read("./{name}") == contents
}

test "a long name doesn't hide why it can't be saved" {
  name = "n".repeat(100)
  io.make_folders("./{name}")
  expect screen_after(["w{name}\r"]).join("").contains("{name}: it's a folder.")
}

test "a save that failed can be tried again with just Enter" {
  var app = App.new("pump.ring", small_dump()), session = ui.Session.new((80, 17))
  io.save("a.csv", "{csv_heading}\nearlier\n")
  Fs.free_bytes = 0
  session.send_keys("wa.csv\r")
  expect lines_of(render(edit session, edit app)).last_items(2)
    == ["Save as: a.csv", "Can't save a.csv: the disk is full."]
  expect io.read_text("a.csv") == "{csv_heading}\nearlier\n"

  Fs.free_bytes = 1_000_000
  session.send_keys("\r")
  _ = render(edit session, edit app)
  expect app.prompt is none and saved_rows("a.csv").size == 6
}

test "a save that was refused can be tried again once the file in its way is gone" {
  var app = App.new("pump.ring", sample.dump()), session = ui.Session.new((80, 17))
  io.save("crlf.csv", "{csv_heading}\r\n")
  session.send_keys("wcrlf.csv\r")
  expect lines_of(render(edit session, edit app)).last()
    == "Can't save crlf.csv: it's already there, and isn't a saved report."

  io.remove("crlf.csv")
  session.send_keys("\r")
  expect lines_of(render(edit session, edit app)).last() == "Saved 1,024 entries to crlf.csv."
  expect app.prompt is none
}
