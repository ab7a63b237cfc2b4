// Event names that are cut, empty, alike or not plain ASCII.
import system { FakeDisk }
import ../dump { Dump }
import ../fixtures { dump_after, patched, small_dump, with_written }
import ./session { entry_after, saved_rows, screen_after, selection_after }

with Fs, Disk, FileInfo, FileControl = FakeDisk.new()

// The second name is cut in the middle of a character, and the last two are empty.
fn odd_names() -> Dump {
  writes: List<(Duration, fixtures.Event)> = [(10m, :tick), (20m, :brownout), (30m, :stall)]
  device = dump_after(4, writes, [:tick, :brownout, :tick, :stall])
  names = [copy "tick".bytes, concat(["temp_", [0xc3]]), [], []]
  dump.decode(fixtures.encode_with_names(device, names))
}

test "a name can't send control codes to the terminal" {
  var dump = small_dump()
  dump.events[0].name = "a\x1b[2J\nb"
  expect selection_after([], dump) == "0d 01:06:41.000 debug a?[2J?b 8"
}

test "a name keeps its accents and vowel signs" {
  name = each<Str>("de\u{301}faut", "ไฟดับ", "त्रुटि")
  var dump = small_dump()
  dump.events[0].name = name
  expect selection_after([], dump) == "0d 01:06:41.000 debug {name} 8"
}

test "a dump with cut or empty names opens, and its summary lists them" {
  expect screen_after(["\t"], odd_names())[2..7] == [
    "temp_\u{fffd} fault 1 1 0 0",
    "event_3 warning 1 1 0 0",
    "tick debug 1 1 0 0",
    "event_2 debug 0 0 0 0",
    "All events: 3 written = 3 retained + 0 lost",
  ]
}

test "a name ends at its first zero byte, and keeps its counts across a wrap" {
  device = with_written(dump_after(2, [(5s, :tick), (5s, :stall)], [:tick, :stall]), :tick, 65_537)
  bytes = patched(patched(device.encode(oldest_slot: 1), 20, "tick\x00old"), 60, "\x00stall")
  opened = dump.decode(bytes)
  expect screen_after([], opened)[1..6] == [
    "Time Severity Event Value",
    "0d 00:00:05.000 debug tick 1",
    "0d 00:00:05.000 warning event_1 2",
    "Complete from here on.",
    "All events: 65,538 written = 2 retained + 65,536 lost",
  ]
  expect entry_after([], opened) == 2
  expect screen_after(["\t"], opened).has("tick debug 65,537 1 65,536 1")
}

test "the filter and a saved file have such names as they're shown" {
  (typed, row) = each<(Str, Str)>(
    ("evnt3", "0d 00:30:00.000 warning event_3 3"),
    ("p_\u{fffd}", "0d 00:20:00.000 fault temp_\u{fffd} 2"),
  )
  expect screen_after(["/{typed}"], odd_names()).filter(line => line.starts_with("0d")) == [row]

  _ = screen_after(["wa.csv\r"], odd_names())
  expect saved_rows("a.csv") == [
    "1,0d 00:10:00.000,debug,tick,1",
    "1,0d 00:20:00.000,fault,temp_\u{fffd},2",
    "1,0d 00:30:00.000,warning,event_3,3",
  ]
}

test "event types whose names read alike keep their own counts" {
  names = [
    copy "event_1".bytes,
    [],
    concat(["a", [0xc3]]),
    concat(["a", [0xff]]),
    List.filled(32, u8(0xff)),
  ]
  alike = dump.decode(fixtures.encode_with_names(small_dump(), names))
  expect screen_after(["\t"], alike)[2..7] == [
    "a\u{fffd} fault 2 2 0 0",
    "{"\u{fffd}".repeat(32)} fault 0 0 0 0",
    "a\u{fffd} warning 1 1 0 0",
    "event_1 info 2 2 0 0",
    "event_1 debug 3 1 2 0",
  ]
}
