// The Coverage page.
import ../counter
import ../dump { Dump }
import ../entry { Severity }
import ../fixtures { TimedWrites, dump_after, ten_writes, ten_writes_with_room, with_written }
import ../ring { Ring }
import ../sample
import ./plain_device { PlainDevice }
import ./session {
  coverage_after, down, entry_after, escape, home, left, screen_after, selection_after, to_coverage,
  up,
}

// Twelve boots, each with one tick on day 999, from a device that wrote this many ticks.
fn busy_dump(ticks: counter.Total) -> Dump {
  writes = List.filled_by(12, at => (1s * (86_399_999 - at), fixtures.Event.tick))
  with_written(dump_after(12, writes), :tick, ticks)
}

test "Tab twice opens Coverage, which has a row for each severity" {
  expect coverage_after([to_coverage], sample.dump()) == [
    "fault 20 0 start 20",
    "warning 143 0 start 163",
    "info 490 0 start 653",
    "debug 215,968 215,597 2d 23:52:19.164 216,621",
  ]
  expect screen_after([to_coverage, "\t"]) == screen_after([])
}

test "Coverage names the boot if there are several, and is the same under a filter" {
  filter = each("", "/brwn", "/brwn\r", "/zz\r")
  expect coverage_after([filter, to_coverage]) == [
    "fault 3 0 start 3",
    "warning 4 1 b2 0d 00:20:00.000 7",
    "info 2 2 never 9",
    "debug 1 1 never 10",
  ]
}

test "Coverage follows a replay, and comes back when it ends" {
  expect coverage_after(["r4\r", to_coverage])[1] == "warning 4 3 b2 0d 00:55:00.000 7"
  expect coverage_after([to_coverage, "r2\r"])[..2]
    == ["fault 3 1 b2 0d 00:20:00.000 3", "warning 4 4 never 7"]
  expect coverage_after([to_coverage, "-", escape]) == coverage_after([to_coverage])
}

test "under the warning, a severity that lost entries is complete from unknown, even in a replay" {
  expect screen_after([], ten_writes_with_room())[1].starts_with("This device lost entries")

  // Six slots are full, so that replay's ring would get no warning by itself.
  expect coverage_after([each("", "r6\r"), to_coverage], ten_writes_with_room())
    == ["fault 3 0 start 3", "warning 4 1 unknown 7", "info 2 2 unknown 9", "debug 1 1 unknown 10"]
}

test "Coverage has its four rows even for a dump with no event types" {
  expect coverage_after([to_coverage], Dump { events: [], ring: Ring.new(4, 0) })
    == ["fault 0 0 start 1", "warning 0 0 start 1", "info 0 0 start 1", "debug 0 0 start 1"]
}

test "whatever was written, Coverage reads as a plain device's would" (
  writes: TimedWrites,
  replay: u8,
) {
  device = PlainDevice.new(writes, replay)
  expect coverage_after(["r{device.slots}\r", to_coverage], device.dump())
    == Severity.all.reversed().map(severity => device.coverage_row(severity))
}

test "counts in the billions fit whole in 80 columns, beside a boot and a time" {
  expect coverage_after(["r1\r", to_coverage], busy_dump(999_999_999_999))[3]
    == "debug 999,999,999,999 999,999,999,998 b12 999d 23:59:48.000 999,999,999,999"
}

test "Coverage cuts a time short before it cuts a count" {
  expect screen_after([to_coverage], busy_dump(counter.max_total))[5]
    == "debug 281,474,976,710,655 281,474,976,710,643 b1 999d 2… 281,474,976,710,655"
}

test "Coverage has its own selection, which starts at fault and stays through a filter or a replay" {
  expect selection_after([to_coverage]).starts_with("fault ")
  expect selection_after(["\t", down, "\t", up]).starts_with("fault ")
  expect selection_after([to_coverage, down.repeat(9), up]).starts_with("info ")
  expect selection_after([to_coverage, down, each("/brwn", "-", "\t\t\t")]).starts_with("warning ")
}

test "looking at Coverage leaves the other pages and a hidden choice as they were" {
  look = "\t{down}{left}{down}st{home}\t"
  expect screen_after([up, "\t", down, look, "\t"]) == screen_after([up, "\t", down])
  expect selection_after([up, "\t", down, look, "\t"]) == selection_after([up, "\t", down])
  expect selection_after([up, "\t", "/brwn\r", look, escape]) == selection_after([up])
}

test "Enter on a row of Coverage goes to that severity's first retained entry" {
  expect selection_after([to_coverage, down.repeat(3), "\r"], sample.dump())
    .starts_with("2d 23:52:19.164 debug radio_poll ")
  expect screen_after([to_coverage, "\r"], ten_writes()) == screen_after([home], ten_writes())
  expect entry_after([to_coverage, down, "\r"], ten_writes()) == 6
  expect entry_after([to_coverage, down, "\r"], ten_writes_with_room()) == 6
  expect entry_after(["r4\r", to_coverage, down, "\r", escape], ten_writes()) == 10
  expect screen_after([to_coverage]).last() == "↑↓ row Enter go to first retained entry"
}

test "Enter does nothing on a severity with no retained entry, or on another page" {
  keys = each<Text>("{to_coverage}{down}{down}", "r3\r{to_coverage}{down}", "\t", "")
  expect screen_after([keys, "\r"], ten_writes()) == screen_after([keys], ten_writes())
  expect entry_after([up, to_coverage, down, down, "\r", "\t"], ten_writes()) == 8
}

test "a first retained entry that the filter hides is still the one chosen" {
  expect entry_after(["/stall\r", to_coverage, down, "\r"], ten_writes()) == 8
  expect entry_after(["/stall\r", to_coverage, down, "\r", escape], ten_writes()) == 6
  expect screen_after(["/zz\r", to_coverage, down, "\r"], ten_writes())
    .has("No retained entry matches the filter.")
  expect entry_after(["/zz\r", to_coverage, down, "\r", escape], ten_writes()) == 6
}

test "at a prompt on Coverage, Enter only accepts the answer" {
  expect selection_after([to_coverage, each("/brwn\r", "r4\r", "r9\r")], ten_writes())
    == "fault 3 0 start 3"
  expect entry_after([to_coverage, "/brwn\r", escape, "\t"], ten_writes()) == 10
}
