// Replays into a smaller ring, and the warning that they aren't exact.
import ../fixtures { dump_after, small_dump, ten_writes, ten_writes_with_room, with_written }
import ../sample
import ./session {
  coverage_after, down, entries_after, entry_after, escape, home, screen_after, to_coverage,
}

test "a replay shows what a smaller ring would have kept and lost" {
  expect entries_after(["r3\r"]) == [
    "0d 00:00:10.000 fault brownout 2",
    "0d 00:01:40.000 warning battery_low 5",
    "0d 00:02:10.000 fault brownout 6",
  ]
  expect screen_after(["r3\r", "\t"])[..9] == [
    "Entries Summary Coverage pump.ring 3 of 3 slots used",
    "Replay: a ring of 3 would have lost 3 more entries than the device's 6.",
    "Event Severity Written Retained Lost Wraps More lost",
    "brownout fault 2 2 0 0 0",
    "watchdog fault 0 0 0 0 0",
    "battery_low warning 1 1 0 0 0",
    "radio_tx info 2 0 2 0 2",
    "tick debug 3 0 3 0 1",
    "All events: 8 written = 3 retained + 5 lost",
  ]
}

test "the banner counts entries and not slots, when the device's ring isn't full" {
  roomy = dump_after(100, [(1s, :tick), (2s, :brownout), (3s, :tick)])
  (slots, lost) =
    each((1, "2 more entries"), (2, "1 more entry"), (3, "0 more entries"), (99, "0 more entries"))
  expect screen_after(["r{slots}\r"], roomy)[..2] == [
    "Entries Summary Coverage pump.ring {min(slots, 3)} of {slots.with_noun("slot", "slots")} used",
    "Replay: a ring of {slots} would have lost {lost} than the device's 100.",
  ]
}

test "the banner counts every event type, whatever the filter" {
  expect screen_after(["/brwn\r", "r3\r"])[1]
    == "Replay: a ring of 3 would have lost 3 more entries than the device's 6."
}

test "halving stops at one slot, and doubling or Esc comes back to the device's ring" {
  expect screen_after(["-"]) == screen_after(["r3\r"])
  expect entries_after(["------"]) == ["0d 00:02:10.000 fault brownout 6"]
  expect screen_after(["---", "++++"]) == screen_after([])
  expect screen_after(["/brwn\r", "-", escape]) == screen_after(["-"])
  expect screen_after(["-", escape]) == screen_after([])
}

test "halving rounds up, and doubling stops at the device's slots" {
  pump = sample.dump()
  expect screen_after(["r1,000\r"], pump)[0].ends_with(" 1,000 of 1,000 slots used")
  expect screen_after(["r1,000\r+"], pump) == screen_after([], pump)
  expect screen_after(["r1,000\r+", "r5\r-"], pump)[0].ends_with(" 3 of 3 slots used")
  expect screen_after(["r1,000\r+", "r5\r-+"], pump)[0].ends_with(" 6 of 6 slots used")
}

test "a filter doesn't change what a replay keeps" {
  expect entries_after(["/radio\r", "r4\r"]) == ["0d 01:06:40.000 info radio_tx 7"]
}

test "a number of slots can be typed as it's shown" {
  expect screen_after(["r1,500\r"], dump_after(2000, []))[0].ends_with("0 of 1,500 slots used")
}

test "only a ring that's no larger than the device's can be replayed" {
  typed = each("0", "7", "-1", "x", "warn", "fault,", "99999999999999999999")
  expect screen_after(["r{typed}\r"]).last_items(2)
    == ["Replay with: {typed}", "Type a number from 1 to 6."]
}

test "a severity at r's prompt replays with the slots that it needs" {
  pump = sample.dump()
  expect screen_after(["rwarning\r"], pump) == screen_after(["r163\r"], pump)
  expect coverage_after(["rwarning\r", to_coverage], pump)[1..3]
    == ["warning 143 0 start 163", "info 490 490 never 653"]
  expect coverage_after(["rwarning\r", "r162\r", to_coverage], pump)[1]
    == "warning 143 1 0d 00:20:43.579 163"
}

test "a replay for faults keeps just those, whatever the filter or the replay before it" {
  for row, number in [3, 5, 7] {
    expect entry_after(["r4\rrfault\r", "{home}{down.repeat(row)}"], ten_writes()) == number
  }

  expect coverage_after([each("r4\r", "r1\r", "/sag\r"), "r fault \r", to_coverage])[..2]
    == ["fault 3 0 start 3", "warning 4 4 never 7"]
}

test "a severity that needs just the device's slots ends a replay, and one with no writes needs one" {
  exact = dump_after(2, [(1s, :tick), (2s, :radio_tx), (3s, :radio_tx)])
  expect screen_after(["-", "rinfo\r"], exact) == screen_after([], exact)
  expect screen_after(["rfault\r"], exact) == screen_after(["r1\r"], exact)
}

test "a severity that needs more slots than the device has is refused, and nothing changes" {
  pump = sample.dump()
  expect screen_after(["r162\r", "rdebug\r"], pump).last_items(2)
    == ["Replay with: debug", "That needs 216,621 slots, and the device has 1,024."]
  expect screen_after(["r162\r", "rdebug\r", escape], pump) == screen_after(["r162\r"], pump)
  expect screen_after(["rwarning\r"], ten_writes()).last()
    == "That needs 7 slots, and the device has 6."
}

test "a device that lost a fault but kept a tick is shown, with a warning" {
  screen = screen_after(["\t"], with_written(small_dump(), :watchdog, 1))
  expect screen[1] == "This device lost entries that it should have kept, so a replay isn't exact."
  expect screen.has("watchdog fault 1 0 1 0")
}

test "a device that lost a fault but kept only warnings and faults gets the warning too" {
  good = dump_after(2, [(1s, :battery_low), (2s, :brownout)])
  broken = with_written(good, :watchdog, 1)
  keys = each("", "-", "/brwn\r")
  expect screen_after([keys], broken)[1].starts_with("This device lost entries")
  expect not screen_after([keys], good)[1].starts_with("This device lost entries")
}

test "under the warning, a replay by severity still counts what the device lost" {
  expect screen_after(["rwarning\r"], ten_writes_with_room())[0].ends_with("6 of 7 slots used")
  expect coverage_after(["rwarning\r", to_coverage], ten_writes_with_room())[1]
    == "warning 4 1 unknown 7"
}
