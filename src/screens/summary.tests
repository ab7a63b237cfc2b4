// The summary's counts, selection and columns.
import ../counter
import ../dump { Dump }
import ../fixtures { dump_after, small_dump, with_written }
import ../ring { Ring }
import ./session { down, left, screen_after, selection_after, squeezed, up }

test "Tab opens the summary, which lists every event type with the most severe first" {
  expect screen_after(["\t"])[1..8] == [
    "Event Severity Written Retained Lost Wraps",
    "brownout fault 2 2 0 0",
    "watchdog fault 0 0 0 0",
    "battery_low warning 1 1 0 0",
    "radio_tx info 2 2 0 0",
    "tick debug 3 1 2 0",
    "All events: 8 written = 6 retained + 2 lost",
  ]
  expect selection_after([up, "\t", "\t", "\t"]) == selection_after([up])
}

test "a dump with no event types says so" {
  bare = Dump { events: [], ring: Ring.new(4, 0) }
  expect screen_after(["-", "/a\r", "\t"], bare).has("The dump has no event types.")
}

test "the summary is exact after a counter wraps" {
  screen = screen_after(["\t"], dump_after(3, List.filled(65_537, (1s, fixtures.Event.tick))))
  expect screen.has("tick debug 65,537 3 65,534 1")
}

test "the summary has its own selection, which a filter moves to the best match" {
  expect selection_after(["\t", down, down]) == "battery_low warning 1 1 0 0"
  expect selection_after(["\t", down, down, "/t"]) == "tick debug 3 1 2 0"
  expect selection_after(["\t", down, left, "\t\t"]) == selection_after([])
}

test "the summary gives up other columns before it cuts a name or a count" {
  busy = with_written(small_dump(), :tick, counter.max_total)
  expect screen_after(["\t", "-"], busy).has("tick 281,474,976,710,655 0 281,474,976,710,655 1")

  var wordy = small_dump()
  wordy.events[0].name = "t".repeat(32)
  expect screen_after(["\t", "-"], wordy).has("{"t".repeat(32)} debug 3 0 3 1")
}

test "the summary makes room for a name as it's drawn, and not for its bytes" {
  // In this replay, the other columns leave 27 of the 80 for a name.
  (name, heading) = each<(Text, Str)>(
    ("t".repeat(27), "Severity Written Retained Lost Wraps"),
    ("t".repeat(28), "Severity Written Retained Lost"),
    ("電源電圧低下警告発生", "Severity Written Retained Lost Wraps"),
    ("ошибка_батарейки", "Severity Written Retained Lost Wraps"),
    ("a\tb\tc\tlow_battery", "Written Retained Lost"),
  )
  var dump = small_dump()
  dump.events[0].name = name
  screen = screen_after(["\t", "-"], dump)
  expect screen[2] == "Event {heading} More lost"
  expect screen.any(line => line.starts_with("{squeezed(name)} "))
}
