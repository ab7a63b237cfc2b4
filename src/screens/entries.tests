// The entries' page, and moving through it by rows and by time.
import ../fixtures { dump_after }
import ../sample
import ./session { escape, home, left, right, screen_after, selection_after, up }

test "the entries are listed in write order" {
  screen = screen_after([])
  expect screen[0] == "Entries Summary Coverage pump.ring 6 of 6 slots used"
  expect screen.filter(line => line.starts_with("0d")) == [
    "0d 00:00:10.000 fault brownout 2",
    "0d 00:00:20.000 info radio_tx 3",
    "0d 00:01:40.000 warning battery_low 5",
    "0d 00:02:10.000 fault brownout 6",
    "0d 01:06:40.000 info radio_tx 7",
    "0d 01:06:41.000 debug tick 8",
  ]
}

test "an empty ring says so" {
  expect screen_after([up], dump_after(4, [])).has("The ring is empty.")
}

test "the keys' hints fit in 80 columns, and show the step" {
  expect screen_after(["s"]).last_items(2) == [
    "Tab page / filter r replay - halve ring + double Esc back q quit",
    "↑↓ row ←→ by 10m s change step t go to time w save",
  ]
}

test "the newest entry starts selected, and keys move the selection" {
  expect selection_after([]) == "0d 01:06:41.000 debug tick 8"
  expect selection_after([up]) == "0d 01:06:40.000 info radio_tx 7"
  expect selection_after([home]) == "0d 00:00:10.000 fault brownout 2"
}

test "Left and Right scroll by time, and s changes how far" {
  expect selection_after([left]) == "0d 00:02:10.000 fault brownout 6"
  expect selection_after([home, right]) == "0d 00:01:40.000 warning battery_low 5"
  expect selection_after([home, "s", right]) == "0d 01:06:40.000 info radio_tx 7"
  expect selection_after(["/zz\r", left, right, escape]) == selection_after([])
}

test "each step moves as far as its title says" {
  writes = [0, 1, 9, 10, 59, 60, 599, 600, 3599, 3600, 86_399, 86_400, 86_401].map(
    seconds => (1s * seconds, fixtures.Event.tick)
  )
  (presses, title, time) = each(
    (0, "1m", "0d 00:01:00"),
    (1, "10m", "0d 00:10:00"),
    (2, "1h", "0d 01:00:00"),
    (3, "1d", "1d 00:00:00"),
    (4, "1s", "0d 00:00:01"),
    (5, "10s", "0d 00:00:10"),
  )
  keys = "{home}{"s".repeat(presses)}{right}"
  expect selection_after([keys], dump_after(20, writes)).starts_with(time)
  expect screen_after([keys]).last_items(1)[0].contains("by {title} ")
}

test "t goes to the entry that's nearest to a time" {
  expect selection_after(["t0:01:30\r"]) == "0d 00:01:40.000 warning battery_low 5"
  expect selection_after(["/brwn\r", "t9d\r"]) == "0d 00:02:10.000 fault brownout 6"
}

test "a time with no day is on the selected entry's day" {
  days = dump_after(6, [(60s, :tick), (7200s, :tick), (86_460s, :tick), (93_600s, :tick)])
  expect selection_after(["t0:01\r"], days) == "1d 00:01:00.000 debug tick 3"
  expect selection_after([home, "t2:00\r"], days) == "0d 02:00:00.000 debug tick 2"
}

test "the day is that of the row that t selected, and a refusal leaves that row selected" {
  (pump, keys) = (sample.dump(), "t1d\rt06:00\r")
  expect selection_after(["t1d\r"], pump).starts_with("0d 23:56:32.258 info radio_tx ")
  expect selection_after([keys], pump).starts_with("0d 05:59:57.558 warning battery_low ")

  (typed, refusal) = each<(Str, Str)>(
    ("b2 noon", "Type a time such as 2d 03:15:20."),
    ("b2 06:00", "Type a boot from 1 to 1."),
  )
  expect screen_after([keys, "t{typed}\r"], pump).last() == refusal
  expect selection_after([keys, "t{typed}\r"], pump) == selection_after([keys], pump)
}

test "a time that's refused stays at the prompt, and Esc gives up" {
  expect screen_after(["tnoon\r"]).last_items(2)
    == ["Go to: noon", "Type a time such as 2d 03:15:20."]
  expect screen_after(["/brwn\r", "tnoon\r", escape]) == screen_after(["/brwn\r"])
}

test "with no rows, a time that names no boot just closes the prompt" {
  expect screen_after(["/zz\r", "t00:10\r"]) == screen_after(["/zz\r"])
}
