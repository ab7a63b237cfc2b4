// Dumps whose clocks went back.
import ../fixtures { dump_after, three_boots }
import ../sample
import ./session { entry_after, escape, home, screen_after, selection_after, up }

// Returns the boot and the number of each entry that's shown of `three_boots`.
fn boots_after(groups: [Str]) -> List<Text> {
  rows = screen_after(groups, three_boots()).filter(line => line.contains(" 0d "))
  rows.map(row => "b{row.cut(' ').0} {row.cut_last(' ').1 else panic("it has a value")}")
}

test "a dump with several boots has a Boot column" {
  expect screen_after([], three_boots())[1..11] == [
    "Boot Time Severity Event Value",
    "1 0d 00:00:00.000 info start 1",
    "1 0d 00:30:00.000 debug tick 2",
    "1 0d 00:58:00.000 fault brownout 3",
    "2 0d 00:00:00.000 info start 4",
    "2 0d 01:30:00.000 warning stall 5",
    "2 0d 02:00:00.000 fault brownout 6",
    "3 0d 00:00:00.000 info start 7",
    "3 0d 00:29:00.000 debug tick 8",
    "3 0d 00:59:00.000 debug tick 9",
  ]
}

test "a dump whose clock never goes back has no Boot column" {
  expect screen_after([])[1] == "Time Severity Event Value"
  expect screen_after([], sample.dump())[1] == "Time Severity Event Value"
  expect screen_after([], dump_after(4, [(7s, :tick), (7s, :tick)]))[1]
    == "Time Severity Event Value"
}

test "entries keep their boots, even if the times that are shown go forward" {
  expect boots_after(["/brwn"]) == ["b1 3", "b2 6"]
  expect boots_after(["/tick"]) == ["b1 2", "b3 8", "b3 9"]
  expect boots_after(["/stall"]) == ["b2 5"]
  expect boots_after(["r6\r"]) == ["b1 1", "b1 3", "b2 4", "b2 5", "b2 6", "b3 7"]
  expect boots_after(["r6\r", "r2\r"]) == ["b1 3", "b2 6"]
}

test "a replay selects the nearest row of the chosen entry's boot" {
  expect entry_after(["r6\r"]) == 7
  expect entry_after(["r6\r", "r2\r"]) == 6
}

test "if the chosen entry's boot has no rows, the last row before it is selected" {
  expect entry_after(["/brwn"]) == 6
  expect entry_after(["/brwn", escape]) == 9
  expect entry_after([up.repeat(4)]) == 5
  expect entry_after([up.repeat(4), "/tick"]) == 2
}

test "if no row comes before it either, the first row after it is selected" {
  dump = dump_after(4, [(50s, :tick), (1s, :brownout), (50s, :brownout)])
  expect selection_after([home, "/brwn"], dump) == "2 0d 00:00:01.000 fault brownout 2"
}

test "t stays in the selected entry's boot" {
  expect entry_after([]) == 9
  expect entry_after(["t00:30\r"]) == 8
  expect entry_after(["t00:30\r", "t02:00\r"]) == 9
}

test "t stays in the boot of the row that's selected in place of a hidden entry" {
  expect entry_after(["r2\r", "t00:58\r"]) == 6
}

test "a time that names a boot goes to that boot's nearest row, and t then stays there" {
  expect entry_after(["tb2 01:00\r"]) == 5
  expect entry_after(["tb2 01:00\r", "t00:45\r"]) == 4
  expect screen_after(["tb1 0:01:30\r"]) == screen_after(["t0:01:30\r"])
}

test "a time with a boot and no day is on day 0" {
  days = dump_after(6, [(60s, :tick), (86_460s, :tick), (60s, :tick), (86_460s, :tick)])
  expect selection_after(["tb1 0:01\r"], days) == "1 0d 00:01:00.000 debug tick 1"
  expect selection_after(["tb2 0:01\r"], days) == "2 0d 00:01:00.000 debug tick 3"
  expect selection_after(["tb1 1d 0:01\r"], days) == "1 1d 00:01:00.000 debug tick 2"
  expect selection_after(["t0:01\r"], days) == "2 1d 00:01:00.000 debug tick 4"
}

test "t's hint shows how to name a boot, if there's more than one" {
  expect screen_after(["t"]).has("Go to: 2d 03:15, or 03:15:20 on this day")
  expect screen_after(["t"], three_boots())
    .has("Go to: 2d 03:15, or 03:15:20 on this day, or b2 1d 03:15 in boot 2")
  expect screen_after(["r"], three_boots())
    .has("Replay with: a number of slots, or fault, warning, info or debug")
}

test "a boot that the dump doesn't have is refused" {
  typed = each("b4 00:10", "b0 00:10", "b99999999999999999999 00:10")
  expect screen_after(["t{typed}\r"], three_boots()).last_items(2)
    == ["Go to: {typed}", "Type a boot from 1 to 3."]
  expect entry_after(["t{typed}\r"]) == 9
  expect screen_after(["t{typed}\r"]).last() == "Type a boot from 1 to 1."
}

test "a boot that has no rows is refused" {
  expect screen_after(["/brwn\r", "tb3 00:10\r"], three_boots()).last_items(2)
    == ["Go to: b3 00:10", "Boot 3 has no entries shown."]
  expect entry_after(["/brwn\r", "tb3 00:10\r"]) == 6
  expect screen_after(["/zz\r", "tb2 00:10\r"], three_boots()).last()
    == "Boot 2 has no entries shown."
  expect screen_after(["tb1 00:10\r"], dump_after(4, [])).last() == "Boot 1 has no entries shown."
}

test "a refused boot leaves a hidden choice to come back" {
  typed = each("b3 00:10", "b4 00:10")
  expect entry_after(["r2\r", "t{typed}\r", escape, escape]) == 9
}

test "a boot needs a time after it" {
  typed = each("b2", "b2 noon", "b201:00", "boot 01:00")
  expect screen_after(["t{typed}\r"], three_boots()).last() == "Type a time such as 2d 03:15:20."
}
