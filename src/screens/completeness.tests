// The line under the entries, which says what may be missing after the selected one.
import ../dump { Dump }
import ../fixtures { TimedWrites, dump_after, ten_writes, ten_writes_with_room }
import ../sample
import ./plain_device { PlainDevice }
import ./session { down, entry_after, home, screen_after, to_coverage, up }

const complete = "Complete from here on."
const from_info = "May be missing here: info, debug."
const from_warning = "May be missing here: warning, info, debug."

// Returns the line above the totals.
fn line_after(groups: [Str], dump: Dump = ten_writes()) -> Text {
  screen = screen_after(groups, dump)
  totals = screen.find_where(line => line.contains(" written = ")) else panic("{screen}")
  screen[totals - 1]
}

// Returns the number of each of the first `rows` entries, and the line while it's selected.
fn line_at_each(keys: Str, rows: Size) -> List<(Int, Text)> {
  List.filled_by(rows, row => {
    moves = "{home}{down.repeat(row)}"
    (entry_after([keys, moves], ten_writes()), line_after([keys, moves]))
  })
}

test "the sample is complete from its first debug entry, and not from the entry before" {
  to_first_debug = "{to_coverage}{down.repeat(3)}\r"
  expect line_after([to_first_debug], sample.dump()) == complete
  expect line_after([to_first_debug, up], sample.dump()) == "May be missing here: debug."
}

test "the line goes by write order, whatever the times are" {
  expect line_at_each("", 6) == [
    (3, from_warning),
    (5, from_warning),
    (6, from_info),
    (7, from_info),
    (8, from_info),
    (10, from_info),
  ]
}

test "the line goes by a severity's first retained entry, even if the filter hides it" {
  expect line_at_each("/t\r", 4)
    == [(3, from_warning), (5, from_warning), (7, from_info), (8, from_info)]
}

test "the line leaves out a severity whose matching event types lost nothing" {
  expect line_at_each("/brwn\r", 3) == [(3, complete), (5, complete), (7, complete)]
  expect line_at_each("/sag\r", 2) == [(6, complete), (10, complete)]
  expect line_after(["/sag\r"], ten_writes_with_room()) == complete
}

test "the line follows a replay" {
  expect line_at_each("r4\r", 4)
    == [(3, from_warning), (5, from_warning), (7, from_warning), (10, from_info)]
  expect line_after(["r3\r"]) == from_warning
  expect line_after(["r2\r", home]) == from_warning
  expect line_after(["r2\r"], ten_writes_with_room())
    == "May be missing here: fault, warning, info, debug."
}

test "under the warning, the line names a severity that lost entries even at the last row" {
  expect entry_after([], ten_writes_with_room()) == 10
  expect line_after([], ten_writes_with_room()) == from_warning
}

test "the line is about the row that's selected in place of a hidden entry" {
  expect entry_after([up.repeat(3), "/t"], ten_writes()) == 5
  expect line_after([up.repeat(3), "/t"]) == from_warning
}

test "there's no line without a selected entry" {
  screen = screen_after([each<Text>("/tick", "/zz", "\t", to_coverage)], ten_writes())
  expect not screen.any(line => line == complete or line.starts_with("May be missing"))
  expect line_after([], dump_after(4, [])) == "The ring is empty."
}

test "at every row, the line names each later loss, and nothing but what the rule gives" (
  writes: TimedWrites,
  replay: u8,
  filter: u8,
) {
  device = PlainDevice.new(writes, replay, filter)
  for row, selected in device.rows() {
    line = line_after([device.keys(), "{home}{down.repeat(row)}"], device.dump())
    expect device.lost().all(at => at < selected or line.contains(device.severity(at).name))

    names = device.may_be_missing(selected).map(severity => severity.name).join(", ")
    expect line == if names.is_empty() { complete } else { "May be missing here: {names}." }
  }
}
