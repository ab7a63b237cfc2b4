// README.md's example, step by step.
import ../dump { Dump }
import ../sample
import ./session { escape, frame_after, lines_of, selection_after }

fn terminal_after(groups: [Str], dump: Dump) -> List<Text> {
  lines_of(frame_after(groups, dump, height: 24))
}

test "a newcomer finds the brownouts, sees what was lost and tries a smaller ring" {
  pump = sample.dump()
  var keys: List<Str> = ["/brwn\r"]
  brownouts = terminal_after(keys, pump)
  expect brownouts[2..4]
    == ["0d 04:24:17.727 fault brownout 2924", "0d 05:07:03.780 fault brownout 2743"]
  expect brownouts.last_items(4)[..2]
    == ["Complete from here on.", "Matching \"brwn\": 11 written = 11 retained + 0 lost"]

  keys.push(escape)
  expect selection_after(keys, pump) == "2d 05:17:10.773 fault brownout 2657"
  expect terminal_after(keys, pump).has("May be missing here: debug.")

  keys.push("\t")
  summary = terminal_after(keys, pump)
  expect summary[2] == "brownout fault 11 11 0 0"
  expect summary.has("adc_sample debug 129,761 229 129,532 1")

  keys.push("r128\r")
  replay = terminal_after(keys, pump)
  expect replay[1]
    == "Replay: a ring of 128 would have lost 896 more entries than the device's 1,024."
  expect replay.has("battery_low warning 39 24 15 0 15")

  keys.push("rwarning\r")
  expect terminal_after(keys, pump)[0].ends_with(" 163 of 163 slots used")
  expect terminal_after(keys + [escape], pump) == summary
}
