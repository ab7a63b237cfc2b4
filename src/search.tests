import ./fixtures { Event, dump_after, small_dump }

fn names_matching(typed: Str) -> List<Text> {
  types = small_dump().events
  matching_events(types, typed).map(event => "{types[event].name}")
}

expect names_matching("brwn") == ["brownout"]
expect names_matching("low bat") == ["battery_low"]
expect names_matching("zz").is_empty()
expect names_matching(" ") == ["brownout", "watchdog", "battery_low", "radio_tx", "tick"]

test "the best match comes first" { expect names_matching("t").first() == "tick" }

fn has_letters_in_order(name: Str, letters: Str) -> Bool {
  var found = 0
  for letter in name.bytes {
    if letters.get(found) == letter { found += 1 }
  }

  found == letters.size
}

test "the entries shown are those whose names have the typed letters in order" (
  writes: List<Event>,
  picks: List<u8>,
) {
  var typed = ""
  for pick in picks.first_items(3) { typed.push("abortw_"[pick % 7]) }
  dump = dump_after(8, writes.map(event => (1, event)))
  expected =
    dump.ring.entries.filter(entry => has_letters_in_order(dump.events[entry.event].name, typed))
  expect entries_of(dump.ring, matching_events(dump.events, typed)) == expected
}
