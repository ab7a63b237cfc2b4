import ./entry { Severity }
import ./fixtures { UsualEvent, dump_after, small_dump }

fn names_matching(typed: Str) -> List<Text> {
  types = small_dump().events
  matching_events(types, typed).map(event => "{types[event].name}")
}

expect names_matching("brwn") == ["brownout"]
expect names_matching("low bat") == ["battery_low"]
expect names_matching("zz").is_empty()
expect names_matching(" ") == ["brownout", "watchdog", "battery_low", "radio_tx", "tick"]

test "the best match comes first" { expect names_matching("t").first() == "tick" }

fn has_letters_in_order(name: Str, letters: Str) -> Bool {
  var found = 0
  for letter in name.bytes {
    if letters.get(found) == letter { found += 1 }
  }

  found == letters.size
}

test "the entries shown are those whose names have the typed letters in order" (
  writes: List<UsualEvent>,
  picks: List<u8>,
) {
  var typed = ""
  for pick in picks.first_items(3) { typed.push("abortw_"[pick % 7]) }
  dump = dump_after(8, writes.map(event => (1s, event)))
  expected =
    dump.ring.entries.filter(entry => has_letters_in_order(dump.events[entry.event].name, typed))
  expect entries_of(dump.ring, matching_events(dump.events, typed)) == expected
}

fn named(names: [Str]) -> List<EventType> { names.map(name => EventType { name, severity: :info }) }

test "a capital makes case count" {
  types = named(["brownout", "BrownOut", "BROWNOUT"])
  expect matching_events(types, "brwn").sorted() == [0, 1, 2]
  expect matching_events(types, "Brwn") == [1]
  expect matching_events(types, "BRWN") == [2]
  expect matching_events(types, "bRWN").is_empty()

  // It counts in every word, and not only in the one with the capital.
  expect matching_events(types, "B wn") == [1]
}

test "accents are ignored" {
  types = named(["défaut", "defaut", "debit"])
  expect matching_events(types, each("def", "déf")).sorted() == [0, 1]
}

// The filter's rule as NOTES.md gives it, for ASCII.
fn is_match(name: Str, typed: Str) -> Bool {
  has_capital = typed != typed.lower_ascii()
  compared = if has_capital { "{name}" } else { name.lower_ascii() }
  typed.words().all(word => has_letters_in_order(compared, word))
}

// Returns every text of one to `longest` of these letters.
fn all_spellings(letters: Str, longest: Size) -> List<Text> {
  if longest == 0 { return [] }
  endings = [""] + all_spellings(letters, longest - 1)
  letters.char_list().flat_map(first => endings.map(ending => "{first}{ending}"))
}

// From 256 names on, the library matches them with other code.
test "each event type that matches is listed once, and no other is" {
  names = all_spellings("abA_", each(2, 4))
  types =
    List.filled_by(names.size, at => EventType { name: names[at], severity: Severity.all[at % 4] })
  events = List.filled_by(names.size, event => Size(event))
  for typed in [""] + all_spellings("abA ", 3) {
    expect matching_events(types, typed).sorted()
      == events.filter(event => is_match(names[event], typed))
  }
}

test "accents are ignored in a long list, where some names have them and some don't" {
  names = all_spellings("eéb_", 4)
  for typed in all_spellings("eéb", 3) {
    events = List.filled_by(names.size, event => Size(event))
    expect matching_events(named(names.map(name => name[..])), typed).sorted()
      == events.filter(event => is_match(names[event].replace("é", "e"), typed.replace("é", "e")))
  }
}

test "with no filter, the most severe event types come first, in the dump's order" {
  names = all_spellings("abé_", each(2, 4)).reversed()
  types =
    List.filled_by(names.size, at => EventType { name: names[at], severity: Severity.all[at % 4] })
  events = List.filled_by(names.size, event => Size(event))
  expect matching_events(types, each("", " "))
    == [3, 2, 1, 0].flat_map(rank => events.filter(event => event % 4 == rank))
}
