// Narrowing the pages by part of an event's name.
import system { FakeDisk }
import ../fixtures { small_dump }
import ../sample
import ./session {
  entries_after, escape, frame_after, left, lines_of, screen_after, selection_after, up,
}

with Fs, Disk, FileInfo, FileControl = FakeDisk.new()

const all_of_sample = "All events: 216,621 written = 1,024 retained + 215,597 lost"

test "typing brwn narrows the entries and the summary to brownouts, before Enter" {
  expect entries_after(["/brwn"])
    == ["0d 00:00:10.000 fault brownout 2", "0d 00:02:10.000 fault brownout 6"]
  expect screen_after(["/brwn", "\t"])[2..] == [
    "brownout fault 2 2 0 0",
    "Matching \"brwn\": 2 written = 2 retained + 0 lost",
    "Filter: brwn",
    "Enter accept Esc clear",
  ]
}

test "Esc clears the filter, while it's being typed or afterward" {
  expect screen_after(["/brwn", escape]) == screen_after([])

  // Enter chose the newest brownout, which is two rows up.
  expect screen_after(["/brwn\r", escape]) == screen_after([up, up])
}

test "the filter's prompt opens with the filter in it" {
  expect screen_after(["/br\r", "/wn"]) == screen_after(["/brwn"])
}

test "a filter that's edited in its middle outlasts another prompt, until Esc clears it" {
  (pump, totals) = (sample.dump(), "Matching \"brwn\": 11 written = 11 retained + 0 lost")
  typed = "/bwn{left}{left}r"
  expect screen_after([typed], pump).last_items(3)[..2] == [totals, "Filter: brwn"]
  expect screen_after([typed, "\rtnoon", escape], pump).has(totals)
  expect screen_after([typed, "\rtnoon", escape, "/"], pump).has("Filter: brwn")

  cleared: List<Str> = [typed, "\rtnoon", escape, "/", escape]
  expect screen_after(cleared, pump).has(all_of_sample)
  expect selection_after(cleared, pump) == "2d 05:17:10.773 fault brownout 2657"
}

test "a blank filter shows all events, and a capital makes case count" {
  expect screen_after(["/ \r"]) == screen_after([])
  expect screen_after(["/Brwn"]).has("No retained entry matches the filter.")
}

test "a filter that's just a space of any kind hides nothing" {
  space = each<Str>("\u{a0}", "\u{3000}", "\u{2003}", "\u{200b}", "\u{feff}")
  pump = sample.dump()
  for page in ["", "\t", "\t\t"] {
    screen = screen_after(["/{space}\r{page}"], pump)
    expect screen.has(all_of_sample) and screen == screen_after(["{page}"], pump)
  }
}

test "an invisible filter that isn't a space doesn't pass for all events" {
  (joiner, page) = (each<Str>("\u{200c}", "\u{200d}", "\u{2060}"), each<Str>("", "\t", "\t\t"))
  totals = screen_after(["/{joiner}\r{page}"]).filter(line => line.contains(" written = "))

  // The screen leaves out U+2060, which takes no cell and joins no letters.
  drawn = joiner.replace("\u{2060}", "")
  expect totals == ["Matching \"{drawn}\": 0 written = 0 retained + 0 lost"]
}

test "the letters that a filter matched are underlined" {
  runs = frame_after(["/wdg", "\t"], small_dump()).runs().flat_map(line => line)
  expect runs.filter(run => run.style.underline).map(run => run.text) == ["Summary", "w", "d", "g"]
}

test "a matched letter is underlined together with its marks" {
  (name, typed, underlined) = each<(Str, Str, Str)>(
    ("de\u{301}faut", "ef", "e\u{301}f"),
    ("ไฟดับ", "ด", "ดั"),
    ("त्रुटि", "र", "त्रु"),
  )
  var dump = small_dump()
  dump.events[0].name = name
  frame = frame_after(["/{typed}", "\t"], dump)
  runs = frame.runs().flat_map(line => line)
  expect runs.filter(run => run.style.underline).map(run => run.text) == ["Summary", underlined]
  expect lines_of(frame).has("{name} debug 3 1 2 0")
}

test "the selection stays near its entry as the filter changes" {
  expect selection_after([up, "/rad"]) == selection_after([up])
  expect selection_after([up, "/zz", escape]) == selection_after([up])
  expect selection_after(["/brwn\r", escape]) == "0d 00:02:10.000 fault brownout 6"
  expect selection_after(["/brwn", up, escape]) == "0d 00:00:10.000 fault brownout 2"
}

test "looking up a count on the summary doesn't lose the user's place among the entries" {
  expect selection_after([up, "\t", "/brwn\r", escape, "\t\t"]) == selection_after([up])
}
