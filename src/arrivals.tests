// Another program puts a file at the name that the real main is saving to.
import sim
import extra/tui
import server/scenarios {
  HostProcess, becomes_true, main_host, read_file_bytes, remove_file, start_command, write_file,
}
import ./fixtures { earlier_report, small_dump }
import ./main

const dump_refusal = "Can't save late.ring: it's a dump, which the viewer never changes."
const other_refusal = "Can't save late.ring: it's already there, and isn't a saved report."
const saved = "Saved 6 entries to late.ring."

fn last_lines(viewer: HostProcess) -> List<Text> {
  var pane = tui.Pane.new(80, 24, 0)
  _ = pane.push(viewer.terminal_output().bytes)
  pane.frame(0).text().lines().last_items(2).map(line => "{line.trim()}")
}

fn file_names() -> List<Text> { main_host().edit_disk(disk => disk.files.keys().sorted()) }

// `was_writing` says whether the save had a file of its own when the other one arrived.
data Outcome { was_writing: Bool, lines: List<Text>, contents: List<u8>? }

// Saves as late.ring, and puts `arrival` there just before the save's file operation of this
// number. Returns none if the save has fewer.
fn save_during(arrival: [u8], operation: Int, has_report: Bool) -> Outcome? {
  write_file("pump.ring", small_dump().encode())
  if has_report { write_file("late.ring", earlier_report) }
  viewer = start_command("pump.ring", has_terminal: true)
  expect becomes_true(1s, () => last_lines(viewer)[1].ends_with("w save"))

  (_, was_writing) = sim.pause_at_file_operation(
    operation,
    1m,
    () => {
      viewer.type_text("wlate.ring\r")
      expect becomes_true(1s, () => last_lines(viewer)[1].contains("late.ring"))
    },
    _ => {
      write_file("late.ring", arrival)
      file_names().size > 2
    },
  )

  (lines, contents) = (last_lines(viewer), read_file_bytes("late.ring"))
  expect file_names() == ["late.ring", "pump.ring"]
  viewer.signal(:kill)
  remove_file("late.ring")
  Outcome { was_writing: try was_writing, lines, contents }
}

test "a dump that arrives while the rows are being written is refused, and stays" with scenarios {
  scenarios.run(main.main, autostart: false, () => {
    (dump, has_report) = (small_dump().encode(), each(false, true))
    for operation in 1..30 {
      outcome = save_during(dump, operation, has_report) else break
      if not outcome.was_writing { continue }
      expect outcome.lines == ["Save as: late.ring", dump_refusal] and outcome.contents == dump
      return
    }

    panic("the save never had a file of its own")
  })
}

// Whenever it came, the outcome is that of one that was there from the start, or came afterward.
test "whatever arrives at whichever step of a save, only a report is replaced" with scenarios {
  scenarios.run(main.main, autostart: false, () => {
    has_report = each(false, true)
    (arrival, message) = each<(List<u8>, Str)>(
      (small_dump().encode(), dump_refusal),
      (small_dump().encode().reversed(), other_refusal),
      ([], other_refusal),
      (copy earlier_report.bytes, saved),
    )

    var outcomes = List<Text>()
    while save_during(arrival, outcomes.size + 1, has_report) is some(outcome) {
      expect [message, saved].has(outcome.lines[1])
      outcomes.push(
        if outcome.contents != arrival {
          expect outcome.lines[1] == saved and outcome.contents?.count(byte => byte == '\n') == 7
          "replaced"
        } else if outcome.lines[1] == saved {
          "came afterward"
        } else {
          "refused"
        }
      )
    }

    // README.md gives this limit. Once the last check has opened an earlier report, three
    // operations are left: asking its kind, reading its start, and the rename.
    if message != saved {
      expect outcomes.count(outcome => outcome == "replaced") == if has_report { 3 } else { 0 }
    }

    outcomes.dedup()
    expect outcomes.join(", ")
      == if message == saved {
        "replaced, came afterward"
      } else if has_report {
        "refused, replaced, came afterward"
      } else {
        "refused, came afterward"
      }
  })
}
