// These tests run the real main on a fake terminal. Time is simulated, so waiting takes no time.
import sockets { FakeSignals }
import system { FakeDisk, FakeEnv, FakeLog, FakeStdin, FakeStdout }
import unix { FakeTerminal }
import ./fixtures { dump_after, patched, small_dump }

fn disk_with_dump() -> FakeDisk {
  var disk = FakeDisk.new()
  disk.files["pump.ring"] = small_dump().encode()
  disk
}

with Env = FakeEnv { vars: Map(), arguments: ["pump.ring"] },
  Fs, Disk = disk_with_dump(),
  Log = FakeLog.new(),
  Signals = FakeSignals.new(),
  Stdin = FakeStdin { input: [], stays_open: true },
  Stdout, Console = FakeStdout.new(),
  Terminal = FakeTerminal.new()

fn has_logged(text: Str) -> Bool { Log.lines.any(line => line.contains(text)) }

test "q quits, and the terminal is put back" {
  // If the q were lost, the program would rightly keep running.
  run_as_written()
  Stdin.after(1s, "q")
  expect main() == 0 and Terminal.mode is :normal
  expect Stdout.out.contains("brownout")
}

test "Ctrl-C isn't a success" {
  run_as_written()
  Stdin.after(1s, "\x03")
  expect main() == 130
}

test "the terminal is put back after SIGTERM" {
  run_as_written()  // If the signal were lost, the program would rightly keep running.
  Signals.after(1s, :term)
  _ = main()
  expect Terminal.mode is :normal and Signals.exit_signal == :term
}

test "it says so if there's no terminal" {
  Terminal.attached = false
  expect main() == 1 and has_logged("can't use the terminal")
}

test "a missing or damaged dump is refused before the screen is touched" {
  Fs.files["pump.ring"][30] ^= 1
  expect main() == 1 and has_logged("its checksum doesn't match")
  Fs.files.clear()
  expect main() == 1 and has_logged("no such file")
  expect Stdout.out.is_empty()
}

test "each refusal gives its reason, and leaves the file as it was" {
  // The event types start at byte 20, and the slots at 220.
  (at, byte, reason) = each<(Size, u8, Str)>(
    (0, 'X', "it isn't an event ring dump"),
    (4, 2, "its format is version 2, and only 1 is supported"),
    (11, 0xff, "it's cut short"),
    (12, 7, "its header places entries outside the ring"),
    (132, 4, "event type 2 has an unknown severity"),
    (262, 5, "slot 3 holds an unknown event type"),
    (174, 1, "it holds more brownout entries than its counter says were written"),
  )
  damaged = patched(small_dump().encode(), at, [byte])
  Fs.files["pump.ring"] = damaged
  expect main() == 1 and has_logged("ringview: can't load pump.ring: {reason}")
  expect Stdout.out.is_empty() and Fs.files["pump.ring"] == damaged
}

test "a counter that says that a retained entry was never written is refused" {
  Fs.files["pump.ring"] = patched(dump_after(4, [(1s, :brownout)]).encode(), 174, [0])
  expect main() == 1
  expect has_logged("it holds more brownout entries than its counter says were written")
}

test "a file that goes on past the dump's end is refused" {
  Fs.files["pump.ring"].push(0)
  expect main() == 1 and has_logged("it's longer than its header says")
}

test "it needs a dump or --sample, and not both" {
  Env.arguments = if each(true, false) { [] } else { ["--sample", "pump.ring"] }
  expect main() == 2 and has_logged("give either a DUMP or --sample")
}

test "the sample isn't written to a terminal" {
  Env.arguments = ["--sample"]
  expect main() == 2 and Stdout.out.is_empty()
}
