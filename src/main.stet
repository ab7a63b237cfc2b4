// ringview DUMP
//
// Browses a dump of a device's event ring until the user quits.
import cli
import io
import screen_io { ScreenIo }
import terminal
import extra/term_ui as ui
import ./app { App }
import ./dump
import ./report
import ./sample
import ./view

// Browses a dump of a device's event ring.
data Options {
  file: cli.File?,
  sample: Bool,  // write a made-up device's dump to standard output
} where sample == (file is none), "give either a DUMP or --sample"

Options is cli.Cli { file as "DUMP" }

// How long the program has to finish after a signal such as SIGTERM.
const time_to_stop = 5s

// Takes over the terminal, runs the view until it ends, and then puts the terminal back.
fn run_on_screen(edit app: App) -> ui.Ending {
  (ending, received) = terminal.full_screen(time_to_stop, screen => with ScreenIo = screen.io() {
    ui.run(edit app, (edit draft, edit provider) => with ui.View = edit provider {
      view.show(edit draft)
    })
  })

  // If a signal stopped the program, it exits by that signal once main has returned.
  if received is some(signal) { Signals.exit_with_signal(signal) }
  ending
}

// Reads the header first, so that a disk image or a device that's named by mistake isn't read
// whole.
fn load(path: Path) -> dump.Dump {
  // It opens just this file, and only reads it.
  claim never uses files except [io.reader, io.Reader.fill, io.Reader.read_all]
  claim before io.reader(opened) { opened == path }

  var input = io.reader(path)
  _ = input.fill(dump.header_size)
  size = dump.expected_size(input.buffered())
  bytes = input.read_all(size) catch io.Error { reason: :too_large, .. } {
    fail dump.Problem.extra_bytes
  }

  dump.decode(bytes)
}

fn browse(file: cli.File) -> u8 {
  loaded = load(file.path()) catch e {
    return match e {
      io.Error(reason) => io.report(1, "ringview: {reason}")
      dump.Problem(problem) => io.report(1, "ringview: can't load {file}: {problem}")
    }
  }

  var app = App.new(file.text(), loaded)
  ending = run_on_screen(edit app) catch e {
    return io.report(1, "ringview: can't use the terminal: {e}")
  }

  match ending {
    :quit => 0
    :interrupted => 130  // as a shell reports Ctrl-C
  }
}

fn write_sample() -> u8 {
  if Terminal.is_terminal(:output) {
    return io.report(2, "ringview: a dump is binary, so send --sample to a file with >")
  }

  io.write_stdout(sample.dump().encode()) catch e { return io.report(1, "ringview: {e}") }
  0
}

fn main() -> u8 {
  // Loading a dump and saving the rows are all that the viewer does with files.
  claim never uses files except [load, report.save]
  claim never uses report.save except [App.save_as]

  // What's loaded is the dump that the command line names.
  claim before load(path) {
    any cli.read<Options>(_, _, _, _, _) returned given {
      given.file is some(file) and path == file.path()
    }
  }

  options = cli.read<Options>("ringview") catch e { return cli.report(e) }
  if options.file is some(file) { browse(file) } else { write_sample() }
}
