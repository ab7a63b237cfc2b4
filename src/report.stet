// The rows as a CSV file, for a bug report or a spreadsheet.
import file_changes { Writer }
import io
import ./clock
import ./dump { EventType }
import ./entry { Entry }

const heading = "boot,time,severity,event,value\n"

// What has the name that a save was refused for.
pub table InTheWay | reason: Str {
  dump             | "it's a dump, which the viewer never changes"
  other_file       | "it's already there, and isn't a saved report"
}

// Writes the rows to the file of this name in the working folder, in place of an earlier report.
pub fn save(name: Str, events: [EventType], rows: [Entry]) {
  // The file has the heading, and then a line for every row and no other, in order.
  claim before Writer.add(_, bytes) {
    if Writer.add.calls.size == 0 {
      bytes == heading.bytes
    } else {
      rows.get(Writer.add.calls.size - 1) is some(row)
        and bytes == line(row, events[row.event].name).bytes
    }
  }

  claim if succeeds {
    Writer.add.calls.size == 1 + rows.size and Writer.add never failed
  }

  // The one step that replaces a file is only taken for a report, and a save fails just if that
  // step isn't completed.
  claim never uses files except [
    files.read,
    file_changes.save_by_writer,
    Writer.add,
    Writer.sync,
    io.Folder.sync,
  ]
  claim before file_changes.save_by_writer(_, _, _) { check_name(name: name) returned _ }
  claim if succeeds {
    after Writer.sync returned _ { check_name(name: name) returned _ }
  }

  claim succeeds == file_changes.save_by_writer returned _

  folder = io.Folder.open_to_read(".")
  check_name(folder, name)

  // A durable save can fail after it has replaced the earlier file, as it syncs the folder. With
  // the syncs made here, replacing that file is the last step that can fail.
  file_changes.save_by_writer("./{name}", durable: false, (edit out) => {
    out.add(heading)
    for row in rows { out.add(line(row, events[row.event].name)) }
    out.sync()
  })

  // If this fails, the file is saved all the same, though a power cut could undo that.
  folder.sync() catch _ {}
}

// Fails unless the name is free or is an earlier report's. That includes a link, and anything else
// that isn't a file that can be read.
fn check_name(folder: io.Folder, name: Str) {
  claim if succeeds {
    io.Folder.open returned _ or io.Folder.open failed io.Error { reason: :missing, .. }
  }

  claim every contents: List<u8> {
    if succeeds and io.Folder.open returned _ and io.holds(folder.name_of(name), contents) {
      contents.starts_with(heading)
    }
  }

  file = folder.open(name) catch io.Error { reason: :missing, .. } { return }
  if begins_with(file, heading) { return }
  fail if begins_with(file, dump.magic) { InTheWay.dump } else { InTheWay.other_file }
}

fn begins_with(file: io.File, text: Str) -> Bool {
  file.read_exact(0, text.size) is some(start) and start == text.bytes
}

// `event` is the name of the entry's event type.
fn line(entry: Entry, event: Str) -> Text {
  "{entry.boot},{clock.format(entry.time)},{entry.severity.name},{cell(event)},{entry.value}\n"
}

// lib's csv also quotes a name that begins with a byte-order mark, which README.md's form doesn't.
fn cell(name: Str) -> Text {
  needs_quotes = name.bytes.any(byte => byte is ',' | '"' | '\n' | '\r')
  if needs_quotes { "\"{name.replace("\"", "\"\"")}\"" } else { name }
}
