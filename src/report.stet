// The rows as a CSV file, for a bug report or a spreadsheet.
import file_changes { Writer }
import io
import ./clock
import ./dump { EventType }
import ./entry { Entry }

const heading = "boot,time,severity,event,value\n"

pub type WouldReplaceDump {}

// Writes the rows to the file of this name in the working folder, in place of any that's there.
pub fn save(name: Str, events: [EventType], rows: [Entry]) {
  // The file has the heading, and then a line for every row and no other, in order.
  claim before Writer.add(_, bytes) {
    if Writer.add.calls.size == 0 {
      bytes == heading.bytes
    } else {
      rows.get(Writer.add.calls.size - 1) is some(row)
        and bytes == line(row, events[row.event].name).bytes
    }
  }

  claim if succeeds {
    Writer.add.calls.size == 1 + rows.size and Writer.add never failed
  }

  // The one step that replaces a file is never taken for a dump, and a save fails just if that step
  // isn't completed.
  claim never uses files except [
    files.read,
    file_changes.save_by_writer,
    Writer.add,
    Writer.sync,
    io.Folder.sync,
  ]
  claim before file_changes.save_by_writer(_, _, _) { is_dump(name: name) returned false }
  claim succeeds == file_changes.save_by_writer returned _

  folder = io.Folder.open_to_read(".")
  if is_dump(folder, name) { fail WouldReplaceDump {} }

  // A durable save can fail after it has replaced the earlier file, as it syncs the folder. With
  // the syncs made here, replacing that file is the last step that can fail.
  file_changes.save_by_writer("./{name}", durable: false, (edit out) => {
    out.add(heading)
    for row in rows { out.add(line(row, events[row.event].name)) }
    out.sync()
  })

  // If this fails, the file is saved all the same, though a power cut could undo that.
  folder.sync() catch _ {}
}

// Goes by what the file holds, so that a dump is known under any name. Fails for a link, and for
// anything else that's there and isn't a file that can be read.
fn is_dump(folder: io.Folder, name: Str) -> Bool {
  // All that passes is a name that's free, or a file that begins with a report's heading.
  claim every contents: List<u8> {
    if succeeds
        and not result
        and io.Folder.open returned _
        and io.holds(folder.name_of(name), contents) {
      contents.starts_with(heading)
    }
  }

  file = folder.open(name) catch io.Error { reason: :missing, .. } { return false }
  file.read_exact(0, dump.magic.size) is some(start) and start == dump.magic.bytes
}

// `event` is the name of the entry's event type.
fn line(entry: Entry, event: Str) -> Text {
  "{entry.boot},{clock.format(entry.time)},{entry.severity.name},{cell(event)},{entry.value}\n"
}

// lib's csv also quotes a name that begins with a byte-order mark, which README.md's form doesn't.
fn cell(name: Str) -> Text {
  needs_quotes = name.bytes.any(byte => byte is ',' | '"' | '\n' | '\r')
  if needs_quotes { "\"{name.replace("\"", "\"\"")}\"" } else { name }
}
