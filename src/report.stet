// The rows as a CSV file, for a bug report or a spreadsheet.
import file_changes { PendingFile, Writer }
import io
import ./clock
import ./dump { EventType }
import ./entry { Entry }

const heading = "boot,time,severity,event,value\n"
const working_folder: Path = "."

// What has the name that's being saved to, and why a save can't take its place.
table Occupant | refusal: Str? {
  nothing      | none
  report       | none
  dump         | "it's a dump, which the viewer never changes"
  other_file   | "it's already there, and isn't a saved report"
}

pub data Refused { reason: Text }

// Writes the rows to the file of this name in the working folder, in place of an earlier report.
pub fn save(name: Str, events: [EventType], rows: [Entry]) {
  claim never uses files except [io.Folder.open_to_edit, try_save, io.Folder.sync]
  claim before io.Folder.open_to_edit(path) { path == working_folder }
  claim before try_save(within, to, types, entries) {
    io.Folder.open_to_edit returned within and to == name and types == events and entries == rows
  }

  claim succeeds == try_save returned _

  folder = io.Folder.open_to_edit(working_folder)

  // If a file took a free name meanwhile, start again as if it had been there all along.
  try_save(folder, name, events, rows) catch io.Error { reason: :exists, .. } {
    try_save(folder, name, events, rows)
  }

  // If this fails, the file is saved all the same, though a power cut could undo that.
  folder.sync() catch _ {}
}

fn try_save(folder: io.Folder, name: Str, events: [EventType], rows: [Entry]) {
  // Only the commit replaces a file. It comes once the rows are on the disk, and the name has been
  // checked since then.
  claim never uses files except [
    check_name,
    file_changes.with_uncommitted_file_in,
    write_rows,
    PendingFile.commit_unsynced,
  ]
  claim before check_name(within, checked) { within == folder and checked == name }
  claim before PendingFile.commit_unsynced(_) {
    write_rows(events: events, rows: rows) returned _
      and after write_rows returned _ { check_name(folder, name) returned _ }
  }

  claim before file_changes.with_uncommitted_file_in(within, to, options, _) {
    within == folder
      and to == name
      and ((options.overwrite is :nothing and check_name(folder, name) returned :nothing)
        or check_name(folder, name) returned :report)
  }

  claim succeeds == file_changes.with_uncommitted_file_in returned _
  claim if succeeds { PendingFile.commit_unsynced returned _ }

  // The rename itself refuses a name that was free and is now taken, so that has no last instant.
  options = file_changes.SaveOptions {
    mode: 0o666,
    overwrite: if check_name(folder, name) is :nothing { :nothing } else { :writable },
  }

  // A durable commit can fail after it has replaced the earlier file, as it syncs the folder. With
  // the syncs made here, replacing that file is the last step that can fail.
  file_changes.with_uncommitted_file_in(folder, name, options, pending => {
    write_rows(pending, name, events, rows)
    _ = check_name(folder, name)
    pending.commit_unsynced()
  })
}

fn write_rows(pending: PendingFile, name: Str, events: [EventType], rows: [Entry]) {
  claim never uses files except [file_changes.write_from, Writer.add, Writer.sync]

  // The file has the heading, and then a line for every row and no other, in order.
  claim before Writer.add(_, bytes) {
    if Writer.add.calls.size == 0 {
      bytes == heading.bytes
    } else {
      rows.get(Writer.add.calls.size - 1) is some(row)
        and bytes == line(row, events[row.event].name).bytes
    }
  }

  claim if succeeds {
    Writer.add.calls.size == 1 + rows.size and Writer.add never failed and Writer.sync returned _
  }

  with_writer(pending, name, (edit out) => {
    out.add(heading)
    for row in rows { out.add(line(row, events[row.event].name)) }
    out.sync()
  })
}

// A Writer needs a File, which closes its handle when it's dropped. The pending file has to stay
// open until it's committed, so its handle is taken out again however the writing ends.
fn with_writer(pending: PendingFile, name: Str, write: fn(edit Writer) fails io.Error) {
  var failure: io.Error? = none
  file = io.File.of(pending.file.into_owner(), name)
  file_changes.write_from(file, 0, write) catch e { failure = e }
  _ = file.into_handle().into_id()
  if failure is some(e) { fail e }
}

// Fails unless the name is free or is an earlier report's. That includes a link, and anything else
// that isn't a file that can be read.
fn check_name(folder: io.Folder, name: Str) -> Occupant {
  // It reads no file but the one of this name.
  claim never uses files except [io.Folder.open, io.File.read_exact]
  claim before io.Folder.open(within, opened) { within == folder and opened == name }

  claim if succeeds { result is :nothing | :report }
  claim if succeeds and result is :nothing {
    io.Folder.open failed io.Error { reason: :missing, .. }
  }

  claim every contents: List<u8> {
    if succeeds and result is :report and io.holds(folder.name_of(name), contents) {
      contents.starts_with(heading)
    }
  }

  occupant = occupant_of(folder, name)
  if occupant.refusal is some(reason) { fail Refused { reason } }
  occupant
}

fn occupant_of(folder: io.Folder, name: Str) -> Occupant {
  file = folder.open(name) catch io.Error { reason: :missing, .. } { return :nothing }
  if begins_with(file, heading) { return :report }
  if begins_with(file, dump.magic) { :dump } else { :other_file }
}

fn begins_with(file: io.File, text: Str) -> Bool {
  file.read_exact(0, text.size) is some(start) and start == text.bytes
}

// `event` is the name of the entry's event type.
fn line(entry: Entry, event: Str) -> Text {
  "{entry.boot},{clock.format(entry.time)},{entry.severity.name},{cell(event)},{entry.value}\n"
}

// lib's csv also quotes a name that begins with a byte-order mark, which README.md's form doesn't.
fn cell(name: Str) -> Text {
  needs_quotes = name.bytes.any(byte => byte is ',' | '"' | '\n' | '\r')
  if needs_quotes { "\"{name.replace("\"", "\"\"")}\"" } else { name }
}
