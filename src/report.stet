// The rows as a CSV file, for a bug report or a spreadsheet.
import ./clock
import ./entry { Entry }

const heading = "boot,time,severity,event,value\n"

// `event` is the name of the entry's event type.
fn line(entry: Entry, event: Str) -> Text {
  "{entry.boot},{clock.format(entry.time)},{entry.severity.name},{cell(event)},{entry.value}\n"
}

// lib's csv also quotes a name that begins with a byte-order mark, which README.md's form doesn't.
fn cell(name: Str) -> Text {
  needs_quotes = name.bytes.any(byte => byte is ',' | '"' | '\n' | '\r')
  if needs_quotes { "\"{name.replace("\"", "\"\"")}\"" } else { name }
}
