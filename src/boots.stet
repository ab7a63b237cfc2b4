// Tells the device's boots apart. It doesn't record them, but its clock restarts with each one.
import ./entry { Entry }

// The first entry is in boot 1, and the next boot begins wherever the clock goes back.
pub fn are_numbered(entries: [Entry]) -> Bool {
  (entries.is_empty() or entries[0].boot == 1) and every at in 1..entries.size {
    entries[at].boot - entries[at - 1].boot == Int(entries[at].time < entries[at - 1].time)
  }
}

// This needs all of a dump's entries, since a restart may not show among only some of them.
pub fn number(edit entries: [Entry]) {
  claim are_numbered(entries)
  claim every at, entry in entries { entry == Entry { ..(old entries)[at], boot: entry.boot } }

  var boot = 1, latest = 0
  for edit entry in entries {
    if entry.time < latest { boot += 1 }
    entry.boot = boot
    latest = entry.time
  }
}
