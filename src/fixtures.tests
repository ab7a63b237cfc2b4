// Small dumps and files for the tests, and ways to alter them.
import crc
import ./boots
import ./counter { Counter, Total }
import ./dump { Dump, EventType }
import ./entry { Entry, Severity }
import ./ring { Ring }

pub table Event | severity: Severity {
  tick          | :debug
  radio_tx      | :info
  battery_low   | :warning
  brownout      | :fault
  watchdog      | :fault
}

// What a device stores of its ring.
data Stored { slots: Size, entries: List<Entry>, counters: List<Counter> }

// Returns the dump of a ring, after a change to what's stored.
fn restored(events: [EventType], ring: Ring, change: fn(edit Stored)) -> Dump {
  counters = ring.tallies.map(tally => tally.written)
  var stored = Stored { slots: ring.capacity, entries: ring.entries, counters }
  change(edit stored)
  Dump { events, ring: Ring.restore(stored.slots, stored.entries, stored.counters) }
}

// Returns the dump of a device's ring, with its boots numbered as they are when a dump is read.
pub fn dump_of(events: [EventType], device: Ring) -> Dump {
  restored(events, device, (edit stored) => boots.number(edit stored.entries))
}

// Changes just the event's counter, so any further writes count as lost.
pub fn with_written(dump: Dump, event: Event, written: Total) -> Dump {
  restored(dump.events, dump.ring, (edit stored) => {
    stored.counters[Int(event)] = Counter.new(written)
  })
}

// Makes the entries of one time and event identical.
pub fn without_values(dump: Dump) -> Dump {
  restored(dump.events, dump.ring, (edit stored) => {
    for edit entry in stored.entries { entry.value = 0 }
  })
}

// Adds the checksum that ends a dump.
pub fn sealed(take body: List<u8>) -> List<u8> {
  body.put_le32(crc.crc32(0, body))
  body
}

// Returns a dump's bytes with `patch` written over them at `at`, and a checksum to match.
pub fn patched(bytes: [u8], at: Size, patch: [u8]) -> List<u8> {
  sealed(concat([bytes[..at], patch, bytes[at + patch.size..bytes.size - 4]]))
}

// Returns a dump's bytes with other names for its first event types.
pub fn encode_with_names(dump: Dump, names: [List<u8>]) -> List<u8> {
  var bytes = dump.encode()
  for event, name in names {
    bytes = patched(bytes, 20 + 40 * event, List.filled_by(32, at => name.get(at) else 0))
  }

  bytes
}

// Each write is a time in seconds and an event. Its value is its position among the writes.
pub fn dump_after(capacity: Size, writes: [(Int, Event)]) -> Dump {
  var device = Ring.new(capacity, Event.all.size)
  for at, (seconds, event) in writes {
    device.write(Entry {
      time: seconds * 1000,
      event: u16(Int(event)),
      severity: event.severity,
      value: u32(at),
    })
  }

  events = Event.all.map(event => EventType { name: event.name, severity: event.severity })
  dump_of(events, device)
}

// Eight writes to six slots, which lose the first two ticks.
pub fn small_dump() -> Dump {
  dump_after(6, [
    (1, :tick),
    (10, :brownout),
    (20, :radio_tx),
    (30, :tick),
    (100, :battery_low),
    (130, :brownout),
    (4000, :radio_tx),
    (4001, :tick),
  ])
}

const tick = 0
const start = 1
const stall = 2
const brownout = 3
const sag = 4

// Each write is a time in minutes and a position in `events`. Its value is its number, from 1.
pub fn numbered_dump(events: [EventType], capacity: Size, writes: [(Int, Int)]) -> Dump {
  var device = Ring.new(capacity, events.size)
  for at, (minutes, event) in writes {
    severity = events[event].severity
    device.write(Entry { time: minutes * 60_000, event: u16(event), severity, value: u32(at + 1) })
  }

  dump_of(events, device)
}

const one_of_each_severity: List<EventType> = [
  EventType { name: "tick", severity: :debug },
  EventType { name: "start", severity: :info },
  EventType { name: "stall", severity: :warning },
  EventType { name: "brownout", severity: :fault },
]

// Nine entries from three boots, with nothing lost.
pub fn three_boots() -> Dump {
  numbered_dump(one_of_each_severity, 16, [
    (0, start),
    (30, tick),
    (58, brownout),
    (0, start),
    (90, stall),
    (120, brownout),
    (0, start),
    (29, tick),
    (59, tick),
  ])
}

// Ten writes to six slots, which keep number 3 from boot 1, and 5, 6, 7, 8 and 10 from boot 2.
pub fn ten_writes() -> Dump {
  numbered_dump(one_of_each_severity + [EventType { name: "sag", severity: :warning }], 6, [
    (0, start),
    (10, stall),
    (50, brownout),
    (0, start),
    (20, brownout),
    (20, sag),
    (30, brownout),
    (40, stall),
    (45, tick),
    (55, sag),
  ])
}

// The same entries and counters in eight slots, so the device lost entries that it had room for.
pub fn ten_writes_with_room() -> Dump {
  full = ten_writes()
  restored(full.events, full.ring, (edit stored) => { stored.slots = 8 })
}

pub const earlier_report = "boot,time,severity,event,value\n1,0d 00:00:01.000,info,start,1\n"
