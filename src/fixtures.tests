// Small dumps for the tests of the viewer.
import ./boots
import ./dump { Dump, EventType }
import ./entry { Entry, Severity }
import ./ring { Ring }

pub table Event | severity: Severity {
  tick          | :debug
  radio_tx      | :info
  battery_low   | :warning
  brownout      | :fault
  watchdog      | :fault
}

// Returns the dump of a device's ring, with its boots numbered as they are when a dump is read.
pub fn dump_of(events: [EventType], device: Ring) -> Dump {
  var entries = copy device.entries
  boots.number(edit entries)
  counters = device.tallies.map(tally => tally.written)
  Dump { events, ring: Ring.restore(device.capacity, entries, counters) }
}

// Each write is a time in seconds and an event. Its value is its position among the writes.
pub fn dump_after(capacity: Size, writes: [(Int, Event)]) -> Dump {
  var device = Ring.new(capacity, Event.all.size)
  for at, (seconds, event) in writes {
    device.write(Entry {
      time: seconds * 1000,
      event: u16(Int(event)),
      severity: event.severity,
      value: u32(at),
    })
  }

  events = Event.all.map(event => EventType { name: event.name, severity: event.severity })
  dump_of(events, device)
}

// Eight writes to six slots, which lose the first two ticks.
pub fn small_dump() -> Dump {
  dump_after(6, [
    (1, :tick),
    (10, :brownout),
    (20, :radio_tx),
    (30, :tick),
    (100, :battery_low),
    (130, :brownout),
    (4000, :radio_tx),
    (4001, :tick),
  ])
}

// Nine entries from three boots, with nothing lost. Each one's value is its number, from 1.
pub fn three_boots() -> Dump {
  events = [
    EventType { name: "tick", severity: :debug },
    EventType { name: "start", severity: :info },
    EventType { name: "stall", severity: :warning },
    EventType { name: "brownout", severity: :fault },
  ]
  (tick, start, stall, brownout) = (0, 1, 2, 3)
  writes = [
    (0, start),
    (30, tick),
    (58, brownout),
    (0, start),
    (90, stall),
    (120, brownout),
    (0, start),
    (29, tick),
    (59, tick),
  ]
  var device = Ring.new(16, events.size)
  for at, (minutes, event) in writes {
    severity = events[event].severity
    device.write(Entry { time: minutes * 60_000, event: u16(event), severity, value: u32(at + 1) })
  }

  dump_of(events, device)
}
