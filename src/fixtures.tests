// Small dumps and files for the tests, and ways to alter them.
import crc
import ./boots
import ./counter { Counter, Total }
import ./dump { Dump, EventType }
import ./entry { Entry, Severity }
import ./ring { Ring }

pub table Event | severity: Severity {
  tick          | :debug
  radio_tx      | :info
  battery_low   | :warning
  brownout      | :fault
  watchdog      | :fault
  start         | :info
  stall         | :warning
  sag           | :warning
}

// The event types of a test's device, unless it names others. Generated writes have just these
// few, so that they often share one.
pub const usual_events: List<Event> = [:tick, :radio_tx, :battery_low, :brownout, :watchdog]

pub type UsualEvent = Event where usual_events.has(it)

// With so few times, the clock often goes back or stands still, and rows are often equally near.
pub type Second = Int where 0 <= it <= 4

pub type TimedWrites = List<(Second, UsualEvent)> where it.size <= 12
pub type UntimedWrites = List<UsualEvent> where it.size <= 20

// Returns the dump of a device that made these writes, each at its time on the device's clock. A
// write's value is its number, from 1.
pub fn dump_after(
  slots: Size,
  writes: [(Duration, Event)],
  events: [Event] = usual_events,
) -> Dump {
  var device = Ring.new(slots, events.size)
  for at, (time, event) in writes {
    device.write(Entry {
      time: time.ms(),
      event: u16(events.find(event) else panic("the device has no {event.name}")),
      severity: event.severity,
      value: u32(at + 1),
    })
  }

  dump_of(events.map(event => EventType { name: event.name, severity: event.severity }), device)
}

// Eight writes to six slots, which lose the first two ticks.
pub fn small_dump() -> Dump {
  dump_after(6, [
    (1s, :tick),
    (10s, :brownout),
    (20s, :radio_tx),
    (30s, :tick),
    (100s, :battery_low),
    (130s, :brownout),
    (4000s, :radio_tx),
    (4001s, :tick),
  ])
}

// Nine entries from three boots, with nothing lost.
pub fn three_boots() -> Dump {
  writes: List<(Duration, Event)> = [
    (0m, :start),
    (30m, :tick),
    (58m, :brownout),
    (0m, :start),
    (90m, :stall),
    (120m, :brownout),
    (0m, :start),
    (29m, :tick),
    (59m, :tick),
  ]
  dump_after(16, writes, [:tick, :start, :stall, :brownout])
}

// Ten writes to six slots, which keep number 3 from boot 1, and 5, 6, 7, 8 and 10 from boot 2.
pub fn ten_writes() -> Dump {
  writes: List<(Duration, Event)> = [
    (0m, :start),
    (10m, :stall),
    (50m, :brownout),
    (0m, :start),
    (20m, :brownout),
    (20m, :sag),
    (30m, :brownout),
    (40m, :stall),
    (45m, :tick),
    (55m, :sag),
  ]
  dump_after(6, writes, [:tick, :start, :stall, :brownout, :sag])
}

// The same entries and counters in eight slots, so the device lost entries that it had room for.
pub fn ten_writes_with_room() -> Dump {
  full = ten_writes()
  restored(full.events, full.ring, (edit stored) => { stored.slots = 8 })
}

// What a device stores of its ring.
data Stored { slots: Size, entries: List<Entry>, counters: List<Counter> }

// Returns the dump of a ring, after a change to what's stored.
fn restored(events: [EventType], ring: Ring, change: fn(edit Stored)) -> Dump {
  counters = ring.tallies.map(tally => tally.written)
  var stored = Stored { slots: ring.capacity, entries: ring.entries, counters }
  change(edit stored)
  Dump { events, ring: Ring.restore(stored.slots, stored.entries, stored.counters) }
}

// Returns the dump of a device's ring, with its boots numbered as they are when a dump is read.
pub fn dump_of(events: [EventType], device: Ring) -> Dump {
  restored(events, device, (edit stored) => boots.number(edit stored.entries))
}

// Changes just the event's counter, so any further writes count as lost.
pub fn with_written(dump: Dump, event: UsualEvent, written: Total) -> Dump {
  restored(dump.events, dump.ring, (edit stored) => {
    stored.counters[Int(event)] = Counter.new(written)
  })
}

// Makes the entries of one time and event identical.
pub fn without_values(dump: Dump) -> Dump {
  restored(dump.events, dump.ring, (edit stored) => {
    for edit entry in stored.entries { entry.value = 0 }
  })
}

// Adds the checksum that ends a dump.
pub fn sealed(take body: List<u8>) -> List<u8> {
  body.put_le32(crc.crc32(0, body))
  body
}

// Returns a dump's bytes with `patch` written over them at `at`, and a checksum to match.
pub fn patched(bytes: [u8], at: Size, patch: [u8]) -> List<u8> {
  sealed(concat([bytes[..at], patch, bytes[at + patch.size..bytes.size - 4]]))
}

// Returns a dump's bytes with other names for its first event types.
pub fn encode_with_names(dump: Dump, names: [List<u8>]) -> List<u8> {
  var bytes = dump.encode()
  for event, name in names {
    bytes = patched(bytes, 20 + 40 * event, List.filled_by(32, at => name.get(at) else 0))
  }

  bytes
}

pub const earlier_report = "boot,time,severity,event,value\n1,0d 00:00:01.000,info,start,1\n"
