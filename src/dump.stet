// A dump of the device's buffer, and its format, which README.md lays out.
part dump_proof

import crc
import cursor { Cursor }
import ./boots
import ./counter { Counter }
import ./drop_rule { after_writes, may_have_lost }
import ./entry { Boot, Entry, Severity }
import ./layout
import ./ring { Ring }

pub const magic = "ERNG"
const version = 1
pub const header_size = 20
const name_size = 32
const event_type_size = 40
const slot_size = 12
const checksum_size = 4

// A name as it reads, where a byte that isn't UTF-8 may have become the three of U+FFFD.
pub type Name = Text where 1 <= it.size <= 3 * name_size

pub data EventType { name: Name, severity: Severity }

pub data Dump { events: List<EventType>, ring: Ring }
  where events.size == ring.tallies.size and ring.capacity >= 1 and boots.are_numbered(ring.entries)

// An empty dump counts as one boot.
pub fn Dump.last_boot(self) -> Boot { @ring.entries.last()?.boot else 1 }

pub fn Dump.has_several_boots(self) -> Bool { @last_boot() > 1 }

// A dump gets the warning if the device lost an entry that it had room for, or one more severe than
// an entry that it kept. That breaks the drop rule, so a replay can't be exact. A device can break
// the rule in other ways that leave no sign, and its dump then gets no warning.
pub fn Dump.gets_warning(self) -> Bool {
  claim (not result) == every event in 0..@events.size {
    @ring.tallies[event].lost == 0
      or may_have_lost(@ring.entries, @ring.capacity, Int(@events[event].severity))
  }

  lowest_kept = @ring.entries.map(entry => entry.rank()).min() else 0
  is_full = @ring.entries.size == @ring.capacity
  for event, tally in @ring.tallies {
    if tally.lost > 0 and (not is_full or Int(@events[event].severity) > lowest_kept) {
      return true
    }
  }

  false
}

pub type Problem =
  | not_a_dump
  | unknown_version(Int)
  | cut_short
  | extra_bytes
  | bad_checksum
  | bad_header
  | bad_severity(Int)
  | unknown_event(Int)
  | undercounted(Text)

Problem is Shown {
  fn text(self) -> LogLine {
    match self {
      :not_a_dump => "it isn't an event ring dump"
      :unknown_version(found) => "its format is version {found}, and only {version} is supported"
      :cut_short => "it's cut short"
      :extra_bytes => "it's longer than its header says"
      :bad_checksum => "it's damaged, since its checksum doesn't match"
      :bad_header => "its header places entries outside the ring"
      :bad_severity(event) => "event type {event} has an unknown severity"
      :unknown_event(slot) => "slot {slot} holds an unknown event type"
      :undercounted(name) => "it holds more {name} entries than its counter says were written"
    }
  }
}

type Header { event_count: u16, capacity: u32, used: u32, oldest_slot: u32 }

fn Header.dump_size(self) -> Size {
  header_size + Int(@event_count) * event_type_size + Int(@capacity) * slot_size + checksum_size
}

// Returns the size of the dump that starts with these bytes, from its header alone.
pub fn expected_size(start: [u8]) -> Size {
  claim never panics
  claim succeeds == layout.has_header(start)
  claim if succeeds { result == layout.size(start) }

  read_header(start).dump_size()
}

pub fn decode(bytes: [u8]) -> Dump {
  claim never panics
  claim succeeds == layout.is_sound(bytes)
  claim if succeeds { result.is_from(bytes) }
  claim if succeeds {
    every entry in result.ring.entries { entry.severity == result.events[entry.event].severity }
  }

  header = read_header(bytes)

  // This comes before anything is allocated for the sizes that the header gives.
  if bytes.size < header.dump_size() { fail Problem.cut_short }
  if bytes.size > header.dump_size() { fail Problem.extra_bytes }
  end = bytes.size - checksum_size
  if bytes.le32(end) != crc.crc32(0, bytes[..end]) { fail Problem.bad_checksum }
  read_body(bytes, header) catch cursor.Error(_) { panic("its size was checked") }
}

fn read_body(bytes: [u8], header: Header) -> Dump {
  proved require header.is_from(bytes) and bytes.size == header.dump_size()
  claim succeeds == layout.has_sound_body(bytes)
  claim never fails cursor.Error
  claim if succeeds { result.is_from(bytes) }

  if header.used > header.capacity or header.oldest_slot >= header.capacity {
    fail Problem.bad_header
  }

  var events = List<EventType>(), counters = List<Counter>()
  for event in 0..header.event_count {
    invariant events.size == event and counters.size == event

    // The event types and counters so far are the bytes' own.
    invariant every earlier in 0..event {
      events[earlier].is_from(bytes, earlier)
        and counters[earlier].total() == layout.written(bytes, earlier)
    }

    (event_type, counter) = read_event_type(bytes, event)
    events.push(event_type)
    counters.push(counter)
  }

  var entries = read_entries(bytes, header, events)
  boots.number(edit entries)
  prove every event in 0..events.size {
    entries.count(entry => entry.event == event) == layout.retained(bytes, event)
  } by {
    counts_agree(entries, bytes, event)
  }

  restored = Ring.restore(header.capacity, entries, counters) catch e {
    fail Problem.undercounted(events[e.event].name)
  }

  Dump { events, ring: restored }
}

fn read_header(start: [u8]) -> Header {
  claim succeeds == layout.has_header(start)
  claim if succeeds { result.is_from(start) }

  var input = cursor.new(start.strip_prefix(magic) else fail Problem.not_a_dump)
  {
    found = input.le16()
    if found != version { fail Problem.unknown_version(found) }
    Header {
      event_count: input.le16(),
      capacity: input.le32(),
      used: input.le32(),
      oldest_slot: input.le32(),
    }
  } catch cursor.Error(_) {
    fail Problem.cut_short
  }
}

fn read_event_type(bytes: [u8], event: u16) -> (EventType, Counter) {
  proved require layout.event_start(event + 1) <= bytes.size
  claim succeeds == layout.is_sound_event_type(bytes, event)
  claim never fails cursor.Error
  claim if succeeds {
    result.0.is_from(bytes, event) and result.1.total() == layout.written(bytes, event)
  }

  var input = cursor.new(bytes[header_size + Int(event) * event_type_size..])
  (stored, _) = input.bytes(name_size).cut(0)
  name: Text = if stored.is_empty() { "event_{event}" } else { stored.utf8_lossy() }
  severity = Severity.all.get(input.le16()) else fail Problem.bad_severity(event)
  (EventType { name, severity }, Counter { low: input.le16(), wraps: input.le32() })
}

// The entries run from the oldest one's slot to the end of the buffer, and on from its start.
fn read_entries(bytes: [u8], header: Header, events: [EventType]) -> List<Entry> {
  proved require header.is_from(bytes) and bytes.size == header.dump_size()
  proved require header.used <= header.capacity and header.oldest_slot < header.capacity
  proved require events.size == header.event_count,
    every event, event_type in events { event_type.is_from(bytes, event) }
  claim succeeds == layout.has_known_events(bytes)
  claim never fails cursor.Error
  claim if succeeds {
    result.size == header.used and every position, entry in result {
      entry.event < events.size and layout.is_in_slot(entry, bytes, layout.slot_of(bytes, position))
    }
  }

  var entries = List<Entry>()
  for position in 0..Int(header.used) {
    slot = (header.oldest_slot + position) % header.capacity
    prove slot == layout.slot_of(bytes, position)
    entries.push(read_entry(bytes, slot, events))
  }

  entries
}

fn read_entry(bytes: [u8], slot: Size, events: [EventType]) -> Entry {
  proved require layout.slot_start(bytes, slot + 1) <= bytes.size
  proved require events.size == layout.event_count(bytes),
    every event, event_type in events { event_type.is_from(bytes, event) }
  claim if succeeds {
    result.event < events.size and layout.is_in_slot(result, bytes, slot)
  }

  var fields = cursor.new(bytes[header_size + events.size * event_type_size + slot * slot_size..])
  time = Int(fields.le32()) + (Int(fields.le16()) << 32)
  event = fields.le16()
  event_type = events.get(event) else fail Problem.unknown_event(slot)
  Entry { time, event, severity: event_type.severity, value: fields.le32() }
}

// Lays a dump out as the device would, with its oldest entry in the given slot. It's for the
// sample and the tests, since the viewer never writes a dump that it has read. Not all of those
// would fit: a name reads longer than its field if U+FFFD took the place of some of its bytes, and
// what those were isn't kept. A zero byte would end a name early.
pub fn Dump.encode(self, oldest_slot: Size = 0) -> List<u8> {
  require oldest_slot < @ring.capacity
  require @events.all(event => event.name.size <= name_size and not event.name.has(0))

  var out = copy magic.bytes
  out.put_le16(version)
  out.put_le16(u16(@events.size))
  for number in [@ring.capacity, @ring.entries.size, oldest_slot] { out.put_le32(u32(number)) }
  for event, event_type in @events {
    out.extend(event_type.name)
    out.grow_by(name_size - event_type.name.size, 0)
    out.put_le16(u16(Int(event_type.severity)))
    out.put_le16(@ring.tallies[event].written.low)
    out.put_le32(@ring.tallies[event].written.wraps)
  }

  for slot in 0..@ring.capacity {
    if @ring.entries.get((slot - oldest_slot).floor_mod(@ring.capacity)) is some(entry) {
      out.extend(u64(entry.time).le_bytes()[..6])
      out.put_le16(entry.event)
      out.put_le32(entry.value)
    } else {
      out.grow_by(slot_size, 0xff)
    }
  }

  out.put_le32(crc.crc32(0, out))
  out
}
