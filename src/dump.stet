// A dump of the device's buffer, and its format, which README.md lays out.
import crc
import cursor { Cursor }
import ./counter { Counter }
import ./drop_rule { after_writes, may_have_lost }
import ./entry { Entry, Severity }
import ./ring { Ring }

const magic = "ERNG"
const version = 1
pub const header_size = 20
const name_size = 32
const event_type_size = 40
const slot_size = 12
const checksum_size = 4

pub type Name = Text where 1 <= it.size <= name_size and not it.has(0)

pub data EventType { name: Name, severity: Severity }

pub data Dump { events: List<EventType>, ring: Ring }
  where events.size == ring.tallies.size and ring.capacity >= 1

// Returns false if the device lost an entry that it had room for, or one more severe than an entry
// that it kept. That's a bug in the device, and a replay of such a dump can't be exact.
pub fn Dump.follows_drop_rule(self) -> Bool {
  claim result == every event in 0..@events.size {
    @ring.tallies[event].lost == 0
      or may_have_lost(@ring.entries, @ring.capacity, Int(@events[event].severity))
  }

  lowest_kept = @ring.entries.map(entry => entry.rank()).min() else 0
  is_full = @ring.entries.size == @ring.capacity
  for event, tally in @ring.tallies {
    if tally.lost > 0 and (not is_full or Int(@events[event].severity) > lowest_kept) {
      return false
    }
  }

  true
}

// A device that follows the drop rule is never accused of breaking it, whatever it wrote.
pub proof fn working_device_isnt_accused(dump: Dump, writes: [Entry]) {
  require dump.ring.entries == after_writes([], writes, dump.ring.capacity)
  require every entry in writes {
    entry.event < dump.events.size and entry.severity == dump.events[entry.event].severity
  }

  require every event in 0..dump.events.size {
    dump.ring.tallies[event].written.total() == writes.count(entry => entry.event == event)
  }

  claim dump.follows_drop_rule()

  prove every event in 0..dump.events.size {
    dump.ring.tallies[event].lost == 0
      or may_have_lost(dump.ring.entries, dump.ring.capacity, Int(dump.events[event].severity))
  } by {
    drop_rule.losses_are_least_severe(
      writes,
      dump.ring.capacity,
      event,
      Int(dump.events[event].severity),
    )
  }
}

// A dump with no warning is one that the drop rule could have left. It would have, if the lost
// entries were written first.
pub proof fn unaccused_dump_is_possible(dump: Dump, lost: [Entry]) {
  require dump.follows_drop_rule()
  require every entry in lost {
    entry.event < dump.events.size
      and entry.severity == dump.events[entry.event].severity
      and dump.ring.tallies[entry.event].lost > 0
  }

  claim after_writes([], lost + dump.ring.entries, dump.ring.capacity) == dump.ring.entries

  drop_rule.least_severe_can_be_lost(lost, dump.ring.entries, dump.ring.capacity)
}

pub type Problem =
  | not_a_dump
  | unknown_version(Int)
  | cut_short
  | extra_bytes
  | bad_checksum
  | bad_header
  | bad_name(Int)
  | bad_severity(Int)
  | unknown_event(Int)
  | undercounted(Text)

Problem is Shown {
  fn text(self) -> LogLine {
    match self {
      :not_a_dump => "it isn't an event ring dump"
      :unknown_version(found) => "its format is version {found}, and only {version} is supported"
      :cut_short => "it's cut short"
      :extra_bytes => "it's longer than its header says"
      :bad_checksum => "it's damaged, since its checksum doesn't match"
      :bad_header => "its header places entries outside the ring"
      :bad_name(event) => "the name of event type {event} is empty or isn't UTF-8"
      :bad_severity(event) => "event type {event} has an unknown severity"
      :unknown_event(slot) => "slot {slot} holds an unknown event type"
      :undercounted(name) => "it holds more {name} entries than its counter says were written"
    }
  }
}

type Header { event_count: u16, capacity: u32, used: u32, oldest_slot: u32 }

fn Header.dump_size(self) -> Size {
  header_size + Int(@event_count) * event_type_size + Int(@capacity) * slot_size + checksum_size
}

// Returns the size of the dump that starts with these bytes, from its header alone.
pub fn expected_size(start: [u8]) -> Size { read_header(start).dump_size() }

pub fn decode(bytes: [u8]) -> Dump {
  header = read_header(bytes)

  // This comes before anything is allocated for the sizes that the header gives.
  if bytes.size < header.dump_size() { fail Problem.cut_short }
  if bytes.size > header.dump_size() { fail Problem.extra_bytes }
  end = bytes.size - checksum_size
  if bytes.le32(end) != crc.crc32(0, bytes[..end]) { fail Problem.bad_checksum }
  read_body(bytes[header_size..end], header) catch cursor.Error(_) { panic("its size was checked") }
}

fn read_body(body: [u8], header: Header) -> Dump {
  if header.used > header.capacity or header.oldest_slot >= header.capacity {
    fail Problem.bad_header
  }

  var input = cursor.new(body), events = List<EventType>(), counters = List<Counter>()
  for event in 0..header.event_count {
    events.push(read_event_type(edit input, event))
    counters.push(Counter { low: input.le16(), wraps: input.le32() })
  }

  entries = read_entries(input.rest, header, events)
  restored = Ring.restore(header.capacity, entries, counters) catch e {
    fail Problem.undercounted(events[e.event].name)
  }

  Dump { events, ring: restored }
}

fn read_header(start: [u8]) -> Header {
  var input = cursor.new(start.strip_prefix(magic) else fail Problem.not_a_dump)
  {
    found = input.le16()
    if found != version { fail Problem.unknown_version(found) }
    Header {
      event_count: input.le16(),
      capacity: input.le32(),
      used: input.le32(),
      oldest_slot: input.le32(),
    }
  } catch cursor.Error(_) {
    fail Problem.cut_short
  }
}

fn read_event_type(edit input: Cursor, event: Int) -> EventType {
  (padded, _) = input.bytes(name_size).cut(0)
  text = padded.utf8() else fail Problem.bad_name(event)
  name = Name.of(text) else fail Problem.bad_name(event)
  severity = Severity.all.get(input.le16()) else fail Problem.bad_severity(event)
  EventType { name, severity }
}

// The entries run from the oldest one's slot to the end of the buffer, and on from its start.
fn read_entries(slots: [u8], header: Header, events: [EventType]) -> List<Entry> {
  var entries = List<Entry>()
  for position in 0..Int(header.used) {
    slot = (header.oldest_slot + position) % header.capacity
    var fields = cursor.new(slots[slot * slot_size..])
    time = Int(fields.le32()) + (Int(fields.le16()) << 32)
    event = fields.le16()
    event_type = events.get(event) else fail Problem.unknown_event(slot)
    entries.push(Entry { time, event, severity: event_type.severity, value: fields.le32() })
  }

  entries
}

// Lays a dump out as the device would, with its oldest entry in the given slot.
pub fn Dump.encode(self, oldest_slot: Size = 0) -> List<u8> {
  require oldest_slot < @ring.capacity

  var out = copy magic.bytes
  out.put_le16(version)
  out.put_le16(u16(@events.size))
  for number in [@ring.capacity, @ring.entries.size, oldest_slot] { out.put_le32(u32(number)) }
  for event, event_type in @events {
    out.extend(event_type.name)
    out.grow_by(name_size - event_type.name.size, 0)
    out.put_le16(u16(Int(event_type.severity)))
    out.put_le16(@ring.tallies[event].written.low)
    out.put_le32(@ring.tallies[event].written.wraps)
  }

  for slot in 0..@ring.capacity {
    if @ring.entries.get((slot - oldest_slot).floor_mod(@ring.capacity)) is some(entry) {
      out.extend(u64(entry.time).le_bytes()[..6])
      out.put_le16(entry.event)
      out.put_le32(entry.value)
    } else {
      out.grow_by(slot_size, 0xff)
    }
  }

  out.put_le32(crc.crc32(0, out))
  out
}
