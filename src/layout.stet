// What a dump's bytes mean, as README.md lays them out, in the terms that claims use. Nothing here
// is compiled. It has its own sizes and offsets, so that a slip in the reader's can't change them.
import crc
import ./entry { Entry }

spec fn byte_at(bytes: [u8], at: Int) -> Int { bytes.get(at) else 0 }

spec fn u16_at(bytes: [u8], at: Int) -> Int { byte_at(bytes, at) + 256 * byte_at(bytes, at + 1) }

spec fn u32_at(bytes: [u8], at: Int) -> Int { u16_at(bytes, at) + 65_536 * u16_at(bytes, at + 2) }

pub spec fn event_count(bytes: [u8]) -> Int { u16_at(bytes, 6) }

pub spec fn slot_count(bytes: [u8]) -> Int { u32_at(bytes, 8) }

pub spec fn used(bytes: [u8]) -> Int { u32_at(bytes, 12) }

pub spec fn oldest_slot(bytes: [u8]) -> Int { u32_at(bytes, 16) }

pub spec fn event_start(event: Int) -> Int { 20 + 40 * event }

spec fn name(bytes: [u8], event: Int) -> [u8] {
  start = event_start(event)
  if 0 <= start <= bytes.size - 32 { bytes[start..start + 32].cut(0).0 } else { [] }
}

// An empty name reads as its type's number, and U+FFFD stands for whatever isn't UTF-8.
pub spec fn reads_as(bytes: [u8], event: Int, text: Str) -> Bool {
  if name(bytes, event).is_empty() {
    text == "event_{event}"
  } else {
    text == name(bytes, event).utf8_lossy()
  }
}

pub spec fn severity(bytes: [u8], event: Int) -> Int { u16_at(bytes, event_start(event) + 32) }

// The write counter, and 65,536 more for each time that it has wrapped.
pub spec fn written(bytes: [u8], event: Int) -> Int {
  u16_at(bytes, event_start(event) + 34) + 65_536 * u32_at(bytes, event_start(event) + 36)
}

pub spec fn slot_start(bytes: [u8], slot: Int) -> Int {
  event_start(event_count(bytes)) + 12 * slot
}

// The size that the header gives, with the checksum.
pub spec fn size(bytes: [u8]) -> Int { slot_start(bytes, slot_count(bytes)) + 4 }

// The slot of the entry at this position in write order, where the oldest is at 0.
pub spec fn slot_of(bytes: [u8], position: Int) -> Int {
  slot = oldest_slot(bytes) + position
  if slot < slot_count(bytes) { slot } else { slot - slot_count(bytes) }
}

pub spec fn event_in(bytes: [u8], slot: Int) -> Int { u16_at(bytes, slot_start(bytes, slot) + 6) }

// The entry is what the slot holds, with its event type's severity.
pub spec fn is_in_slot(entry: Entry, bytes: [u8], slot: Int) -> Bool {
  start = slot_start(bytes, slot)
  entry.time == u32_at(bytes, start) + (1 << 32) * u16_at(bytes, start + 4)
    and entry.event == event_in(bytes, slot)
    and entry.value == u32_at(bytes, start + 8)
    and Int(entry.severity) == severity(bytes, entry.event)
}

// A dump is whole and undamaged, and makes sense.
pub spec fn is_sound(bytes: [u8]) -> Bool {
  has_header(bytes)
    and bytes.size == size(bytes)
    and u32_at(bytes, bytes.size - 4) == crc.crc32_of(0, bytes[..bytes.size - 4])
    and has_sound_body(bytes)
}

pub spec fn has_header(bytes: [u8]) -> Bool {
  bytes.size >= 20 and bytes[..4] == "ERNG".bytes and u16_at(bytes, 4) == 1
}

pub spec fn has_sound_body(bytes: [u8]) -> Bool {
  used(bytes) <= slot_count(bytes)
    and oldest_slot(bytes) < slot_count(bytes)
    and (every event in 0..event_count(bytes) { is_sound_event_type(bytes, event) })
    and has_known_events(bytes)
    and (every event in 0..event_count(bytes) { retained(bytes, event) <= written(bytes, event) })
}

// Any bytes will do for a name.
pub spec fn is_sound_event_type(bytes: [u8], event: Int) -> Bool { severity(bytes, event) <= 3 }

pub spec fn has_known_events(bytes: [u8]) -> Bool {
  every position in 0..used(bytes) {
    event_in(bytes, slot_of(bytes, position)) < event_count(bytes)
  }
}

pub spec fn retained(bytes: [u8], event: Int) -> Int {
  range_list(0, used(bytes)).count(position => event_in(bytes, slot_of(bytes, position)) == event)
}
