// What it means for a dump to be read from some bytes, and what its warning can be trusted for.
part of dump

spec fn Header.is_from(self, bytes: [u8]) -> Bool {
  @event_count == layout.event_count(bytes)
    and @capacity == layout.slot_count(bytes)
    and @used == layout.used(bytes)
    and @oldest_slot == layout.oldest_slot(bytes)
}

spec fn EventType.is_from(self, bytes: [u8], event: Int) -> Bool {
  layout.reads_as(bytes, event, @name) and Int(@severity) == layout.severity(bytes, event)
}

// The event types and their counts are the bytes' own, and the entries are those of the used slots,
// in write order.
pub spec fn Dump.is_from(self, bytes: [u8]) -> Bool {
  @events.size == layout.event_count(bytes)
    and @ring.capacity == layout.slot_count(bytes)
    and @ring.entries.size == layout.used(bytes)
    and (every event, event_type in @events { event_type.is_from(bytes, event) })
    and (every event, tally in @ring.tallies {
      tally.written.total() == layout.written(bytes, event)
    })
    and (every position, entry in @ring.entries {
      layout.is_in_slot(entry, bytes, layout.slot_of(bytes, position))
    })
}

proof fn counts_agree(entries: [Entry], bytes: [u8], event: Int) {
  require every position, entry in entries {
    entry.event == layout.event_in(bytes, layout.slot_of(bytes, position))
  }

  claim entries.count(entry => entry.event == event) == range_list(0, entries.size)
    .count(position => layout.event_in(bytes, layout.slot_of(bytes, position)) == event)

  if not entries.is_empty() { counts_agree(entries[..entries.size - 1], bytes, event) }
}

// A device that follows the drop rule never gets the warning, whatever it wrote.
pub proof fn working_device_gets_no_warning(dump: Dump, writes: [Entry]) {
  require dump.ring.entries == after_writes([], writes, dump.ring.capacity)
  require every entry in writes {
    entry.event < dump.events.size and entry.severity == dump.events[entry.event].severity
  }

  require every event in 0..dump.events.size {
    dump.ring.tallies[event].written.total() == writes.count(entry => entry.event == event)
  }

  claim not dump.gets_warning()

  prove every event in 0..dump.events.size {
    dump.ring.tallies[event].lost == 0
      or may_have_lost(dump.ring.entries, dump.ring.capacity, Int(dump.events[event].severity))
  } by {
    drop_rule.losses_are_least_severe(
      writes,
      dump.ring.capacity,
      event,
      Int(dump.events[event].severity),
    )
  }
}

// A dump with no warning is one that the drop rule could have left. It would have, if the lost
// entries were written first.
pub proof fn dump_without_warning_is_possible(dump: Dump, lost: [Entry]) {
  require not dump.gets_warning()
  require every entry in lost {
    entry.event < dump.events.size
      and entry.severity == dump.events[entry.event].severity
      and dump.ring.tallies[entry.event].lost > 0
  }

  claim after_writes([], lost + dump.ring.entries, dump.ring.capacity) == dump.ring.entries

  drop_rule.least_severe_can_be_lost(lost, dump.ring.entries, dump.ring.capacity)
}
