// Narrows a dump to the events whose names match what the user has typed.
import extra/fuzzy
import ./dump { EventType }
import ./entry { Entry }
import ./ring { Ring }

// `is_blank` wouldn't do, since it passes invisible characters that the matcher looks for.
pub fn is_unfiltered(typed: Str) -> Bool { typed.trim().is_empty() }

pub spec fn has_each_once(events: [Size], count: Size) -> Bool {
  is_permutation(events, List.filled_by(count, event => Size(event)))
}

// Returns the best match first, or with nothing typed, the most severe event type first.
pub fn matching_events(types: [EventType], typed: Str) -> List<Size> {
  claim every event in result { event < types.size }
  claim if is_unfiltered(typed) { has_each_once(result, types.size) }

  events = List.filled_by(types.size, event => Size(event))
  by_severity = events.sorted_by(event => -Int(types[event].severity))
  if is_unfiltered(typed) { return by_severity }

  names = by_severity.map(event => "{types[event].name}")
  fuzzy.query(typed).best_match_indexes(names, names.size).map(at => by_severity[at])
}

pub fn entries_of(ring: Ring, events: [Size]) -> List<Entry> {
  require every event in events { event < ring.tallies.size }
  claim result == ring.entries.filter(entry => events.has(entry.event))

  is_wanted = mark(ring, events)
  ring.entries.filter(entry => is_wanted[entry.event])
}

// Returns how many of `entries_of` were written before the ring's entry at this position.
pub fn count_before(ring: Ring, events: [Size], position: Size) -> Size {
  require position <= ring.entries.size, every event in events { event < ring.tallies.size }
  claim result == ring.entries[..position].count(entry => events.has(entry.event))

  is_wanted = mark(ring, events)
  ring.entries[..position].count(entry => is_wanted[entry.event])
}

// Returns whether each of the ring's event types is among these.
fn mark(ring: Ring, events: [Size]) -> List<Bool> {
  require every event in events { event < ring.tallies.size }
  claim result.size == ring.tallies.size
  claim every event in 0..result.size { result[event] == events.has(event) }

  var is_wanted = List.filled(ring.tallies.size, false)
  for event in events { is_wanted[event] = true }

  is_wanted
}
