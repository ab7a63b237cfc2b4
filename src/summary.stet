// How many of each event type were written, retained and lost.
import extra/tui
import ./counter { Counter, Sum }
import ./dump { Dump }
import ./ring { Ring }

pub data Totals { written: Sum = 0, retained: Sum = 0, lost: Sum = 0 }

pub fn totals(ring: Ring, events: [Size]) -> Totals {
  require every event in events { event < ring.tallies.size }
  claim result.lost + result.retained == result.written
  claim result.written == events.sum(event => ring.tallies[event].written.total())
  claim result.lost == events.sum(event => ring.tallies[event].lost)

  var sums = Totals {}
  for event in events {
    tally = ring.tallies[event]
    sums.written += tally.written.total()
    sums.retained += tally.retained()
    sums.lost += tally.lost
  }

  sums
}

// What the summary's columns need room for, whatever the filter or the replay. Finding it takes a
// look at every event type, so it's done once and not for each frame.
pub data Widest { name: Size, written: Counter }

pub fn widest(dump: Dump) -> Widest {
  Widest {
    name: dump.events.map(event => tui.display_width(event.name)).max() else 0,
    written: dump.ring.tallies.max_by(tally => tally.written.total())?.written else Counter {},
  }
}
