// A made-up device, so that the viewer can be tried without one. It's a solar-powered pump whose
// battery sags each night, and it has been running for three days.
import random
import ./dump { Dump, EventType }
import ./entry { Entry, Severity }
import ./ring { Ring }

const capacity = 1024
const days = 3

// An event happens about once in each `period` seconds, with a value from `low` to `high`.
table Event         | severity: Severity | period: Int | is_nightly: Bool | low: Int | high: Int {
  adc_sample        | :debug             | 2           | false            | 1800     | 2300
  radio_poll        | :debug             | 3           | false            | 0        | 3
  radio_tx          | :info              | 900         | false            | 24       | 96
  pump_cycle        | :info              | 1800        | false            | 40       | 180
  gps_fix           | :info              | 7200        | false            | 4        | 11
  radio_retry       | :warning           | 3600        | false            | 1        | 5
  battery_low       | :warning           | 1200        | true             | 3100     | 3400
  flow_stall        | :warning           | 20_000      | false            | 0        | 2
  brownout          | :fault             | 7200        | true             | 2650     | 2950
  watchdog_reset    | :fault             | 60_000      | false            | 1        | 7
  flash_write_error | :fault             | 90_000      | false            | 0        | 4095
}

pub fn dump() -> Dump {
  var device = Ring.new(capacity, Event.all.size)
  device.write_all(writes())
  events = Event.all.map(event => EventType { name: event.name, severity: event.severity })
  Dump { events, ring: device }
}

fn writes() -> List<Entry> {
  var rng = random.new(7), entries = List<Entry>()
  for second in 0..days * 86_400 {
    is_night = second % 86_400 < 6 * 3600
    for event in Event.all {
      if (is_night or not event.is_nightly) and rng.below(event.period) == 0 {
        entries.push(Entry {
          time: second * 1000 + Int(event) * 90 + rng.below(90),
          event: u16(Int(event)),
          severity: event.severity,
          value: u32(rng.between(event.low, event.high)),
        })
      }
    }
  }

  entries
}

test "the sample wraps a counter, fills its ring and loses only debug entries" {
  sample = dump()
  expect sample.ring.entries.size == capacity
  expect sample.ring.tallies[Int(Event.adc_sample)].written.wraps > 0
  for event, tally in sample.ring.tallies {
    expect tally.retained() > 0
    expect (tally.lost > 0) == (sample.events[event].severity == :debug)
  }
}
