import codec
import ./fixtures { patched, sealed }

// A ring of three slots, written out by hand. Its entries start in the last slot and wrap around.
fn body() -> List<u8> {
  hex = [
    "45524e47 0100 0200 03000000 02000000 02000000",
    "7469636b{"00".repeat(28)} 0000 0500 01000000",          // tick, at 20
    "62726f776e6f7574{"00".repeat(24)} 0300 0100 00000000",  // brownout, at 60
    "020000000100 0000 07000000",                            // slot 0, at 100
    "ffffffffffff ffff ffffffff",
    "e80300000000 0100 540b0000",
  ]
  codec.from_hex(hex.join("").replace(" ", "")) else panic("it's hex")
}

// Returns the dump with one byte changed, and a checksum to match.
fn with_byte(at: Size, byte: u8) -> List<u8> { patched(sealed(body()), at, [byte]) }

test "a dump's entries come out in write order, with exact counts" {
  dump = decode(sealed(body()))
  expect dump.events == [
    EventType { name: "tick", severity: :debug },
    EventType { name: "brownout", severity: :fault },
  ]
  expect dump.ring.capacity == 3
  expect dump.ring.entries == [
    Entry { time: 1000, event: 1, severity: :fault, value: 2900 },
    Entry { time: (1 << 32) + 2, event: 0, severity: :debug, value: 7 },
  ]
  expect dump.ring.tallies.map(tally => (tally.written.total(), tally.lost))
    == [(65_541, 65_540), (1, 0)]
  expect dump.encode(2) == sealed(body())
}

test "boots are numbered in write order, and not in the order of the slots" {
  writes = [5, 9, 0, 7, 6].map(seconds => (1s * seconds, fixtures.Event.tick))
  dump = decode(fixtures.dump_after(6, writes).encode(each(0..6)))
  expect dump.ring.entries.map(entry => Int(entry.boot)) == [1, 1, 2, 2, 3]
}

test "each kind of damage has its reason" {
  expect decode("hello") fails Problem.not_a_dump
  expect decode(with_byte(4, 2)) fails Problem.unknown_version(2)
  expect decode(with_byte(11, 0xff)) fails Problem.cut_short
  expect decode(sealed(body()) + [0]) fails Problem.extra_bytes
  expect decode(body() + [0, 0, 0, 0]) fails Problem.bad_checksum
  expect decode(with_byte(12, 4)) fails Problem.bad_header
  expect decode(with_byte(16, 3)) fails Problem.bad_header
  expect decode(with_byte(52, 4)) fails Problem.bad_severity(0)
  expect decode(with_byte(106, 2)) fails Problem.unknown_event(0)
  expect decode(with_byte(94, 0)) fails Problem.undercounted("brownout")
}

test "an empty name reads as its type's number, and bytes that aren't UTF-8 as U+FFFD" {
  (stored, name) = each<(List<u8>, Text)>(
    ([], "event_1"),
    (concat([[0], "rownout"]), "event_1"),
    (concat([[0xff], "rownout"]), "\u{fffd}rownout"),
    (concat(["é", [0x80], "é"]), "é\u{fffd}é"),
    (concat(["t".repeat(30), "電".bytes[..2]]), "{"t".repeat(30)}\u{fffd}"),
    (List.filled(32, u8(0xff)), "\u{fffd}".repeat(32)),
  )
  bytes = fixtures.encode_with_names(decode(sealed(body())), [copy "tick".bytes, stored])
  expect decode(bytes).events.map(event => "{event.name}") == ["tick", name]
}

test "a dump that's cut anywhere, or has any bit flipped, is refused" {
  whole = sealed(body())
  for at in 0..whole.size {
    expect decode(whole[..at]) fails _
    for bit in 0..8 {
      var flipped = copy whole
      flipped[at] ^= u8(1 << bit)
      expect decode(flipped) fails _
    }
  }
}

test "nonsense under a good checksum is refused, or else its counts add up" {
  for at in 0..body().size {
    for byte in [u8(0), 1, 2, 3, 4, 0x7f, 0x80, 0xff] {
      dump = decode(with_byte(at, byte)) catch _ { continue }
      expect dump.ring.tallies.sum(tally => tally.retained()) == dump.ring.entries.size
    }
  }
}

test "a dump reads back as it was written" (
  spare: u8,
  oldest: u8,
  writes: List<(entry.Time, Severity, u32)>,
) {
  events =
    Severity.all.map(severity => EventType { name: severity.name.pad_end(32, '_'), severity })
  var written = Ring.new(1 + spare % 9, events.size)
  for (time, severity, value) in writes {
    written.write(Entry { time, event: u16(Int(severity)), severity, value })
  }

  dump = fixtures.dump_of(events, written)
  expect decode(dump.encode(oldest % written.capacity)) == dump
}

// Few kinds of byte, so that names are often empty, alike, or cut in the middle of a character.
const name_bytes: [u8] = [0, 'a', 0x80, 0xa9, 0xc3, 0xe2, 0xf0, 0xff]

test "whatever its names hold, a dump opens with the same entries and counts" (
  picks: List<List<u8>>,
  writes: List<fixtures.UsualEvent>,
) {
  dump = fixtures.dump_after(4, writes.map(event => (1s, event)))
  names = picks.first_items(5).map(name => name.map(pick => name_bytes[pick % name_bytes.size]))
  renamed = decode(fixtures.encode_with_names(dump, names))
  expect renamed.ring == dump.ring
  expect renamed.events.map(event => event.severity) == dump.events.map(event => event.severity)
}

test "a ring that works never gets the warning" (spare: u8, writes: List<fixtures.UsualEvent>) {
  expect not fixtures.dump_after(1 + spare % 6, writes.map(event => (1s, event))).gets_warning()
}

test "a loss with room to spare gets the warning" { expect decode(sealed(body())).gets_warning() }

test "a full ring gets the warning just when it lost something more severe than it kept" {
  (kept, lost) = (each(Severity.all), each(Severity.all))
  events = [
    EventType { name: "kept", severity: kept },
    EventType { name: "other", severity: :fault },
    EventType { name: "lost", severity: lost },
  ]
  var entries: List<Entry> = [Entry { time: 0, event: 1, severity: :fault }]
  entries.insert(each(0, 1), Entry { time: 0, event: 0, severity: kept })
  dump = Dump { events, ring: Ring.restore(2, entries, List.filled(3, Counter.new(1))) }
  expect dump.gets_warning() == (Int(lost) > Int(kept))
}
