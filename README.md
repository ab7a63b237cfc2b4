# ringview

A full-screen viewer for a dump of a field device's event ring. A full ring drops the oldest entry
of the lowest severity. The viewer shows what's left, exactly how many of each event were written
and lost, and what a smaller ring would have kept.

    stet build -o tmp/ringview
    tmp/ringview --sample > tmp/sample.ring    # a made-up device, after three days
    tmp/ringview tmp/sample.ring

| Key | What it does |
|-|-|
| Tab | Switches between the entries and the summary |
| Up, Down, Page Up, Page Down, Home, End | Move by rows |
| Left, Right | Move by a step of time. `s` changes the step, from a second to a day |
| `t` | Goes to a time, such as `1d 02:30` |
| `/` | Filters by part of an event's name, such as `brwn` for brownout |
| `r` | Replays the writes into a ring with fewer slots, such as `128` |
| `-`, `+` | Halve or double the replayed ring |
| Esc | Clears the filter, or else ends the replay |
| `q` | Quits |

## The dump's format
Numbers are unsigned and little-endian, and sizes are in bytes.

| Part | Fields |
|-|-|
| Header | `ERNG` (4), version 1 (2), event types (2), slots (4), slots used (4), the oldest entry's slot (4) |
| Each event type | name in UTF-8, padded with zeros (32), severity (2), write counter (2), times that the counter has wrapped (4) |
| Each slot | milliseconds on the device's clock (6), event type, counting from 0 (2), value (4) |
| End | CRC-32 of everything before it, as in zip (4) |

The severities are 0 debug, 1 info, 2 warning and 3 fault. Entries are in write order, from the
oldest one's slot to the last slot and then on from slot 0. Unused slots may hold anything.

## What's proved
- A write drops nothing while there's room. Otherwise it drops just the oldest entry of the lowest
  severity, counting the new one, and the rest stay in write order.
- Each write is counted once, even as its counter wraps. For every event type, in a ring that's
  loaded, written or replayed, lost plus retained equals written.
- A batch of writes leaves the same ring as writing them one at a time.
- If the device followed the drop rule, a replay keeps just the entries that a smaller ring would
  have kept of all its writes, whatever the lost ones were.
- Given the event types that match a filter, the entries picked are all of theirs and no others, in
  order, and the totals are the sums of their counts.

## What's only tested or checked
Reading the dump's bytes and refusing damaged ones, matching names, moving by time, the warning about
a device that broke the drop rule, and everything about the screen and its keys are only tested. The
tests include a dump of a million entries and 65,535 event types. The runtime lets the program read
the dump that it's given, and write no file.
