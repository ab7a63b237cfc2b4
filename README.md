# ringview

ringview is a terminal program for engineers who are debugging a field device. The device records
its events in a ring, which is a buffer with a fixed number of slots, and a dump is a copy of that
ring in a file. The viewer shows the entries that a dump holds, exactly how many of each event were
written and lost, where the record is complete, and what a smaller ring would have kept.

Each event type has a severity, which is debug, info, warning or fault. A full ring follows the
*drop rule*: it drops the oldest entry of the lowest severity present, counting the one that's being
written. So a debug entry that meets a ring full of faults is itself lost.

## A first look
Build the viewer and open its sample, which is a made-up pump after three days. To open a dump of
your own, give its path in the same way.

    stet build -o tmp/ringview
    tmp/ringview --sample > tmp/sample.ring
    tmp/ringview tmp/sample.ring

**Find the brownouts.** The viewer opens on the Entries page, at the newest entry. Press `/`, type
`brwn` and press Enter.

    Entries  Summary  Coverage            tmp/sample.ring  1,024 of 1,024 slots used
    ────────────────────────────────────────────────────────────────────────────────
               Time Severity Event                                            Value
    0d 04:24:17.727 fault    brownout                                          2924
    0d 05:07:03.780 fault    brownout                                          2743
    …
    2d 05:17:10.773 fault    brownout                                          2657
    ────────────────────────────────────────────────────────────────────────────────
    Complete from here on.
    Matching "brwn": 11 written = 11 retained + 0 lost
    Tab page  / filter  r replay  - halve ring  + double  Esc back  q quit
    ↑↓ row  ←→ by 1m  s change step  t go to time  w save

The device wrote 11 brownouts, and all of them are here. Press Esc to clear the filter. The last
brownout stays selected, so you can see what happened around it. The line above the totals now reads
"May be missing here: debug."

**See what was lost.** Press Tab for the Summary page, which has a row for each event type.

    Event                               Severity  Written  Retained     Lost  Wraps
    brownout                            fault          11        11        0      0
    …
    adc_sample                          debug     129,761       229  129,532      1
    radio_poll                          debug      86,207       142   86,065      1

Written comes from the device's counter, Retained counts the entries in the ring, and Lost is the
difference. Wraps is how often the 16-bit counter went back to zero, and Written allows for that.
This device lost only debug entries.

**Try a smaller ring.** Press `r`, type `128` and press Enter. That starts a *replay*, in which
every page shows what a ring of 128 slots would have kept of the same writes.

    Replay: a ring of 128 would have lost 896 more entries than the device's 1,024.
    ────────────────────────────────────────────────────────────────────────────────
    Event                    Severity  Written  Retained     Lost  Wraps  More lost
    brownout                 fault          11        11        0      0          0
    …
    battery_low              warning        39        24       15      0         15
    …

More lost is what the smaller ring would have lost beyond the device's own. It keeps every fault,
but not every warning. Press `r`, type `warning` and press Enter to see that 163 slots would keep
those too. A replay can't be larger than the device's ring, since it would need the lost entries.
Press Esc to end the replay, and `q` to quit.

## The keys
| Key | What it does |
|-|-|
| Tab | Goes from Entries to Summary to Coverage, and back to Entries |
| Up, Down, Page Up, Page Down, Home, End | Move by rows |
| Left, Right | Move by a step of time. `s` changes the step, from a second to a day |
| `t` | Goes to the row that's nearest to a time, such as `1d 02:30`, in the selected entry's boot. `b2 1d 02:30` goes to boot 2 |
| `/` | Filters by part of an event's name, such as `brwn` for brownout |
| `r` | Replays the writes into a ring with fewer slots, such as `128`, or the slots that a severity needs, such as `warning` |
| `-`, `+` | Halve the ring, rounding up, or double it as far as the device's own |
| `w` | On Entries, saves the rows to a CSV file |
| Enter | On Coverage, goes to that severity's first retained entry |
| Esc | Clears the filter, or else ends the replay |
| `q` | Quits |

At a prompt, any of Unicode's white space, U+200B or U+FEFF goes in as a plain space.

The *chosen entry* is the one that you last moved or went to, or that was selected when you accepted
a filter on the Entries page. It stays selected through filters and replays, even among identical
entries. While one of those hides it, the nearest in time of its boot's rows is selected, or the
first of several. If its boot has no rows, it's the last row before it, or else the first one after.

## Coverage
A stretch whose entries were lost looks just like a quiet one. The Coverage page tells them apart.
This is the sample's:

    Severity     Written      Lost     Complete from   Slots needed
    fault             20         0             start             20
    warning          143         0             start            163
    info             490         0             start            653
    debug        215,968   215,597   2d 23:52:19.164        216,621

Written and Lost add up the severity's event types. The table follows a replay, and a filter changes
nothing in it, since hidden events take slots too. Complete from is the first of these that applies:
- `start`, if the severity lost nothing.
- `unknown`, if the dump gets the warning, which is described below.
- `never`, if none of the severity's entries is retained.
- The time of its first retained entry, after its boot if there's more than one, as in
  `b2 0d 00:20:00.000`. Nothing of that severity that was written after this entry was lost.

A time there relies on the device having dropped its oldest entries first. A device that dropped
another entry of the same severity leaves no sign of it in a dump.

Slots needed is the size of the smallest ring that would have lost nothing of that severity or
above. Type `fault`, `warning`, `info` or `debug` at `r`'s prompt to replay with that many, if the
device has them. Under the warning, that replay can still show losses, since it can't bring back
what the device lost.

On the Entries page, the line above the totals reads "Complete from here on.", or names what may
have been lost after the selected entry, as in "May be missing here: info, debug." It names a
severity if an event type of it matches the filter and has lost entries, and the severity is
complete from `unknown`, `never` or an entry that was written after the selected one. That goes by
write order and not by time, even if the filter hides that entry.

## The warning
A dump *gets the warning* if its device lost an entry that it had room for, or one more severe than
an entry that it kept. It still opens, and every page says "This device lost entries that it should
have kept, so a replay isn't exact." A device can break the drop rule in other ways without getting
the warning.

## Boots
The device's clock restarts when it boots, so the viewer begins a new boot at each entry whose time
is earlier than that of the entry before it in the dump. If there's more than one, a Boot column
before Time numbers them from 1. This can't see every restart:
- A clock that was set back looks like a boot, even if it's by one millisecond.
- A restart is missed if the kept entries' times still go forward across it. A saved file then gives
  both sides the same boot.
- Boot 1 is only the oldest that the dump shows.

## Saving the rows
On the Entries page, `w` asks for a name, and Enter saves to the file of that name in the folder
where the viewer was started. Spaces around the name are ignored, and it can't have a `/`. An
earlier report is replaced without asking. That's a file that begins with the heading below and a
line feed. Anything else that has the name is refused, even an empty file or a symbolic link. A save
that fails says why, and leaves the earlier file as it was.

A file that arrives while the rows are being written is treated as if it had been there from the
start. There's one limit. The system can't check what a file holds and replace it in one step, so a
file that takes an earlier report's place in the instant between the save's last check and its
rename is replaced. A name that was free has no such instant, except on a disk that has neither hard
links nor a rename that can refuse to replace, such as some shared folders.

The file is CSV in UTF-8, and each line ends with a line feed. After the heading, it has a line for
each row under the current filter and replay, on the screen or not, in write order:

    boot,time,severity,event,value
    1,0d 00:50:00.000,fault,brownout,3
    2,0d 00:20:00.000,warning,"valve ""B"", stuck",6

The boot is always given, and times read as on the screen. An event's name is whole. If it has a
comma, a double quote, a line feed or a carriage return, it's put in double quotes, and its own are
doubled. Nothing else is done to it, so a spreadsheet may take a name that begins with `=`, `+`, `-`
or `@` for a formula.

## The dump's format
Numbers are unsigned and little-endian, and sizes are in bytes.

| Part | Fields |
|-|-|
| Header | `ERNG` (4), version 1 (2), event types (2), slots (4), slots used (4), the oldest entry's slot (4) |
| Each event type | name in UTF-8, padded with zeros (32), severity (2), write counter (2), times that the counter has wrapped (4) |
| Each slot | milliseconds on the device's clock (6), event type, counting from 0 (2), value (4) |
| End | CRC-32 of everything before it, as in zip (4) |

The severities are 0 debug, 1 info, 2 warning and 3 fault. Entries are in write order, from the
oldest one's slot to the last slot and then on from slot 0. Unused slots may hold anything.

The device may cut a name in the middle of a character, or leave it empty. Bytes that aren't UTF-8
read as `�` (U+FFFD), and an empty name reads as `event_` and the type's number, counting from 0.
That's the name on every page, for the filter and in a saved file. Types whose names read alike stay
separate.

Each 16-bit write counter carries into its 32-bit count of wraps, and exact counts rely on this. The
counter alone can't tell 5 writes from 65,541.

A dump is refused, with a reason, if it breaks this format, has the wrong checksum, or holds more of
an event than its counter says were written.

## What's proved
`stet prove` proves these for every input. The proofs take a dump's counters as true, so if a device
undercounts, the viewer shows too few losses and may call the record complete.

- **The ring.** A write follows the drop rule, keeps the entries in write order, and is counted once
  even as its counter wraps. Lost plus retained equals written for every event type. A batch of
  writes leaves the same ring as writing them one at a time.
- **Reading.** A dump is refused just in the cases above, whatever its names hold. Its entries,
  counts, names and boots read as described, and it gets the warning just as described. No bytes
  make the decoder panic.
- **Browsing.** Nothing that you do changes the dump or an entry's boot. The ring that's shown is
  what its slots keep of the dump. The rows and the totals are just those of the matching event
  types, and with no filter the totals count every event. A replay's further losses add up.
- **The selection.** The chosen entry changes only as described. It's selected while it's shown, and
  otherwise the described row is. Going to a time selects the nearest row, or the first of several,
  in the selected entry's boot or the one that you typed, and stays put if that has no rows. Enter
  on Coverage chooses the first retained entry, if there is one. A step in time stops at the first
  row that's far enough, or at the end. Telling identical entries apart is only tested.
- **Coverage.** The table's values and the severities that the line names are as described. Slots
  needed is the smallest ring that would do, and a replay by severity has just that many slots or is
  refused. Looking at Coverage changes no row, count or chosen entry.
- **If the device followed the drop rule,** its dump never gets the warning, and a replay keeps just
  what a smaller ring would have kept of all its writes. No write of a severity was lost from its
  Complete from on, and the line names the severity of every matching write that was lost after the
  selected entry, in a replay too.
- **Saving.** A save succeeds just when it isn't refused and writing doesn't fail. It has then
  written the heading and a line for each row, in order. It checks that the name is free or a
  report's before it writes, and again before it puts the file in place. If the name was free, it
  asks the system to replace nothing. Saving changes no row, count or chosen entry.
- **Files.** The viewer reads only the dump that you name and the file that a save would replace.
  Only saving changes a file.

Only the decoder is proved not to panic, and that leaves out running out of memory. The other proofs
say nothing about a call that panics.

## What's only tested or checked
The proofs start at the bytes that are given to the decoder, and stop at the viewer's state. These
are only tested, by `stet test --scripts`:
- What each key does and all that's drawn are tested, including when the totals say "All events".
  The pages, the line and saved files are compared with a plain device's, on generated writes.
- Which event types match a filter, and that each is listed once, are compared with a plain matcher.
  The rows and the totals rely on both. The summary's order is tested by examples.
- The selection is compared with a plain viewer's, on generated clocks.
- Editing at a prompt, its kinds of space, reading what was typed and the refusals are tested, and
  so are the length of each step and the number of slots that a key asks for.
- A save's text, with its quotes, is read back by two CSV readers. Its messages, and what it leaves
  on the disk when it fails, are tested with each call to the disk failing in turn, a full disk,
  power cuts, and another file arriving before each call.
- Reading the dump's file, the reason for refusing it, the exit codes and writing a dump are tested.

The tests include a dump of a million entries and 65,535 event types, and one of a million boots,
which is also saved. At run time, a row that the screen selects is checked to exist, and the runtime
lets the program write only inside the folder where it was started. What's read is limited by the
proof and not by the runtime, so that a dump can be linked into that folder from elsewhere.
