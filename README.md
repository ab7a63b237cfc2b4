# ringview

A full-screen viewer for a dump of a field device's event ring. A full ring drops the oldest entry
of the lowest severity. The viewer shows what's left, exactly how many of each event were written
and lost, where the record is complete, and what a smaller ring would have kept.

    stet build -o tmp/ringview
    tmp/ringview --sample > tmp/sample.ring    # a made-up device, after three days
    tmp/ringview tmp/sample.ring

| Key | What it does |
|-|-|
| Tab | Goes from Entries to Summary to Coverage, and back to Entries |
| Up, Down, Page Up, Page Down, Home, End | Move by rows |
| Left, Right | Move by a step of time. `s` changes the step, from a second to a day |
| `t` | Goes to a time, such as `1d 02:30`, in the selected entry's boot. `b2 1d 02:30` goes to boot 2 |
| `/` | Filters by part of an event's name, such as `brwn` for brownout |
| `r` | Replays the writes into a ring with fewer slots, such as `128`, or the slots that a severity needs, such as `warning` |
| `-`, `+` | Halve or double the replayed ring |
| `w` | On Entries, saves the rows to a CSV file |
| Enter | On Coverage, goes to that severity's first retained entry |
| Esc | Clears the filter, or else ends the replay |
| `q` | Quits |

At a prompt, any of Unicode's white space, U+200B or U+FEFF goes in as a plain space.

## Saving the rows
On the entries' page, `w` asks for a name, and Enter saves to the file of that name in the folder
where the viewer was started. Spaces around the name are ignored, and it can't have a `/`. An
earlier report is replaced without asking. That's a file that begins with the heading below and a
line feed. Anything else that has the name is refused, even an empty file or a symbolic link. A save
that fails says why, and leaves the earlier file as it was.

A file that arrives while the rows are being written is treated as if it had been there from the
start. There's one limit. The system can't check what a file holds and replace it in one step, so a
file that takes an earlier report's place in the instant between the save's last check and its
rename is replaced. A name that was free has no such instant, except on a disk that has neither hard
links nor a rename that can refuse to replace, such as some shared folders.

The file is CSV in UTF-8, and each line ends with a line feed. After the heading, it has a line for
each row under the current filter and replay, on the screen or not, in write order:

    boot,time,severity,event,value
    1,0d 00:50:00.000,fault,brownout,3
    2,0d 00:20:00.000,warning,"valve ""B"", stuck",6

The boot is always given, and times read as on the screen. An event's name is whole. If it has a
comma, a double quote, a line feed or a carriage return, it's put in double quotes, and its own are
doubled. Nothing else is done to it, so a spreadsheet may take a name that begins with `=`, `+`, `-`
or `@` for a formula.

## Coverage
A stretch whose entries were lost looks just like a quiet one. The Coverage page tells them apart.
This is the sample's:

| Severity | Written | Lost | Complete from | Slots needed |
|-|-:|-:|-:|-:|
| fault | 20 | 0 | start | 20 |
| warning | 143 | 0 | start | 163 |
| info | 490 | 0 | start | 653 |
| debug | 215,968 | 215,597 | 2d 23:52:19.164 | 216,621 |

Written and Lost add up the severity's event types. The table follows a replay, and a filter changes
nothing in it, since hidden events take slots too. Complete from is the first of these that applies:
- `start`, if the severity lost nothing.
- `unknown`, if the dump has the warning about entries that the device should have kept.
- `never`, if none of the severity's entries is retained.
- The time of its first retained entry, after its boot if there's more than one, as in
  `b2 0d 00:20:00.000`. Nothing of that severity that was written after this entry was lost.

A time there relies on the device having dropped its oldest entries first. A device that dropped
another entry of the same severity leaves no sign of it in a dump.

Slots needed is the size of the smallest ring that would have lost nothing of that severity or
above. Type `fault`, `warning`, `info` or `debug` at `r`'s prompt to replay with that many, if the
device has them. Under the warning, that replay can still show losses, since it can't bring back
what the device lost.

On the entries' page, the line above the totals reads "Complete from here on.", or names what may
have been lost after the selected entry, as in "May be missing here: info, debug." It names a
severity if an event type of it matches the filter and has lost entries, and the severity is
complete from `unknown`, `never` or an entry that was written after the selected one. That goes by
write order and not by time, even if the filter hides that entry.

## Boots
The device's clock restarts when it boots, so the viewer begins a new boot at each entry whose time
is earlier than that of the entry before it in the dump. If there's more than one, a Boot column
numbers them from 1. When a filter or a replay hides the entry that you chose, the selection stays
in that entry's boot if it can. Otherwise it goes to the last row before it, or else the first one
after it.

This can't see every restart:
- A clock that was set back looks like a boot.
- A restart is missed if the kept entries' times still go forward across it.
- Boot 1 is only the oldest that the dump shows.

## The dump's format
Numbers are unsigned and little-endian, and sizes are in bytes.

| Part | Fields |
|-|-|
| Header | `ERNG` (4), version 1 (2), event types (2), slots (4), slots used (4), the oldest entry's slot (4) |
| Each event type | name in UTF-8, padded with zeros (32), severity (2), write counter (2), times that the counter has wrapped (4) |
| Each slot | milliseconds on the device's clock (6), event type, counting from 0 (2), value (4) |
| End | CRC-32 of everything before it, as in zip (4) |

The severities are 0 debug, 1 info, 2 warning and 3 fault. Entries are in write order, from the
oldest one's slot to the last slot and then on from slot 0. Unused slots may hold anything.

The device may cut a name in the middle of a character, or leave it empty. Bytes that aren't UTF-8
read as `�` (U+FFFD), and an empty name reads as `event_` and the type's number, counting from 0.
That's the name on every page, for the filter and in a saved file. Types whose names read alike stay
separate.

Each 16-bit write counter carries into its 32-bit count of wraps, and exact counts rely on this. The
counter alone can't tell 5 writes from 65,541.

## What's proved
The proofs take a dump's counters as true. Lost is the number written less the number retained, so
if a device undercounts, the viewer shows too few losses and may call the record complete.

The ring:
- A write drops nothing while there's room. Otherwise it drops just the oldest entry of the lowest
  severity, counting the new one, and the rest stay in write order.
- Each write is counted once, even as its counter wraps. For every event type, in a ring that's
  loaded, written or replayed, lost plus retained equals written.
- A batch of writes leaves the same ring as writing them one at a time.
- If the device followed the drop rule, a replay keeps just the entries that a smaller ring would
  have kept of all its writes, whatever the lost ones were.

Reading a dump:
- A dump is accepted just when it follows the format above, has the right checksum, and holds no
  more of an event than its counter says were written, whatever its names hold. No bytes make the
  decoder panic.
- The entries come out in write order, each with its event type's severity, the counts are the dump's
  own, and the names read as above.
- A dump gets the warning just when it lost an entry that it had room for, or one more
  severe than an entry that it kept. A device that follows the drop rule never gets it, but one
  that breaks it may not get it either.
- Boots are numbered as above, so a clock that never goes back has just one. No filter or replay
  changes an entry's boot.

Browsing:
- Nothing that the user does changes the dump in memory. The ring that's shown is always what its
  number of slots keeps of that dump.
- The rows are all of that ring's entries of the matching event types and no others, in order, and
  the totals add up those types' counts. Which types match a filter is only tested.
- With no filter, or one that's only spaces, the totals count every event. Drawing "All events" just
  then is only tested.
- A filter changes no event's counts. A replay's count of further lost entries is the sum of each
  event type's.
- After a filter or a replay, the chosen entry stays selected if it's among the rows. If it's
  hidden, the nearest in time of its boot's rows is selected, or the first of several. If its boot
  has no rows, it's the last row before it, or else the first row after it. Telling identical
  entries apart is only tested.
- The chosen entry changes only with a move, going to a time or to a severity's first retained
  entry, or accepting a filter on the entries' page.
- Going to a time stays in the selected entry's boot, unless another was typed. It selects the
  boot's nearest row, or the first of several, and stays put if the boot has no rows. Reading what
  was typed is only tested.
- A step in time stops at the first row that's far enough, or at the end.

Coverage:
- The sums and each Complete from are as above for the ring that's shown, whatever the filter. So
  are the severities that the line under the entries names, given the matching event types.
- If the device followed the drop rule, no write of a severity was lost from its Complete from on,
  and the line names the severity of every matching write that was lost after the selected entry.
  That holds in a replay too.
- A ring of Slots needed that follows the drop rule loses none of the device's writes of that
  severity or above, and any smaller ring loses one.
- A replay by severity has just that many slots. If the device has fewer, it's refused, and no row,
  count or chosen entry changes.
- Turning the page or moving among Coverage's rows changes no row, count or chosen entry. Going to a
  severity's first retained entry chooses that entry, and changes nothing if there's none.

Saving:
- A save that succeeds has written the heading and then one line for each row and no other, in
  order. The text of the heading and of each line, including its quotes, is only tested.
- A save is reported as failed just when it was refused or writing the file failed. That the earlier
  file is then left as it was is only tested.
- A save first checks that the name is free, or that its file begins with the heading, and writes
  nothing otherwise. It checks again once the rows are on the disk, before it puts them in place. If
  the name was free at first, it asks the system to replace nothing.
- No step of a save changes a row, count or chosen entry, whether it succeeds, fails or is canceled.

Files:
- The viewer reads only the dump that the command line names, and the file that a save would
  replace, which has the typed name and is in the working folder. Only saving changes any file.

Only the decoder is proved not to panic, and that leaves out running out of memory. The other proofs
say nothing about a call that panics.

## What's only tested or checked
The proofs start at the bytes that are given to the decoder, and stop at the viewer's state. So
these are only tested:
- Reading the file, the reason that's given for a refusal, the exit codes, and writing a dump.
- Which event types match a filter, and that each of those is listed once. The rows and the totals
  rely on these, which are compared with a plain matcher. The summary's order is tested by examples.
- That each kind of space is a plain one at a prompt, and the keys that edit there.
- Reading and showing times and boots, reading a severity's name, the refusals at a prompt, the
  length of each step, and which number of slots a key asks for.
- A save's messages, and what it leaves on the disk. Saves are tried with each call to the disk
  failing in turn, a full disk, power cuts, and another file arriving before each call. The file is
  compared with a plain device's rows, and read back by two CSV readers.
- What each key does and all that's drawn, including the warning, the replay's banner, the Boot
  column and the words on Coverage and in the line. The pages and the line are compared with a plain
  device after generated filters or replays, and the selection with a plain viewer's on generated
  clocks.

The tests include a dump of a million entries and 65,535 event types, and one of a million boots,
which is also saved. At run time, a row that the screen selects is checked to exist, and the runtime
lets the program write only inside the folder where it was started. What's read is limited by the
proof and not by the runtime, so that a dump can be linked into that folder from elsewhere.
