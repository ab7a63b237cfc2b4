# Notes

## Rules that must always hold
1. When the ring must drop an entry, it drops the oldest entry of the lowest severity present. So
   nothing is lost while there's room, and nothing is lost to make room for something less severe.
2. For every event type, lost plus retained equals written, even after its 16-bit counter wraps.
3. The retained entries stay in write order.
4. Replaying a batch of writes at once leaves the same ring as writing them one at a time.
5. A replay shows what a smaller ring would really have kept of all the device's writes.
6. A filter shows every entry whose name matches and no other, and changes no event's counts.
7. A damaged dump is refused with a reason, and the viewer never changes a dump.
8. No filter or replay changes which boot an entry belongs to.
9. While the chosen entry's boot has a row, a filter or a replay selects a row of that boot. `t`
   leaves the selected entry's boot only for one that the user names.
10. A dump whose clock never goes back has one boot. Unless the user types a time that names a boot,
    boots make no difference to how it's drawn or to what a key selects.
11. The viewer never calls the record complete where it isn't. If the device followed the drop rule,
    no write of a severity was lost from its Complete from on, and the line under the entries names
    the severity of every matching write that was lost after the selected entry. That holds in a
    replay too.
12. A ring of Slots needed loses nothing of that severity or above, and any smaller ring loses
    something.
13. Looking at Coverage changes no row, count or chosen entry.
14. A saved file has every row and no other, in write order.
15. A save that fails leaves an earlier file of that name as it was.
16. Saving changes no row, count or chosen entry.
17. A save replaces nothing but an earlier report, even if the file arrives during the save.
    README.md gives the one instant that can't be guarded.
18. An event's name never stops a dump from opening, and never changes a count.
19. A prompt treats every kind of space as a plain one.
20. "All events" always counts every event.
21. The viewer reads only the dump that it's given, and the file that a save would replace.

## Other rules
- README.md's format is the device's, and each counter carries into a 32-bit count of its wraps.
- The entry being written counts as present when the ring must drop one. So a debug entry that meets
  a ring full of faults is itself lost.
- A severity belongs to an event type, so all its entries have the same one.
- A dump that holds more of an event than its counter says were written is refused as damaged.
- A dump that shows that the device broke the drop rule still opens, under a warning. A device
  that only dropped the wrong entry of the right severity leaves no sign, and gets none.
- An event's name ends at its first zero byte, and the rest of its 32 are ignored. What's left of a
  character that was cut reads as one U+FFFD, even if that's two or three bytes.
- A replay has from one slot up to the device's own number. A larger ring would need lost entries.
- A boot begins at the dump's first entry, and at each entry whose time is earlier than that of the
  entry before it in the dump. An equal time begins none. Boots are numbered from 1, in write order.
- If the dump has more than one boot, the entries' page has a Boot column before Time, and the hint
  at `t`'s prompt shows how to name a boot.
- The viewer opens at the newest entry. The selection stays on its entry, even among identical ones.
- While a filter or a replay hides the chosen entry, the nearest in time of its boot's rows is
  selected, or the first written of several. If its boot has no rows, it's the last row written
  before it, or if there's none, the first row written after it.
- Enter at the filter's prompt chooses the selected entry, so clearing the filter then shows what
  happened around it. On the summary or Coverage, where no entry can be seen, it chooses none.
- Entries are never sorted by time. If the clock went back, a step counts the jump as distance.
- `t` goes to the nearest in time of the rows in the selected entry's boot, or the first written of
  several. A time may begin with a boot and a space, as in `b2 01:00`, to go to that boot instead.
- A time that's typed with no day is on the selected entry's day, or on day 0 if it names a boot.
- A boot that the dump doesn't have is refused with "Type a boot from 1 to 3.", giving the last
  boot's number, and one that has no rows with "Boot 3 has no entries shown." The prompt stays open
  and the selection stays where it is. An empty dump counts as one boot that has no rows.
- In a paste at a prompt, a tab or a line break becomes one space, except that line breaks at its
  end are dropped. Outside a paste, Tab, Enter and Ctrl-J, K and L are keys, and U+0085 is ignored.
- A filter ignores accents, and case too unless it has a capital. Its words match in any order.
  One that's only spaces is no filter. Other invisible characters, such as U+200D, are searched for.
- The summary lists the most severe events first, or under a filter, the best matches. If it's short
  of room, it leaves out the column of wraps and then that of severities, and then it cuts names
  short with an ellipsis.
- Coverage has a row for each severity, from fault down to debug. Its selection starts at fault, and
  no filter, replay or change of page moves it.
- Complete from is the first that applies of `start` (nothing lost), `unknown` (the dump has the
  warning), `never` (nothing retained), and the time of the severity's first retained entry in write
  order. That begins with its boot if the dump has more than one.
- Counts in the billions fit whole on Coverage at 80 columns. If it's short of room, it cuts
  Complete from short first, with an ellipsis.
- Enter on a row of Coverage chooses the severity's first retained entry in the ring that's shown,
  whatever Complete from reads, and even if the filter hides it. If there's none, it does nothing.
- The line under the entries names a severity just when an event type of it matches the filter and
  has lost entries, and it's complete from `unknown`, `never`, or an entry that was written after
  the selected one, even one that the filter hides. While the chosen entry is hidden, the line is
  about the row that's selected in its place. With no rows, there's no line.
- Under the warning, Slots needed is still that of a ring that follows the drop rule. A replay of
  that size may show losses all the same, since it can't bring back what the device lost.
- A severity's name at `r`'s prompt, in lower case, replays with its Slots needed. If the device has
  fewer, it's refused with "That needs 216,621 slots, and the device has 1,024." The prompt stays
  open and nothing changes.
- A save takes any file that begins with `ERNG` for a dump, even a damaged one, and is refused with
  "Can't save pump.ring: it's a dump, which the viewer never changes." Any other file that isn't a
  report, even an empty or read-only one, gets "Can't save pump.ring.gz: it's already there, and
  isn't a saved report." A symbolic link, a folder or a file that can't be read is refused with the
  system's reason.
- A save counts as done once the new file is in place, even if its folder then can't be synced.
- The prompt "Save as:" opens empty each time. If Tab turns the page while it's open, Enter still
  saves the entries' rows.
- "Saved 2 entries to flash.csv." takes the place of the second line of key hints. The key that
  removes it does its usual job too. A save's messages wrap if they're too long for a line.
- The exit code is 0 after q, 130 after Ctrl-C, 1 if the dump or the terminal can't be used, and 2
  for a wrong command line. `--sample` refuses to write to a terminal.
