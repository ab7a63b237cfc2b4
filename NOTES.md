# Notes

## Rules that must always hold
1. When the ring must drop an entry, it drops the oldest entry of the lowest severity present. So
   nothing is lost while there's room, and nothing is lost to make room for something less severe.
2. For every event type, lost plus retained equals written, even after its 16-bit counter wraps.
3. The retained entries stay in write order.
4. Replaying a batch of writes at once leaves the same ring as writing them one at a time.
5. A replay shows what a smaller ring would really have kept of all the device's writes.
6. A filter shows every entry whose name matches and no other, and changes no event's counts. "All
   events" always counts every event.
7. A damaged dump is refused with a reason, but an event's name never stops a dump from opening, and
   never changes a count.
8. A clock that never goes back has one boot, and no filter or replay changes an entry's boot.
9. While the chosen entry's boot has a row, a filter or a replay selects a row of that boot. `t`
   leaves the selected entry's boot only for one that the user names.
10. The viewer never calls the record complete where it isn't. If the device followed the drop rule,
    no write of a severity was lost from its Complete from on, and the line under the entries names
    the severity of every matching write that was lost after the selected entry. That holds in a
    replay too.
11. A ring of Slots needed loses nothing of that severity or above, and any smaller ring loses
    something.
12. Neither saving nor looking at Coverage changes a row, a count or the chosen entry.
13. A saved file has every row and no other, in write order.
14. The viewer never changes a dump. It replaces nothing but an earlier report, and that only by a
    save that succeeds. This holds even for a file that arrives during the save, except in the one
    instant that README.md gives.
15. The viewer reads only the dump that it's given, and the file that a save would replace.
16. A prompt treats every kind of space as a plain one.

## Other rules
These are the ones that neither SPEC.md nor README.md gives.

### Opening and quitting
- An event's name ends at its first zero byte, and the rest of its 32 are ignored. What's left of a
  character that was cut reads as one U+FFFD, even if that's two or three bytes.
- The exit code is 0 after q, 130 after Ctrl-C, 1 if the dump or the terminal can't be used, and 2
  for a wrong command line. `--sample` refuses to write to a terminal.

### The pages
- With no rows, there's no line about what may be missing.
- If the clock went back, a step in time counts the jump as distance.
- The summary lists the most severe events first, or under a filter, the best matches. If it's short
  of room, it leaves out the column of wraps and then that of severities, and then it cuts names
  short with an ellipsis.
- Coverage's selection starts at fault, and no filter, replay or change of page moves it. Enter
  there chooses the severity's first retained entry in the ring that's shown, whatever Complete from
  reads, and even if the filter hides it.
- Counts in the billions fit whole on Coverage at 80 columns. If it's short of room, it cuts
  Complete from short first, with an ellipsis.

### The prompts
- An answer that's refused stays at its prompt with the reason, and changes nothing.
- In a paste, a tab or a line break becomes one space, except that line breaks at its end are
  dropped. Outside a paste, Tab, Enter and Ctrl-J, K and L are keys, and U+0085 is ignored.
- A filter ignores accents, and case too unless it has a capital. Its words match in any order.
  One that's only spaces is no filter. Other invisible characters, such as U+200D, are searched for.
- A time that's typed with no day is on the selected entry's day, or on day 0 if it names a boot.
  If the dump has several boots, the hint at `t`'s prompt shows how to name one.
- A boot that the dump doesn't have is refused with "Type a boot from 1 to 3.", giving the last
  boot's number, and one that has no rows with "Boot 3 has no entries shown." An empty dump counts
  as one boot that has no rows.
- A replay has at least one slot. A severity's name is typed in lower case, and one that needs too
  many is refused with "That needs 216,621 slots, and the device has 1,024."

### Saving
- The prompt "Save as:" opens empty each time. If Tab turns the page while it's open, Enter still
  saves the entries' rows.
- A save takes any file that begins with `ERNG` for a dump, even a damaged one, and is refused with
  "Can't save pump.ring: it's a dump, which the viewer never changes." Any other file that isn't a
  report, even an empty or read-only one, gets "Can't save pump.ring.gz: it's already there, and
  isn't a saved report." A symbolic link, a folder or a file that can't be read is refused with the
  system's reason.
- A save counts as done once the new file is in place, even if its folder then can't be synced.
- "Saved 2 entries to flash.csv." takes the place of the second line of key hints. The key that
  removes it does its usual job too. A save's messages wrap if they're too long for a line.
