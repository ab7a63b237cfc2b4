# Notes

## Open questions
- **What is the device's format?** SPEC.md doesn't give one, so README.md defines one. A real
  device's would replace the reader in src/dump.stet.
- **How does the device record a wrap?** A 16-bit counter alone can't tell 5 writes from 65,541, so
  no viewer could be exact. We assume that each counter carries into a 32-bit count of its wraps.
  If a device leaves that count at 0, its 65,541 writes are shown as 5, with no warning.
- **Is the entry being written "present" when the ring must drop one?** We say yes: a debug entry
  that meets a ring full of faults is itself lost. Otherwise chatter would overwrite a fault.
  A device that always stores the new entry can get the warning that it broke the rule.
- **Does the device's clock restart when it boots?** If so, "nearest in time" can be in another
  boot, both for `t` and when a filter or a replay hides the selected entry. The alternative is to
  prefer the selected entry's boot.

## Rules that must always hold
1. When the ring must drop an entry, it drops the oldest entry of the lowest severity present. So
   nothing is lost while there's room, and nothing is lost to make room for something less severe.
2. For every event type, lost plus retained equals written, even after its 16-bit counter wraps.
3. The retained entries stay in write order.
4. Replaying a batch of writes at once leaves the same ring as writing them one at a time.
5. A replay shows what a smaller ring would really have kept of all the device's writes.
6. A filter shows every entry whose name matches and no other, and changes no event's counts.
7. A damaged dump is refused with a reason, and the viewer never changes a dump.

## Other rules
- A severity belongs to an event type, so all its entries have the same one.
- A dump that holds more of an event than its counter says were written is refused as damaged.
- A dump that shows that the device broke the drop rule still opens, under a warning. A device
  that only dropped the wrong entry of the right severity leaves no sign, and gets none.
- An event's name ends at its first zero byte, and the rest of its 32 are ignored.
- A replay has from one slot up to the device's own number. A larger ring would need lost entries.
- The viewer opens at the newest entry. The selection stays on its entry, even among identical ones.
  While a filter or a replay hides that entry, the one nearest in time is selected.
- Enter at the filter's prompt chooses the selected entry, so clearing the filter then shows what
  happened around it. On the summary, where no entry can be seen, it chooses none.
- Entries are never sorted by time. If the clock went back, a step counts the jump as distance, and
  going to a time picks the nearest entry, or the first written of several.
- A time that's typed with no day is on the selected entry's day.
- A filter ignores accents, and case too unless it has a capital. Its words match in any order.
- The summary lists the most severe events first, or under a filter, the best matches. If it's short
  of room, it leaves out the column of wraps and then that of severities, and then it cuts names
  short with an ellipsis.
- The exit code is 0 after q, 130 after Ctrl-C, 1 if the dump or the terminal can't be used, and 2
  for a wrong command line. `--sample` refuses to write to a terminal.
