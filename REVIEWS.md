# Reviews

## 2027-01-07, at 4d93790
No bug found. Everything below was tried on the built viewer, in a terminal.

- **Rows and counts.** 840 random filters, replays, moves and jumps from Coverage, on 60 dumps with
  tied times, restarts and repeated names, each followed by a save. The file, the totals and the
  selected row matched a plain model, and the line named every later loss.
- **Saving.** Odd names (`.`, `..`, `-`, 255 and 256 bytes, pasted control codes), a folder, a
  dangling link, a hard link, a private file and a size limit. The working folder was renamed,
  removed, reached by a link and named in bytes that aren't UTF-8. On five million rows, two viewers
  saved to one name at once, and one got Ctrl-C, SIGTERM, SIGHUP or SIGKILL partway through. The
  file was always the earlier one or a whole new one. SIGKILL left a hidden temporary file, which
  the next save removed.
- **Loading.** Dumps that are empty, cut short, doubled, damaged, piped in or emptied while open.
- **The screen.** Filters in seven scripts, odd times and slot counts, the largest counters, and 8,000
  random keys in windows from 1 to 250 columns wide. Nothing panicked.
- **Not tried:** a real spreadsheet, and a user without permission to write.

### For the owner to decide
README.md names each of these gaps, and each could hurt a user.

1. **A dump that arrives during a save is replaced.** Save five million rows as `late.ring`, which
   doesn't exist yet, and copy a dump to that name half a second later. The viewer says "Saved", and
   the file is the CSV. That's an exception to rule 7 in NOTES.md, though it needs a report that's
   named like a dump, and the two to overlap.
2. **A name can reach a spreadsheet as a formula.** The events `-5V_rail` and `=1+1` are saved as
   they are, as the ticket asks. A spreadsheet may show an error for the first and run the second.
   Control codes are saved too, so printing the file sends them to the terminal.
3. **The record can be called complete when it isn't, if the device is at fault.** Neither of these
   dumps can be told from a working device's, and neither gets the warning.
   - A ring of 2 gets faults at 00:01, 00:02 and 00:03, and wrongly drops the second. At the first,
     the line reads "Complete from here on."
   - A ring of 5 gets 65,541 faults, and its counter reads 5 with no wraps. Coverage shows 0 lost,
     complete from `start`. A counter that's reset at a restart would undercount too. Do the
     device's counters last through one?
4. **A missed restart goes into the saved file as fact.** With one fault kept at 00:10 and another
   at 00:20 after a restart, both lines say boot 1, so they read as ten minutes apart. The file
   always has a boot column, and its reader may not have seen README.md's caveat.
