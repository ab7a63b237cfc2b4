# Reviews

## 2027-01-07, at 4d93790
No bug found. Everything below was tried on the built viewer, in a terminal.

- **Rows and counts.** 840 random filters, replays, moves and jumps from Coverage, on 60 dumps with
  tied times, restarts and repeated names, each followed by a save. The file, the totals and the
  selected row matched a plain model, and the line named every later loss.
- **Saving.** Odd names (`.`, `..`, `-`, 255 and 256 bytes, pasted control codes), a folder, a
  dangling link, a hard link, a private file and a size limit. The working folder was renamed,
  removed, reached by a link and named in bytes that aren't UTF-8. On five million rows, two viewers
  saved to one name at once, and one got Ctrl-C, SIGTERM, SIGHUP or SIGKILL partway through. The
  file was always the earlier one or a whole new one. SIGKILL left a hidden temporary file, which
  the next save removed.
- **Loading.** Dumps that are empty, cut short, doubled, damaged, piped in or emptied while open.
- **The screen.** Filters in seven scripts, odd times and slot counts, the largest counters, and 8,000
  random keys in windows from 1 to 250 columns wide. Nothing panicked.
- **Not tried:** a real spreadsheet, and a user without permission to write.

### For the owner to decide
README.md names each of these gaps, and each could hurt a user.

1. **A dump that arrives during a save is replaced.** Save five million rows as `late.ring`, which
   doesn't exist yet, and copy a dump to that name half a second later. The viewer says "Saved", and
   the file is the CSV. That's an exception to rule 7 in NOTES.md, though it needs a report that's
   named like a dump, and the two to overlap.
2. **A name can reach a spreadsheet as a formula.** The events `-5V_rail` and `=1+1` are saved as
   they are, as the ticket asks. A spreadsheet may show an error for the first and run the second.
   Control codes are saved too, so printing the file sends them to the terminal.
3. **The record can be called complete when it isn't, if the device is at fault.** Neither of these
   dumps can be told from a working device's, and neither gets the warning.
   - A ring of 2 gets faults at 00:01, 00:02 and 00:03, and wrongly drops the second. At the first,
     the line reads "Complete from here on."
   - A ring of 5 gets 65,541 faults, and its counter reads 5 with no wraps. Coverage shows 0 lost,
     complete from `start`. A counter that's reset at a restart would undercount too. Do the
     device's counters last through one?
4. **A missed restart goes into the saved file as fact.** With one fault kept at 00:10 and another
   at 00:20 after a restart, both lines say boot 1, so they read as ten minutes apart. The file
   always has a boot column, and its reader may not have seen README.md's caveat.

## 2027-01-07, at 7a0dc66
One small bug found. Everything below was tried on the built viewer, in tmux.

### Bug: a filter that's just a no-break or full-width space gives zero for "All events"
- **Input:** In the sample, press `/`, type U+00A0 (Option-Space on a Mac) or U+3000 (the space bar
  in Japanese input), and press Enter. Pasting U+2003 or U+200B does the same.
- **Right answer:** "All events: 216,621 written = 1,024 retained + 215,597 lost", as after a plain
  space, since a filter changes no event's counts (rule 6). If such a space is meant to be searched
  for, the line should begin "Matching" instead.
- **What it did:** Every page reads "All events: 0 written = 0 retained + 0 lost". Entries and
  Summary say that nothing matches the filter, but the filter's text isn't shown. Coverage gives no
  sign of a filter, and has that line under a table with 215,597 lost. Esc puts it right.

### What else was tried
- **The drawn rows.** 2,000 random steps in time, typed times, clicks, turns of the wheel, resizes,
  filters and replays, on 40 dumps with identical entries and restarts. The rows on the screen and
  the selected one matched a plain model.
- **Filters.** 420 filters with punctuation, capitals and accents, on 200 to 65,535 event types,
  matched a plain matcher. That includes both sides of 256, where the library changes its method.
- **Prompts and drawing.** Pastes, Tab or a click at a prompt, Ctrl-Z and a resize at "Save as:", odd
  times and slot counts, invisible and wide names, and columns that grow as the rows scroll.
- **Files.** Saving without permission, to read-only and write-only files and folders, gave the
  reason and kept the earlier file. Dumps with odd file names or from a slow pipe opened, and one
  whose header claims four billion slots was refused at once.
- **Speed.** With five million entries and 65,535 event types, a key took about 0.25 s at most, and
  pasting a filter of 800 words took 6 s.
- **Not tried:** a real spreadsheet, and a folder that can't be synced.

### For the owner to decide
The last review's four gaps are still open. These are new.

1. **A compressed dump isn't protected from a save.** Open `<(zcat pump.ring.gz)` and save as
   `pump.ring.gz`, and the dump is replaced by the CSV. Only a file that begins with `ERNG` counts.
2. **One odd event type makes a whole dump unreadable,** though its checksum is right. That happens
   with a counter that's one behind its entries, as it might be if the dump is taken during a write,
   and with a name that's cut in the middle of a character. It also happens with an unused event
   type whose name is empty, which README.md's format doesn't rule out. Can the device make these?
3. **A time that's 1 ms out of order begins a boot.** With entries at 00:10, 00:20:00.001, 00:20
   and 00:30, `t`, `00:10` selects the one at 00:20, and only the Boot column shows why. Can an
   interrupt write its entry between another's reading of the clock and its write?
4. **Only plain spaces are ignored at the prompts.** `brwn` followed by a no-break space matches
   nothing. `r.csv` followed by one is saved beside `r.csv`, so the earlier report stays, under a
   name that looks the same. A name that's just a full-width space is saved too.
