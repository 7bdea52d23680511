# Notes

## Open questions
None.

## Rules that must always hold
1. Looking at my folder never breaks another program's lease on a file, whenever it was taken, and
   never changes a modification, change or birth time. No regular file in it is ever opened: I'd
   rather lose a birth time. Saving a report changes no file in it, however FILE, or a link on the
   way to FILE, is switched during the run. Fetching birth times runs no file in it.
2. I'm never told that an event came before or after another event, or a moment, when they're too
   close to separate.
3. A time is called altered only when ordinary writing with a steady clock couldn't have produced
   it, whatever the kind of file, and I'm shown the times that say so.
4. A birth time that nobody supplied stays unknown. No other time stands in for it.
5. Each file appears once, however many hard links it has, and even if its birth time could be had
   at one moment of the scan and not at another. Files that are known to differ are never shown as
   one, and no symbolic link is followed.
6. A file that changes during the scan is marked, within two limits. A change that comes after the
   second walk has passed the file goes unmarked, and so may a write to a memory-mapped file.
7. I never get a plain yes or no that rests on a time that can't be taken at face value.
8. A name that's printed can be pasted into bash, and means exactly that file.
9. Narrowing never hides an event of a file I asked for that, at face value, could have happened
   within my bounds.
10. Each event is either counted as left out, or shown with the full report's step, time and mark.
11. When `show` with `--output` exits with 0 or 1, FILE holds exactly the report that would have
    been printed. A command that's refused never costs me an earlier report.
12. Every name that the scan came across is in the full report, and whatever couldn't be read is
    listed as unread. That includes a name that's removed or renamed before the walk reaches it, a
    folder that's removed or replaced just as the walk opens it, and each name that was left in a
    folder that the walk had to give up on.

## Other rules

### The scan
- FOLDER itself may be a symbolic link, since the reviewer named it.
- Other disks that are mounted inside FOLDER are walked. Events on different disks are ordered as if
  their clocks agreed, with a caution that says so.
- `stat` is looked for in PATH's absolute entries only. If the first one that can be run is inside
  the folder, no later one is tried. A hard link to a file in the folder counts as inside.
- A birth time of exactly zero counts as unknown.
- A birth time that's learned later in the scan counts for an earlier sighting of the same inode
  number, if that sighting's change time is no earlier than the birth. A file that was born during
  the scan, after that change time, is another file.
- A file that changed during the scan is shown as it was first seen, and is never called altered.
  Its other names aren't called hard links, since it may have been renamed.
- On a disk that stores whole seconds, a file that changed in the second that the scan began in is
  marked as changed during the scan. On a grid of 2 s, so is one whose change time is up to 2 s
  before the scan or after it.

### The report
- The tick is looked for in birth and change times. One under 10 ms is believed only if half of the
  gaps, and at least four, fit it to within nanoseconds.
- When a modification time contradicts another, it's the modification time that's marked.
- A minute or more without an event is pointed out on the timeline.
- A name with unusual characters is quoted as bash would read it. These are written as `\xNN` for
  each byte: control characters, direction marks, bytes that aren't UTF-8, Unicode's white space
  other than the plain space, and its default ignorable code points.
- A time outside the years 0 to 9999 is written as `@` and its seconds since 1970.

### Questions
- `before` answers no for two names of the same event, and a name that wasn't found is an error.
- A moment's `T` and `Z` are capitals, and its year is any four digits, including 0000.
- The note about the log's clock comes with every answer about a moment, even "can't tell". The
  distance to a moment is measured to its nearer end.
- The note about a symbolic link uses the name that was asked about. Two hard links to one symbolic
  link get one note, with the first of those names.

### Narrowing
- A span may be zero, and has no upper limit.
- The NAME of `--only` or `--skip` is read like an event's: `./out/` is `out`, `.` is the whole
  folder, and an empty or absolute one is an error. One that's listed as unread counts as found.
- A bound may be an event of a file that's left out.
- The clock's section, "No event survives" and "Every birth time is unknown" describe the whole
  folder, and not just what's shown.
- A file with any row shown gets all of its oddities and all of its names, even an oddity of a time
  that's left out, or a name that doesn't pass.
- Any option but `--output` brings the `Left out:` line, even if nothing is. Its "in doubt" counts
  those left out.
- What remains of a chain is still called a chain, even if no two rows are tied.

### Saving
- A FILE that's a hard link to a file in the folder is refused. So is one that may be, because it
  has several names and part of the folder couldn't be read.
- FILE can't be a pipe or a device, even /dev/null or /dev/stdout, since it wouldn't hold the
  report. `-` is a file's name like any other.
- If FILE is a symbolic link, the report goes where it leads, and the link stays.
- If the disk fails to sync FILE's folder once the new report is in place, that's a warning on
  standard error and not exit code 2, since the earlier report is already gone.
