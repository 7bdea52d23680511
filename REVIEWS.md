# Reviews

## 2027-01-06, at e5a5bb0

### Bug: an ordinary write to a terminal device is called altered
It takes a job's folder that holds a terminal device, as a build's chroot does. As root:

    mkdir -p job/dev && mknod job/dev/tty c 5 0 && sleep 9
    script -qc 'echo failed > job/dev/tty' /dev/null
    tmp/main show job

**Right answer:** `dev/tty` isn't called altered. It got one ordinary write, and nobody set a time
or the clock. SPEC.md and rule 3 of NOTES.md allow "altered" only when ordinary writing with a
steady clock couldn't have produced the time.

**What it did:** it marked the row `[altered: modified after its last recorded change]`, said
"Ordinary writing with a steady clock can't do this", and gave four explanations, all wrong.
`before` prints the same mark. `show /dev/pts` does it too, for a terminal that was written to 9 s
after it was opened.

### Gaps that could hurt, for the owner to decide
Each was seen, and none is counted as a bug.
- **A swapped link lets `--output` overwrite evidence.** Another program kept switching the link
  `lnk` between `outside` and `job/log`. The 34th `show job --output lnk` replaced `job/log` with
  the report, and exited with 0. README.md names the race, but it's against rule 1.
- **A late change isn't marked.** A file that was written after the second walk had passed it, while
  the scan still ran, was shown with its old times and no mark. No scan can avoid that, but rule 6
  makes no exception.
- **Without `stat`, a preserved time gets a yes.** Write `src`, then `job/log`, and then
  `cp -p src job/out`. `before job modified:out modified:log` can't tell with `stat`, but says yes
  without it. Its `Note:` says that the time may have been set, but not that the birth is unknown.
- **Renaming FOLDER once during the scan** lost the birth time of every file. The gaps list them,
  but README.md speaks only of a file that "kept being moved".
- **FILE is replaced by a rename.** Its other hard link kept the old report, and a writable FILE in
  a read-only folder was refused. A hook that runs `show . --output report.txt` saves nothing, which
  is the open question in NOTES.md.
- **Settled by the owner already:** `before` says yes, with no caution, that a mapped file or one
  long write was modified before a log that it outlasted. `cp -p` over an existing file gets a yes
  with a `Note:`, and no mark in `show`.

### Also seen, and not counted
- An error about FOLDER itself isn't quoted for bash, and doesn't show invisible characters:
  `show $'jo\u200bb'` seems to say `"job": no such file or folder`. The owner asked for that quoting
  only for names inside the folder.
- One file with 64,000 hard links took 36 s while it was written nonstop, and 0.3 s at rest.

### Tried, with nothing else found
- 200 random jobs on ext4 and tmpfs, against `stat` and a separate model: 1,600 questions, and 1,600
  narrowed reports, both printed and saved, with bounds on the very edges of the margins.
- 500 scans of a tree that was being renamed, removed and relinked. Pipes, `fallocate`, `truncate`
  and `copy_file_range`. Of 37,000 new files, idle and under load, none was dated over two ticks
  early.
- Some 70 spellings of FILE and FOLDER, with links, long names and bytes that aren't UTF-8. Standard
  output as FILE, a file size limit, missing permissions, six saves at once, and kills during one.
- Malformed moments, years 0000 and 9999, and 64-bit extremes of file times.
- 300,000 altered files, 100,000 folders and 3,000 levels, each in about 3 s or less.

Not tried: FAT, network disks, second mounts, other kernel ticks, power cuts or setting the clock.

## 2027-01-06, at a2253b7
A second look at the same code, so the bug above still stands.

### Bug, minor: a folder that's removed after the walk has listed it isn't reported
This is a job that's still cleaning up when the failure hook runs:

    mkdir -p job/inputs job/work && echo x > job/work/core
    (cd job/inputs && seq 200000 | xargs touch)
    tmp/main show job > report & sleep 0.15; rm -r job/work; wait $!

The `rm` has to come while the first walk is in `inputs`. It did in 10 runs of 10. Under `strace`,
the walk listed `work`, and later failed to fetch its status.

**Right answer:** the report names `work`, as changed during the scan or as unread. Rule 6 of
NOTES.md says that "whatever couldn't be read is listed", and no other rule excepts a removed
folder. If `work` is a regular file, the same steps give "work couldn't be read: no such file or
folder" and exit code 1.

**What it did:** it exited with 0, and `work` was nowhere in the report. The only sign was that `./`
was marked as changed during the scan.

### Gaps that could hurt, for the owner to decide
Each was seen, and none is counted as a bug.
- **`before` doesn't say that a name is a symbolic link.** Link `latest.log` to `run.log`, write
  `out`, and then append to `latest.log`. `before job modified:latest.log modified:out` gives a
  plain yes. That's true of the link, but only `show` says that it is one.
- **A write hides a removal beside it.** `rm out/part; echo cleaned >> out/log` brings no gap about
  `out/`, where the `rm` alone does. Without `stat`, one file that's left in the folder hides it too.
  README.md promises "folders from which something seems to have been removed", with neither limit.
- **A job's own `stat` is run,** if a full path to its folder comes first in PATH, as it might in a
  hook that inherits the job's environment. One that appended to the job's log did so twice, against
  rule 1. A relative entry in PATH is skipped.
- **If FILE is a link into another folder, the wrong folder is synced.** `strace` shows the rename in
  the target's folder, and then a sync of the link's. So a power cut could presumably bring back the
  earlier report after exit code 0, with no warning. No power cut was tried.

### Also seen, and not counted
- `show /proc/PID/cwd`, `show /dev/fd/7` and `--output /dev/fd/3` say "access is denied", even to
  root. Nothing is lost.
- `before job born:log -h` prints the help and exits with 0, which a script would read as yes.

### Tried, with nothing else found
- A hook's surroundings: no environment, odd PATHs and locales, SIGCHLD ignored, all signals blocked,
  closed standard streams, a removed working directory, one processor, and low limits on the stack
  and on open files. Each saved the same report, or exited with 2 and kept the earlier one.
- SIGINT, SIGTERM and SIGHUP at six points of a run. The earlier report stayed, and the next save
  removed the draft. A full or closed standard output gives exit code 2. FILE keeps another user's
  ownership, its mode and its extended attributes.
- Every Unicode character and 17,000 pairs of bytes, in 100,000 names that bash read back in two
  locales. 278 odd names as a subfolder, as FOLDER and as FILE. Names that look like options.
- `O_TMPFILE`, `O_DIRECT`, `sendfile`, `splice`, exchanged folders, SQLite, git, gcc, `strip` and
  `sed -i`, on ext4 and tmpfs: no mark and no gap. None of 500 writes just before a scan was marked.
- 60,000 files with six names each, in 2 s, and 1,000 levels with a branch of 34 at each, in 7 s.

Not tried: overlay file systems, and what the first review left untried.
