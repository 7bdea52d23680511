// These tests run the real main on a simulated machine.
import exec { Exec }
import file_details
import unix { FileControl }
import server/scenarios { CommandResult, read_file, run_command, start_command, wait, write_file }

with scenarios

fn with_job(scene: fn()) {
  scenarios.run(
    main,
    autostart: false,
    files: [("job/in.csv", "a"), ("job/logs/run.log", "b")],
    () => {
      Exec.only_scripts = true  // This machine has no `stat`.
      wait(1m)                  // The job is over before the review.
      scene()
    },
  )
}

fn expect_refusal(command: Str, culprit: Str) {
  refusal = run_command(command)
  expect refusal.exit_code == 2 and refusal.stdout == ""
  expect refusal.stderr.contains(culprit)
}

test "every file and folder is on the timeline" {
  with_job(() => {
    shown = run_command("show job")
    expect shown.exit_code == 0
    for name in ["./", "in.csv", "logs/", "logs/run.log"] {
      expect shown.stdout.contains("  {name}\n")
    }
  })
}

test "a folder that's only partly read gives a timeline, its gaps and exit code 1" {
  with_job(() => {
    scenarios.main_host().edit_disk(disk => disk.denied = ["job/logs"])
    shown = run_command("show job")
    expect shown.exit_code == 1
    expect shown.stdout.contains("  in.csv\n")
    expect shown.stdout.contains("logs couldn't be read")
    expect shown.stdout.contains("Every birth time is unknown")
  })
}

test "a folder that can't be opened is an error" {
  with_job(() => {
    expect run_command("show gone")
      == CommandResult { exit_code: 2, stderr: "timeline: \"gone\": no such file or folder\n" }
    expect_refusal("show job/in.csv", "job/in.csv")
  })
}

test "a question's answer is in its exit code" {
  with_job(() => {
    wait(1m)
    write_file("job/out.csv", "c")
    wait(1m)
    expect run_command("before job modified:in.csv modified:out.csv").exit_code == 0
    expect run_command("before job modified:out.csv modified:in.csv").exit_code == 1
    expect run_command("before job modified:in.csv changed:in.csv").exit_code == 3
    expect run_command("before job born:in.csv modified:out.csv").exit_code == 3
  })
}

test "a question that names no event is an error" {
  with_job(() => {
    expect run_command("before job born:in.csv born:typo")
      == CommandResult { exit_code: 2, stderr: "timeline: typo isn't in the folder\n" }
    unnamed = run_command("before job in.csv born:in.csv")
    expect unnamed.exit_code == 2 and unnamed.stderr.contains("born:NAME")
  })
}

test "a NAME is from the top of the folder, and has no slash before it" {
  with_job(() => expect_refusal("before job born:/in.csv modified:in.csv", "NAME"))
}

test "a reader that goes away ends the tool with 141" {
  with_job(() => {
    process = start_command("show job")
    process.close_output()
    expect process.wait_for_exit(1m) == 141
  })
}

test "names that differ only in an invisible character get rows that differ" {
  with_job(() => {
    for name in ["log", "lo\u{200b}g", "log\u{a0}"] { write_file("job/{name}", "") }
    wait(1m)
    shown = run_command("show job")
    for name in ["log", `$'lo\xe2\x80\x8bg'`, `$'log\xc2\xa0'`] {
      expect shown.stdout.contains("  {name}\n")
    }
  })
}

test "a name that wasn't found is repeated with its invisible characters escaped" {
  with_job(() => {
    for (typed, shown) in [
      ("lo\u{200b}g", `$'lo\xe2\x80\x8bg'`),
      ("log\u{a0}", `$'log\xc2\xa0'`),
      ("\u{feff}log", `$'\xef\xbb\xbflog'`),
      ("café\u{ad}/a\\b", `$'café\xc2\xad/a\x5cb'`),
      ("log\u{3164}\u{fe0f}\u{e0041}", `$'log\xe3\x85\xa4\xef\xb8\x8f\xf3\xa0\x81\x81'`),
      ("café/日志", "café/日志"),
    ] {
      refusal = CommandResult { exit_code: 2, stderr: "timeline: {shown} isn't in the folder\n" }
      expect run_command("before job 'born:{typed}' modified:in.csv") == refusal
      expect run_command("before job modified:in.csv 'born:{typed}'") == refusal
    }
  })
}

test "either side of a question may be a moment, but not both" {
  with_job(() => {
    (past, future) = ("'at:2000-02-29 23:59:59,5-0330'", "at:9999-01-01T00:00:00Z")
    expect run_command("before job {past} modified:in.csv").exit_code == 0
    expect run_command("before job {future} changed:logs/run.log").exit_code == 1
    expect run_command("before job modified:in.csv {future}").exit_code == 0
    expect run_command("before job born:in.csv {future}").exit_code == 3
    expect_refusal("before job {past} {future}", "only one of FIRST and SECOND may be a moment")
    expect_refusal("before job modified:in.csv at:2027-01-06T03:15:07", "at:2027-01-06T03:15:07")
  })
}

test "--only and --skip can be repeated, and --skip wins" {
  with_job(() => {
    for name in ["logs2", "-odd", "logs/old"] { write_file("job/{name}", "") }
    wait(1m)
    shown =
      run_command("show job --only ./logs/ --only -odd --only in.csv --skip in.csv --skip logs/old")
    expect shown.exit_code == 0
    all = ["./", "-odd", "in.csv", "logs/", "logs/old", "logs/run.log", "logs2"]
    expect all.filter(name => shown.stdout.contains("  {name}\n"))
      == ["-odd", "logs/", "logs/run.log"]
    expect shown.stdout.ends_with("\nLeft out: 8 of 14 events, 0 of them in doubt.\n")
  })
}

test "a name to narrow by has to be in the folder" {
  with_job(() => {
    expect_refusal("show job --only logs --skip logs/missing", "logs/missing isn't in the folder")
    expect_refusal("show job --only log", "log isn't in the folder")
    expect_refusal("show job --only /logs", "--only /logs")
    expect_refusal("show job --skip ''", "--skip")
  })
}

test "skipping what couldn't be read still gives exit code 1" {
  with_job(() => {
    scenarios.main_host().edit_disk(disk => disk.denied = ["job/logs"])
    shown = run_command("show job --skip logs")
    expect shown.exit_code == 1 and shown.stdout.contains("logs couldn't be read")
  })
}

test "--from may be as late as the end of the moment in --to" {
  with_job(() => {
    to = "--to at:2001-01-01T03:15:07+01:00"
    expect run_command("show job --from at:2001-01-01T02:15:07.999999999Z {to}").exit_code == 0
    expect_refusal("show job --from at:2001-01-01T02:15:08Z {to}", "--from")
  })
}

test "a bound that's malformed, missing, unknown or repeated is named" {
  option = each("--from", "--to")
  with_job(() => {
    for when in ["at:2027-02-29T00:00:00Z", "2027-01-06T03:15:07Z", "read:in.csv", "born:in.csv"] {
      expect_refusal("show job {option} {when}", "{option} {when}")
    }

    expect_refusal("show job {option} changed:typo", "typo isn't in the folder")
    expect_refusal("show job {option} changed:. {option} changed:.", "{option} was given twice")
  })
}

test "leaving out everything is no error" {
  with_job(() => {
    shown = run_command(
      "show job --to at:2001-01-01T03:15:07+01:00 --last 90s --only ./logs/ --skip logs/run.log"
    )
    expect shown.exit_code == 0
    expect shown.stdout.ends_with("\nLeft out: 8 of 8 events, 0 of them in doubt.\n")
  })
}

test "one event may be both bounds, even if every name is skipped" {
  with_job(() => {
    when = "modified:logs/run.log"
    shown = run_command("show job --from {when} --to {when} --skip .")
    expect shown.exit_code == 0
    expect shown.stdout.ends_with("\nLeft out: 8 of 8 events, 0 of them in doubt.\n")
  })
}

test "--last takes one span, and needs --to without --from" {
  with_job(() => {
    expect_refusal("show job --last 1m", "--last needs --to")
    expect_refusal(
      "show job --last 1m --from changed:. --to changed:.",
      "--last can't be used with --from",
    )
    expect_refusal("show job --last 1m --last 1m --to changed:.", "--last was given twice")
    for span in ["90", "1.5m", "-5s"] {
      expect_refusal("show job --last {span} --to changed:.", "--last {span}")
    }
  })
}

test "--output saves just what would have been printed, with the same exit code" {
  is_partly_read = each(false, true)
  with_job(() => {
    if is_partly_read {
      scenarios.main_host().edit_disk(disk => disk.denied = ["job/logs"])
    }

    // The first report makes the file, and the others replace it.
    for options in [
      "",
      "--only logs",
      "--skip logs --from changed:in.csv",
      "--to at:2001-01-01T03:15:07Z --last 90s",
    ] {
      expect run_command("show job {options} --output report.txt")
        == CommandResult { exit_code: if is_partly_read { 1 } else { 0 } }
      expect read_file("report.txt") == run_command("show job {options}").stdout
    }
  })
}

test "a command that's refused leaves FILE as it was, or absent" {
  with_job(() => {
    write_file("report.txt", "earlier")
    for (command, culprit) in [
      ("show gone", "gone"),
      ("show job --only logs/missing", "logs/missing"),
      ("show job --onyl logs", "--onyl"),
      ("show job --last 1m", "--last needs --to"),
      ("show job --from born:in.csv", "--from born:in.csv"),
      ("show job --from at:2002-01-01T00:00:00Z --to at:2001-01-01T00:00:00Z", "--from"),
      ("show job --output new.txt", "--output was given twice"),
      ("before job changed:. changed:in.csv", "--output"),
    ] {
      for file in ["report.txt", "new.txt"] { expect_refusal("{command} --output {file}", culprit) }
      expect read_file("report.txt") == "earlier" and read_file("new.txt") is none
    }
  })
}

test "a FILE that can't be saved is named, with the reason" {
  with_job(() => {
    write_file("saved/old.txt", "earlier")
    expect_refusal("show job --output ''", "--output can't be empty")
    expect_refusal("show job --output nowhere/report.txt", "nowhere/report.txt: no such file")
    expect_refusal("show nowhere", "no such file")
    expect_refusal("show job --output 'no\u{200b}where/a'", `$'no\xe2\x80\x8bwhere/a': no such`)
    expect_refusal("show job --output saved", "saved: it's a folder")

    scenarios.main_host().edit_disk(disk => disk.free_bytes = 100)
    expect_refusal("show job --output saved/old.txt", "saved/old.txt: the disk is full")
    expect read_file("saved/old.txt") == "earlier"
    expect not run_command("show saved").stdout.contains(".old.txt")  // No draft is left.
  })
}

test "a FILE that ends in a slash is refused, and isn't made without it" {
  with_job(() => {
    expect_refusal("show job --output report.txt/", "report.txt/")
    expect read_file("report.txt") is none
  })
}

test "a report can be saved in a folder that can't be listed" {
  with_job(() => {
    write_file("drop/report.txt", "earlier")
    scenarios.main_host().edit_disk(disk => {
      with Fs, Disk, FileInfo, FileControl = edit disk { file_details.chmod("drop", 0o300) }
    })

    expect run_command("show job --output drop/report.txt") == CommandResult { exit_code: 0 }
    expect read_file("drop/report.txt") == run_command("show job").stdout
  })
}

test "a report isn't saved inside the folder under review" {
  with_job(() => {
    printed = run_command("show job").stdout
    for file in ["job/report.txt", "job/in.csv", "./job/logs/new", "job/logs/../new"] {
      expect_refusal("show job --skip logs --output {file}", "{file}: it's inside the folder")
    }

    expect_refusal("show . --output report.txt", "report.txt: it's inside the folder")
    for file in ["job.txt", "job/../report.txt"] {
      expect run_command("show job --output {file}") == CommandResult { exit_code: 0 }
    }

    expect run_command("show job").stdout == printed
  })
}

// A failing disk has the next test. This check would want exit code 2 when the very last sync
// fails, but by then the earlier report is gone.
test "a kill or a power cut leaves the earlier report or all of the new one" {
  with_job(() => {
    write_file("report.txt", "earlier")
    scenarios.check_all_or_nothing("show job --output report.txt", except: [:error])
  })
}

test "wherever the disk fails, the exit code says which report FILE holds" {
  failing = each(0..12)
  with_job(() => {
    write_file("report.txt", "earlier")
    printed = run_command("show job").stdout
    scenarios.main_host().edit_disk(disk => disk.failing_changes = [failing])
    saved = run_command("show job --output report.txt")
    held = read_file("report.txt")
    expect (saved.exit_code == 2 and held == "earlier")
      or (saved.exit_code == 0 and held == printed)
    expect saved.stdout == ""
  })
}

test "a report whose new name can't be synced is saved, with a warning" {
  with_job(() => {
    scenarios.main_host().edit_disk(disk => disk.syncs_before_failure = 1)
    saved = run_command("show job --output report.txt")
    expect saved.exit_code == 0 and saved.stderr.contains("a power cut may undo that")
    expect read_file("report.txt") == run_command("show job").stdout
  })
}

test "a disk that can't sync a folder brings no warning" {
  with_job(() => {
    scenarios.main_host().edit_disk(disk => disk.can_sync_folders = false)
    expect run_command("show job --output report.txt") == CommandResult { exit_code: 0 }
  })
}

test "two runs that save to one FILE leave one whole report" {
  with_job(() => {
    scenarios.check_concurrent(
      "show job --output report.txt",
      "show job --only logs --output report.txt",
    )
  })
}

test "the help describes --output" {
  with_job(() => {
    for command in ["--help", "show --help"] {
      expect run_command(command).stdout.contains("--output FILE")
    }
  })
}
