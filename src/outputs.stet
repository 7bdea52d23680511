// Sends the report to standard output, or to the file that --output names.
import cli
import file_changes
import io
import system { Disk, FsError, OpenFile }
import ./destinations { Destination }
import ./evidence { Evidence }
import ./refusals { Refusal }

pub data Output {
  file: cli.Setting?,  // save the report to FILE, outside FOLDER, instead of printing it
} where file?.text() != "", "--output can't be empty"

pub Output is cli.Cli { file as "--output FILE" }

// Fails with a Refusal if what `fill` adds can't be saved, or if that would change the `reviewed`
// folder, whose scan is `found`.
pub fn Output.send(
  self,
  reviewed: Path,
  found: Evidence,
  fill: fn(fn([u8]) fails io.Error) fails io.Error,
) {
  // The destination that's saved to is the very one that was found not to clash with the folder.
  claim before save(saved, _) {
    any destinations.locate(_, folder) returned destination {
      identical(destination, saved)
        and folder == reviewed
        and destination.footprint.clash_with(found) is none
    }
  }

  // With a FILE, nothing is printed, and the call fails just if nothing was saved.
  claim if @file is none {
    save never called
  } else {
    io.with_stdout never called and succeeds == (save returned _)
  }

  file = @file else return io.with_stdout(fill)
  {
    destination = destinations.locate("{file.setting()}", reviewed)
    if destination.footprint.clash_with(found) is some(clash) {
      fail Refusal("--output", file.text(), clash.reason)
    }

    save(destination, fill)
  } catch e {
    reason = match e {
      io.Error(cause) => cause.reason
      FsError(cause) => cause
      Refusal(refusal) => fail refusal
    }

    fail Refusal("--output", file.text(), "{reason}")
  }
}

// Replaces the file all at once. Unlike `io.save_with`, it never fails after the old one is gone.
pub fn save(destination: Destination, fill: fn(fn([u8]) fails io.Error) fails io.Error) {
  claim succeeds == (Disk.publish returned :done)
  claim before Disk.draft(folder, name, _, _) {
    identical(folder, destination.folder) and name == destination.name.bytes
  }

  // None of these takes a path, so no link is followed again.
  claim never uses files except [
    Disk.draft,
    Disk.open_above,
    Disk.publish,
    Disk.sync,
    Disk.unlink,
    file_changes.write_from,
    file_changes.Writer.add,
    file_changes.Writer.sync,
  ]

  draft = match Disk.draft(destination.folder, destination.name.bytes, :writable, mode: 0o666) {
    :ok(opened) => io.File.of(opened, "{destination.name}")
    :failed(reason) => fail reason
  }

  {
    file_changes.write_from(draft, 0, writer => {
      fill(bytes => writer.add(bytes))
      writer.sync()
    })

    match Disk.publish(draft.handle, even_if_canceled: false, stays_open: false) {
      :done => {}
      :failed(reason) => fail draft.error(reason)
      else => fail draft.error(:other)
    }
  } catch e {
    _ = Disk.unlink(draft.handle)
    fail e
  }

  sync_names(destination.folder) catch reason {
    Log.line("timeline: the report was saved, but a power cut may undo that: {reason}")
  }
}

// Does nothing for a folder that this user can't read, or on a disk that can't sync one.
fn sync_names(folder: OpenFile) {
  readable = match Disk.open_above(folder.below([]), 0) {
    :ok(opened) => opened
    :failed(:denied) => return
    :failed(reason) => fail reason
  }

  if Disk.sync(readable, whole: true) is :failed(reason) and reason is not :invalid | :unsupported {
    fail reason
  }
}
