// Sends the report to standard output, or to the file that --output names.
import cli
import file_changes
import io
import ./evidence { Evidence }
import ./places
import ./requests { Refusal }

pub data Output {
  file: cli.Setting?,  // save the report to FILE, outside FOLDER, instead of printing it
} where file?.text() != "", "--output can't be empty"

pub Output is cli.Cli { file as "--output FILE" }

// Fails with a Refusal if what `fill` adds can't be saved, or if that would change the `reviewed`
// folder, whose scan is `found`.
pub fn Output.send(
  self,
  reviewed: Path,
  found: Evidence,
  fill: fn(fn([u8]) fails io.Error) fails io.Error,
) {
  // The path that's saved to is one that was found not to clash with the folder.
  claim before save(saved, _) {
    last places.locate(located, folder) returned place
      and (located, folder) == (saved, reviewed)
      and place.clash_with(found) is none
  }

  // With a FILE, nothing is printed, and the call fails just if nothing was saved.
  claim if @file is none {
    save never called
  } else {
    io.with_stdout never called and succeeds == (save returned _)
  }

  file = @file else return io.with_stdout(fill)
  path: Path = "{file.setting()}"
  {
    if places.locate(path, reviewed).clash_with(found) is some(clash) {
      fail Refusal("--output", file.text(), clash.reason)
    }

    save(path, fill)
  } catch io.Error(cause) {
    fail Refusal("--output", file.text(), "{cause.reason}")
  }
}

// Replaces the file all at once. Unlike `io.save_with`, it never fails after the old one is gone.
pub fn save(path: Path, fill: fn(fn([u8]) fails io.Error) fails io.Error) {
  claim succeeds == (file_changes.save_by_writer returned _)
  claim before file_changes.save_by_writer(replaced, _, _) { replaced == path }

  file_changes.save_by_writer(path, durable: false, draft => {
    fill(bytes => draft.add(bytes))
    draft.sync()
  })

  io.sync_parent(path) catch e {
    Log.line("timeline: the report was saved, but a power cut may undo that: {e.reason}")
  }
}
