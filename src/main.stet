// timeline show FOLDER
import cli
import io
import ./report
import ./review { Review }
import ./scan

// Reconstructs the order of events in a failed job's folder from its files' timestamps.
type Command =
  | show(folder: cli.File)  // lay out the timeline

Command is cli.Cli

const incomplete: u8 = 1
const trouble: u8 = 2

fn show(folder: Path) -> u8 {
  review = Review(scan.scan(folder))
  io.with_stdout(add => report.write(review, line => add("{line}\n")))
  if review.found.unread.is_empty() { 0 } else { incomplete }
}

fn main() -> u8 {
  command = cli.read<Command>("timeline") catch e { return cli.report(e) }
  match command {
    :show(folder) => show(folder.path())
  } catch e {
    io.report(trouble, "timeline: {e}")
  }
}
