// Words what both `show` and `before` say about a file.
import system
import ./evidence { File }
import ./names
import ./oddities { Oddity }
import ./reversals { Reversal }
import ./review { Doubt, Review }
import ./times { Stamp }

pub fn describe_doubt(doubt: Doubt) -> Text {
  match doubt {
    :disturbed => "changed during the scan"
    :odd(oddity) => "{if oddity.is_altered() { "altered" } else { "doubtful" }}: {oddity.title()}"
  }
}

// Returns all of the file's times, and what's wrong with them.
pub fn describe_evidence(oddity: Oddity, file: File, review: Review) -> List<Text> {
  var lines = Stamp.all.map(stamp => {
    "{stamp.name.pad_end(8)}  {file.time(stamp).map(at => times.show(at)) else "unknown"}"
  })

  lines.push(match oddity {
    :altered(reversal) => describe_reversal(file, reversal)
    :terminal_write(excuse) => describe_reversal(file, excuse.reversal)
    :in_future => "The scan ended at {times.show(review.found.period.ended)}."
    :whole_second =>
      "The modification time has no fraction of a second, though the change time does."
  })

  lines
}

fn describe_reversal(file: File, reversal: Reversal) -> Text {
  (earlier, later) = (reversal.earlier, reversal.later)
  (some(from), some(to)) =
    (file.time(earlier), file.time(later)) else panic("only known times contradict each other")
  "It was {earlier.name} {times.show_span(to - from)} before it was {later.name}, which is more"
    + " than the clock's coarseness explains."
}

// To the reviewer, a walk is called a look.
pub fn describe_disturbance(file: File, name: Str) -> Text? {
  what = match try file.disturbance {
    :differs(later) =>
      "was seen again with size {later.size}, modified {times.show(later.modified)}"
        + ", changed {times.show(later.changed)}"
    :names_differ => "was found under different names by the second look"
    :appeared => "was found only by the second look"
    :vanished => "wasn't found by the second look"
    :changed_after_start => "has a change time that may fall within the scan"
  }

  "{label_as(file, name)} {what}"
}

// The names of a file that didn't hold still needn't be hard links.
pub fn describe_other_names(file: File, name: Str) -> Text? {
  if file.other_names.is_empty() { return none }

  others = file.names().filter(other => other != name).map(other => names.show(other)).join(", ")
  if file.disturbance is none { return "{label_as(file, name)} is also {others}" }
  "{label_as(file, name)} was also seen as {others}: a hard link, a rename, or a new file that got its inode"
}

table suffix(kind: system.FileKind) -> Str {
  :file                         => ""
  :folder                       => "/"
  :link                         => " (symbolic link)"
  :pipe                         => " (pipe)"
  :socket                       => " (socket)"
  :char_device or :block_device => " (device)"
  :unknown                      => " (unknown kind)"
}

pub fn label(file: File) -> Text { label_as(file, file.name) }

pub fn label_as(file: File, name: Str) -> Text { names.show(name) + suffix(file.status.kind) }
