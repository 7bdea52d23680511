// Asks the `stat` program for birth times, which it can learn without opening a file.
import exec
import ./evidence { Birth, FileId, Sighting }
import ./names
import ./times { Instant }

// Linux allows at least 128 KiB for a command's arguments and environment together.
const batch_bytes = 64_000
const pointer_bytes = 8

// Answers are keyed by id and change time. `stat` goes by name, and by now the name may lead to
// another file, even one with the same inode number.
type Answers = Map<(FileId, Instant), Birth>

// A birth time stays unavailable if `stat` is missing, or has no answer for that file.
pub fn fill_in_births(folder: Path, edit sightings: [Sighting]) {
  claim evidence.differ_only_in_births(old sightings, sightings)

  var answers = Answers(), batch = List<Path>(), bytes = 0
  for sighting in sightings {
    if sighting.birth is not :unavailable { continue }

    path = path_of(folder, sighting.name)
    size = exec.path_argument(path).size + 1 + pointer_bytes
    if bytes + size > batch_bytes {
      ask(replace(edit batch, []), edit answers)
      bytes = 0
    }

    batch.push(path)
    bytes += size
  }

  ask(batch, edit answers)
  for edit sighting in sightings {
    if answers.get((sighting.status.id, sighting.status.changed)) is some(birth) {
      sighting.birth = birth
    }
  }
}

fn path_of(folder: Path, name: Str) -> Path {
  if name == names.top { return "{folder}/." }
  folder.inside(name) else panic("a walk gives only names inside its folder")
}

// Without -L, `stat` describes a link and not its target. It exits with 1 if any path is gone, but
// its answers for the others are still good.
fn ask(paths: [Path], edit answers: Answers) {
  if paths.is_empty() { return }

  command: Command = "stat --format=%d:%i:%.9Z:%.9W -- {exec.any_argument(paths)}"
  start = exec.Start {
    error: :discard,
    settings: [exec.EnvVar { name: "LC_ALL", value: "C" }],  // for the decimal point
    has_side_effects: false,
  }

  ran = exec.run(command, start, timeout: 1m) catch e { e.result }
  for answer in ran.unchecked_output.utf8_lossy().lines() {
    if parse_answer(answer) is some((key, birth)) { answers[key] = birth }
  }
}

fn parse_answer(answer: Str) -> ((FileId, Instant), Birth)? {
  [device, inode, changed, born] = answer.split(':').list() else return none

  // The system's numbers are unsigned, and Metadata keeps their bits in an Int.
  id = FileId { device: Int.wrap(try device.to_u64()), inode: Int.wrap(try inode.to_u64()) }
  ((id, try parse_time(changed)), evidence.birth_from(try parse_time(born)))
}

// Reads seconds with exactly nine decimal places, so an answer that was cut short is refused.
fn parse_time(text: Str) -> Instant? {
  (whole, some(fraction)) = text.trim_prefix("-").cut('.') else return none
  if fraction.size != 9 { return none }

  nanos = i128(try whole.to_u64()) * times.second + i128(try fraction.to_u64())
  Instant.of(if text.starts_with("-") { -nanos } else { nanos })
}
