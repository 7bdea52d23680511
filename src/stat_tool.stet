// Asks the `stat` program for birth times, which it can learn without opening a file.
import cores
import exec
import system
import ./births { Births, Reading }
import ./evidence { FileId, Sighting }
import ./times { Instant }

// Linux allows at least 128 KiB for a command's arguments and environment together.
const batch_bytes = 64_000
const pointer_bytes = 8

const max_path_bytes = 4_095  // Linux refuses a longer path.
const batches_at_once = 4

// Asks about the sightings that `known` has nothing current for. Learns nothing if `stat` is
// missing. It goes by name, and by now a name may lead to another file, so each answer says which
// file it's about.
pub fn learn_births(folder: Path, sightings: [Sighting], edit known: Births) {
  top = exec.path_argument(folder)
  all = batches(top, sightings, known)
  if all.is_empty() { return }

  shares = all.chunks(all.size.ceil_div(batches_at_once)).list()
  replies = cores.map(shares, share => {
    share.flat_map(batch => ask(batch.map(index => "{top}/{sightings[index].name}")))
  })

  for reply in replies {
    for (id, reading) in reply { known.record(id, reading) }
  }
}

// The positions of the sightings to ask about, in groups that each fit in a command.
fn batches(top: Str, sightings: [Sighting], known: Births) -> List<List<Size>> {
  var groups = List<List<Size>>(), room = 0
  for index, sighting in sightings {
    if known.is_current(sighting.status) { continue }

    path_bytes = system.raw_name_bytes("{top}/{sighting.name}").size
    if path_bytes > max_path_bytes { continue }

    size = path_bytes + 1 + pointer_bytes
    if size > room {
      groups.push([])
      room = batch_bytes
    }

    groups[groups.size - 1].push(index)
    room -= size
  }

  groups
}

// Without -L, `stat` describes a link and not its target. It exits with 1 if any path is gone, but
// its answers for the others are still good.
fn ask(paths: [Text]) -> List<(FileId, Reading)> {
  command: Command = "stat --format=%d:%i:%.9Z:%.9W -- {exec.any_argument(paths)}"
  start = exec.Start {
    error: :discard,
    settings: [exec.EnvVar { name: "LC_ALL", value: "C" }],  // for the decimal point
    has_side_effects: false,
  }

  ran = exec.run(command, start, timeout: 1m) catch e { e.result }
  ran.unchecked_output.utf8_lossy().lines().filter_map(line => parse_answer(line))
}

fn parse_answer(answer: Str) -> (FileId, Reading)? {
  [device, inode, changed, born] = answer.split(':').list() else return none

  // The system's numbers are unsigned, and Metadata keeps their bits in an Int.
  id = FileId { device: Int.wrap(try device.to_u64()), inode: Int.wrap(try inode.to_u64()) }
  birth = evidence.birth_from(try parse_time(born))
  (id, Reading { birth, changed: try parse_time(changed) })
}

// Reads seconds with exactly nine decimal places, so an answer that was cut short is refused.
fn parse_time(text: Str) -> Instant? {
  (whole, some(fraction)) = text.trim_prefix("-").cut('.') else return none
  if fraction.size != 9 { return none }

  nanos = i128(try whole.to_u64()) * times.second + i128(try fraction.to_u64())
  Instant.of(if text.starts_with("-") { -nanos } else { nanos })
}
