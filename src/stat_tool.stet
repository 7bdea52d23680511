// Asks the `stat` program for birth times, which it can learn without opening a file.
import cores
import exec
import system { Disk }
import unix { FileInfo }
import ./births { Births, Reading }
import ./evidence { FileId, Sighting }
import ./inside { Location }
import ./times { Instant }

// Linux allows at least 128 KiB for a command's arguments and environment together.
const batch_bytes = 64_000
const pointer_bytes = 8

const max_path_bytes = 4_095  // Linux refuses a longer path.
const batches_at_once = 4

// The uses of `stat` during one scan of `folder`.
pub type StatTool {
  folder: Path,
  pub readonly was_inside: Bool,  // whether it was ever passed over for being inside the folder
}

pub fn StatTool.new(take folder: Path) -> StatTool { StatTool { folder, was_inside: false } }

// Asks about the sightings that `known` has nothing current for. Learns nothing if `stat` is
// missing. It goes by name, and by now a name may lead to another file, so each answer says which
// file it's about.
pub fn StatTool.learn_births(edit self, sightings: [Sighting], edit known: Births) {
  top = exec.path_argument(@folder)
  all = batches(top, sightings, known)
  if all.is_empty() { return }

  under_review = Set.of(sightings.map(sighting => sighting.status.id))
  shares = all.chunks(all.size.ceil_div(batches_at_once)).list()
  replies = cores.map(shares, share => {
    share.map(batch => {
      ask(batch.map(index => "{top}/{sightings[index].name}"), @folder, under_review)
    })
  })

  for share in replies {
    for reply in share {
      if reply.program == :inside { @was_inside = true }
      for (id, reading) in reply.readings { known.record(id, reading) }
    }
  }
}

// The positions of the sightings to ask about, in groups that each fit in a command.
fn batches(top: Str, sightings: [Sighting], known: Births) -> List<List<Size>> {
  var groups = List<List<Size>>(), room = 0
  for index, sighting in sightings {
    if known.is_current(sighting.status) { continue }

    path_bytes = system.raw_name_bytes("{top}/{sighting.name}").size
    if path_bytes > max_path_bytes { continue }

    size = path_bytes + 1 + pointer_bytes
    if size > room {
      groups.push([])
      room = batch_bytes
    }

    groups[groups.size - 1].push(index)
    room -= size
  }

  groups
}

// Where the `stat` that would be run is. It's `unknown` if it's missing or can't be examined.
pub type Whereabouts = inside | outside | unknown

fn find_stat(folder: Path, under_review: Set<FileId>) -> Whereabouts {
  program = first_on_path() else return :unknown
  (:ok(file), :ok(path), :ok(top)) = (
    FileInfo.stat(:path(program), follow: true),
    Disk.real_path(program),
    Disk.real_path(folder),
  ) else return :unknown
  location = Location { id: evidence.id_of(file), path }
  if location.is_inside(top, id => under_review.has(id)) { :inside } else { :outside }
}

// Searches as `exec.run` does. `exec.which("stat")` would also try PATH's relative entries.
fn first_on_path() -> Path? {
  search = if Env.get("PATH") is some(set) and set != "" { set } else { "/usr/bin:/bin" }
  for entry in search.split_settings(":") {
    if entry.starts_with("/") and exec.which("{entry}/stat") is some(program) { return program }
  }

  none
}

pub data Reply { program: Whereabouts, readings: List<(FileId, Reading)> = [] }

// Without -L, `stat` describes a link and not its target. It exits with 1 if any path is gone, but
// its answers for the others are still good.
pub fn ask(paths: [Text], folder: Path, under_review: Set<FileId>) -> Reply {
  // The job may still be changing its folder, so `stat` is looked up again before every run.
  claim before exec.run(_, _, _, _, _, _) { last find_stat(folder, under_review) returned :outside }

  program = find_stat(folder, under_review)
  if program != :outside { return Reply { program } }

  command: Command = "stat --format=%d:%i:%.9Z:%.9W -- {exec.any_argument(paths)}"
  start = exec.Start {
    error: :discard,
    settings: [
      exec.EnvVar { name: "LC_ALL", value: "C" },  // for the decimal point
      exec.unset("LD_*"),                          // These could have it load the job's libraries.
    ],
    has_side_effects: false,
  }

  ran = exec.run(command, start, timeout: 1m) catch e { e.result }
  lines = ran.unchecked_output.utf8_lossy().lines()
  Reply { program, readings: lines.filter_map(line => parse_answer(line)) }
}

fn parse_answer(answer: Str) -> (FileId, Reading)? {
  [device, inode, changed, born] = answer.split(':').list() else return none

  // The system's numbers are unsigned, and Metadata keeps their bits in an Int.
  id = FileId { device: Int.wrap(try device.to_u64()), inode: Int.wrap(try inode.to_u64()) }
  birth = evidence.birth_from(try parse_time(born))
  (id, Reading { birth, changed: try parse_time(changed) })
}

// Reads seconds with exactly nine decimal places, so an answer that was cut short is refused.
fn parse_time(text: Str) -> Instant? {
  (whole, some(fraction)) = text.trim_prefix("-").cut('.') else return none
  if fraction.size != 9 { return none }

  nanos = i128(try whole.to_u64()) * times.second + i128(try fraction.to_u64())
  Instant.of(if text.starts_with("-") { -nanos } else { nanos })
}
