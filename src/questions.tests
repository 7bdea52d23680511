import ./clocks { Grid, Tick }
import ./evidence { File }
import ./samples { at_second, file, night, review_of }

fn job() -> List<File> {
  [
    File { ..file("in", night, at_second(1), at_second(1)), other_names: ["link"] },
    file("out", at_second(1) + 1_000, at_second(5), at_second(9)),
    file("copy", at_second(3), at_second(-60), at_second(3)),
    file("unborn", none, at_second(7), at_second(7)),
    File { ..file("busy", night, at_second(8), at_second(8)), disturbance: :vanished },
  ]
}

fn answer(first: Str, second: Str, files: [File] = job()) -> Answer {
  (some(one), some(other)) = (When.parse(first), When.parse(second)) else panic("a typo")
  ask(review_of(files), one, other)
}

test "each verdict" {
  expect answer("born:in", "born:out").verdict == :ordered(:earlier)
  expect answer("modified:unborn", "modified:link").verdict == :ordered(:later)
  expect answer("modified:in", "born:out").verdict == :ordered(:tied)
  expect answer("born:in", "born:link").verdict == :same_event
  expect answer("born:unborn", "born:in").verdict == :birth_unknown
  expect answer("modified:copy", "born:in").verdict == :in_doubt(:earlier)
  expect answer("modified:busy", "born:in").verdict == :in_doubt(:later)
  expect answer("born:in", "born:typo") fails whens.NotFound { name: "typo" }
}

test "each caution" {
  expect answer("born:in", "modified:in").cautions.is_empty()
  expect answer("modified:out", "born:copy").cautions
    == [:may_have_been_set(1), :may_date_a_copy(2)]

  remote = file("remote", night, night, night, device: 2)
  expect answer("born:in", "born:remote", job() + [remote]).cautions == [:different_disks]

  reversed = file("reversed", at_second(5), night, night)
  expect answer("born:in", "born:out", job() + [reversed]).cautions == [:clock_went_back(5)]
}

test "a moment is put in order only if all of it is clear of the event's margin" {
  // The event's window runs from .123456789 through .143456790.
  files = [file("in", night, night, night)]
  (fraction, order, reversed) = each(
    (".123456788", Order.earlier, Order.later),
    (".122", Order.earlier, Order.later),
    (".12345678", Order.tied, Order.tied),
    (".123456789", Order.tied, Order.tied),
    ("", Order.tied, Order.tied),
    (".143", Order.tied, Order.tied),
    (".143456790", Order.tied, Order.tied),
    (".143456791", Order.later, Order.earlier),
  )
  moment = "at:2027-01-05T03:00:00{fraction}+01:00"
  expect answer(moment, "born:in", files).verdict == :ordered(order)
  expect answer("born:in", moment, files).verdict == :ordered(reversed)
}

test "beside a moment, an event keeps its doubts and cautions" {
  moment = "at:2030-01-01T00:00:00Z"
  expect answer("modified:copy", moment).verdict == :in_doubt(:earlier)
  expect answer(moment, "born:busy").verdict == :in_doubt(:later)
  expect answer(moment, "born:unborn").verdict == :birth_unknown
  expect answer(moment, "born:unborn").cautions == [:log_clock]
  expect answer(moment, "modified:out").cautions == [:may_have_been_set(1), :log_clock]
  expect answer("born:copy", moment).cautions == [:may_date_a_copy(2), :log_clock]
}

type Halves = Int where 0 <= it <= 2

// What a disk of its own keeps of a write at `moment`. Its clock is also `behind` half ticks.
fn recorded(name: Str, device: Int, moment: i128, tick: Tick, behind: Halves, grid: Grid) -> File {
  reading = moment - moment % tick.nanos - behind * tick.nanos / 2
  stored = reading - reading % grid.nanos
  file(name, stored, stored, stored, device)
}

test "a yes or a no is right about what really happened, on any two of Linux's disks" (
  offsets: [u8; 2],
  behind: [Halves; 2],
  grids: [Grid; 2],
) {
  tick = each(Tick.hz_100, Tick.hz_250, Tick.hz_1000)
  unit = each(700_001, 7_000_001, 700_000_001)
  moments = offsets.map(offset => i128(offset) * unit + night)
  files = [
    recorded("a", 1, moments[0], tick, behind[0], grids[0]),
    recorded("b", 2, moments[1], tick, behind[1], grids[1]),
  ]

  verdict = answer("born:a", "modified:b", files).verdict
  if verdict == :ordered(:earlier) { expect moments[0] < moments[1] }
  if verdict == :ordered(:later) { expect moments[0] > moments[1] }

  // Two times on FAT's grid are separate from three of its units apart.
  if moments[1] - moments[0] > 6_020_000_000 { expect verdict == :ordered(:earlier) }
}

test "two ticks of a Windows file server are a tie, though too few times show its tick" {
  early = night - night % 100
  late = early + 2 * Tick.hz_64.nanos
  files = [file("a", early, early, early), file("b", late, late, late)]
  expect answer("born:a", "born:b", files).verdict == :ordered(:tied)
}
