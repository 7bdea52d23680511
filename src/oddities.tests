import system
import ./clocks { Grid, Tick }
import ./samples { at_second, file, night }

fn oddities_of(subject: File) -> List<Oddity> {
  clock = clocks.estimate([subject, file("other", night, night, night)])[1]
  find(subject, clock, at_second(1_000)).map(finding => finding.oddity)
}

test "every oddity has one section of the report" (oddity: Oddity) {
  expect all.count(listed => listed == oddity) == 1
}

test "writing, and a later change of mode, are ordinary" {
  expect oddities_of(file("a", night, at_second(5), at_second(9))).is_empty()
}

test "each contradiction is called altered" {
  expect oddities_of(file("a", at_second(5), night, at_second(5)))
    == [:altered(:modified_before_born)]
  expect oddities_of(file("a", night, at_second(5), night)) == [:altered(:modified_after_changed)]
  expect oddities_of(file("a", none, at_second(5_000), night))
    == [:altered(:modified_after_changed)]
  expect oddities_of(file("a", at_second(5), night, night)) == [
    :altered(:modified_before_born),
    :altered(:changed_before_born),
    :altered(:changed_before_born),
  ]
}

test "only a device is excused for what a write to a terminal does" (kind: system.FileKind) {
  whole = night - night % second
  (made, reversal, excuse) = each<(File, Reversal, Excuse?)>(
    (file("a", night, whole + 9 * second, night), :modified_after_changed, :not_a_change),
    (file("a", none, at_second(5_000), night), :modified_after_changed, :not_a_change),
    (file("a", night, whole, night), :modified_before_born, :cut_to_second),
    (file("a", night, whole + 1, night), :modified_before_born, none),
    (file("a", night, whole - second, night), :modified_before_born, none),
  )
  var subject = made
  subject.status.kind = kind
  expected: Oddity = if kind is :char_device | :block_device and excuse is some(allowed) {
    :terminal_write(allowed)
  } else {
    :altered(reversal)
  }

  expect oddities_of(subject) == [expected]
}

test "a contradiction has to be larger than the clock's coarseness" {
  expect oddities_of(file("a", night + 20 * millisecond, night, at_second(1))).is_empty()
  expect oddities_of(file("a", night + 21 * millisecond, night, at_second(1)))
    == [:altered(:modified_before_born)]
}

test "without a birth time, a copy that preserved times looks ordinary" {
  expect oddities_of(file("a", none, at_second(-9_000), night)).is_empty()
}

test "a future time or an exact second is odd, but isn't called altered" {
  ahead = at_second(2_000)
  expect oddities_of(file("a", night, ahead, ahead)) == [:in_future, :in_future]
  expect oddities_of(file("a", none, 60 * second, night)) == [:whole_second]
  expect oddities_of(file("a", none, 60 * second, 60 * second)).is_empty()
  expect not Oddity.in_future.is_altered() and not Oddity.whole_second.is_altered()
}

test "a file that changed during the scan isn't judged" {
  expect oddities_of(File { ..file("a", night, at_second(5), night), disturbance: :vanished })
    .is_empty()
}

test "a write that was rounded up to FAT's grid, past the file's last change, is ordinary" {
  even = night - night % (2 * second)
  subject = file("a", even + 10 * millisecond, even + 2 * second, even + 20 * millisecond)
  expect find(subject, clocks.estimate([subject])[1], at_second(9)).is_empty()
}

// What a disk stores for something that happened at `moment`.
fn stored(moment: Instant, tick: Tick, grid: Grid, rounds_up: Bool) -> Instant {
  reading = moment - moment % tick.nanos
  below = reading - reading % grid.nanos
  if rounds_up and grid == :two_seconds and below < reading { below + grid.nanos } else { below }
}

test "no ordinary job is called altered, on any disk, with the clock estimated from its files" (
  lives: List<(u32, u32, u32)>,
  tick: Tick,
  grids: [Grid; 3],
  rounds_up: Bool,
) {
  files = lives.map(((until_birth, until_write, until_change)) => {
    birth = i128(night) + until_birth
    file(
      "a",
      stored(birth, tick, grids[0], rounds_up),
      stored(birth + until_write, tick, grids[1], rounds_up),
      stored(birth + until_write + until_change, tick, grids[2], rounds_up),
    )
  })

  estimated = clocks.estimate(files)
  for subject in files {
    expect find(subject, estimated[1], at_second(1_000))
      .all(finding => not finding.oddity.is_altered())
  }
}
