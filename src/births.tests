const id = FileId { device: 1, inode: 7 }

fn status_at(changed: Instant) -> Status {
  Status { id, kind: :file, size: 0, links: 1, modified: 0, changed }
}

fn births_from(readings: [Reading]) -> Births {
  var births = Births()
  for reading in readings { births.record(id, reading) }
  births
}

test "a birth time goes to the sightings from its own file's life, and to no others" {
  births =
    births_from([Reading { birth: :at(10), changed: 20 }, Reading { birth: :at(30), changed: 40 }])

  expect births.of(status_at(each(10, 15, 20))) == :at(10)
  expect births.of(status_at(each(30, 35, 40))) == :at(30)
  expect births.of(status_at(each(9, 21, 29, 41))) == :unavailable
}

test "a file that held still gets its answer, however odd" {
  birth = each(Birth.at(50), Birth.not_recorded)
  expect births_from([Reading { birth, changed: 20 }]).of(status_at(20)) == birth
}

test "a birth time is remembered only until the file changes" {
  births = births_from([Reading { birth: :at(1), changed: 9 }])
  expect births.is_current(status_at(9))
  expect not births.is_current(status_at(10))
  expect not Births().is_current(status_at(9))
}
