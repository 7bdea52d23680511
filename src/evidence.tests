type Few = Int where 0 <= it <= 2

test "each file appears once, with all of its names" (ids: List<(Few, Few)>) {
  sightings = List.filled_by(ids.size, index => Sighting {
    name: "name{index}",
    status: Status {
      id: FileId { device: ids[index].0, inode: ids[index].1 },
      kind: :file,
      links: 1,
      modified: 0,
      changed: 0,
    },
  })

  files = files_from(sightings)
  expect files.size == Set.of(ids).size
  for file in files {
    its_own = sightings.filter(sighting => sighting.status.id == file.status.id)
    expect its_own.map(sighting => sighting.name) == [file.name] + file.other_names
  }
}
