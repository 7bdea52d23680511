// Lemmas about `combine` and the list that it returns.
part of combining

proof fn merger_has_names(id: FileId, merged: File?, walk: [Sighting]) {
  require is_merger(merged, of_file(walk, id))
  claim if merged is some(file) { file.status.id == id }
  claim every name: Name {
    (merged is some(file) and file.has_name(name)) == saw(walk, id, name)
  }
}

proof fn confirmed_is_true(
  id: FileId,
  file: File,
  again: File?,
  confirmed: File,
  first: [Sighting],
  second: [Sighting],
  period: Period,
) {
  require is_merger(file, of_file(first, id)) and is_merger(again, of_file(second, id))
  require is_confirmation(confirmed, file, again, period)
  claim confirmed.status.id == id and is_true_to(confirmed, first, second, period)

  merger_has_names(id, file, first)
  merger_has_names(id, again, second)
}

proof fn appeared_is_true(
  id: FileId,
  file: File,
  first: [Sighting],
  second: [Sighting],
  period: Period,
) {
  require is_merger(none, of_file(first, id)) and is_merger(file, of_file(second, id))
  claim file.status.id == id
  claim is_true_to(File { ..file, disturbance: :appeared }, first, second, period)

  merger_has_names(id, none, first)
}

proof fn unmarked_is_as_seen(file: File, first: [Sighting], second: [Sighting], period: Period) {
  require is_true_to(file, first, second, period) and file.disturbance is none
  claim is_as_seen(file, first, period) and is_as_seen(file, second, period)

  id = file.status.id
  saw_is_named(first, id)
  saw_is_named(second, id)
}

proof fn saw_is_named(walk: [Sighting], id: FileId) {
  claim every name: Name {
    saw(walk, id, name) == of_file(walk, id).map(seen => seen.name).has(name)
  }
}

pub proof fn nothing_is_hidden(
  files: [File],
  first: [Sighting],
  second: [Sighting],
  period: Period,
) {
  require accounts_for(files, first, second, period)
  claim hides_nothing(files, first, period) and hides_nothing(files, second, period)

  prove every file in files {
    if file.disturbance is none {
      is_as_seen(file, first, period) and is_as_seen(file, second, period)
    }
  } by {
    unmarked_is_as_seen(file, first, second, period)
  }
}
