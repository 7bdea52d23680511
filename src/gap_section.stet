// Words the report's list of gaps in the evidence, one kind at a time.
import ./evidence { Evidence, File }
import ./gaps
import ./names
import ./narrowing { Listed, Narrowing }
import ./review { Review }
import ./times
import ./wording { label_as }

pub fn lines(review: Review, narrowed: Narrowing) -> List<Text> {
  passing = narrowed.files(review)
  describe_unread(review.found)
    + describe_unused_stat(review.found)
    + describe_unknown_births(review.found, passing)
    + passing.filter_map(listed => describe_links_elsewhere(listed.file, listed.name))
    + describe_removals(review, narrowed)
}

// These are listed however the report is narrowed.
fn describe_unread(found: Evidence) -> List<Text> {
  found.unread.map(unread => "{names.show(unread.name)} couldn't be read: {unread.reason}.")
}

fn describe_unused_stat(found: Evidence) -> List<Text> {
  if not found.is_stat_inside { return [] }

  [
    "stat wasn't run, because the one that PATH leads to is inside the folder. Birth times that"
      + " only it can give are unknown.",
  ]
}

fn describe_unknown_births(found: Evidence, passing: [Listed]) -> List<Text> {
  if found.files.all(file => file.birth is not :at(_)) {
    return ["Every birth time is unknown, so a copy that preserved times may go unnoticed."]
  }

  passing.filter_map(listed => describe_unknown_birth(listed.file, listed.name))
}

fn describe_unknown_birth(file: File, name: Str) -> Text? {
  reason = match file.birth {
    :at(_) => return none
    :not_recorded => "the system has none for it"
    :unavailable => "neither the system nor stat could be asked"
  }

  "{label_as(file, name)} has an unknown birth time: {reason}."
}

fn describe_links_elsewhere(file: File, name: Str) -> Text? {
  missing = gaps.links_elsewhere(file)
  if missing == 0 { return none }

  links = missing.with_noun("hard link", "hard links")
  "{label_as(file, name)} has {links} elsewhere, through which it may have been changed."
}

fn describe_removals(review: Review, narrowed: Narrowing) -> List<Text> {
  var described = List<Text>()
  for event in gaps.unexplained_modifications(review) {
    name = narrowed.shown_as[event.file] else continue
    (folder, at) = (label_as(review.found.files[event.file], name), times.show(event.at))
    described.push("{folder} was modified at {at}, but nothing in it was born or changed then.")
    described.push("  An entry may have been removed, or renamed and then changed again.")
  }

  described
}
