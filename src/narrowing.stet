// Decides which of a review's files and events a report shows.
import ./evidence { File }
import ./requests { Request }
import ./review { Event, Review }
import ./whens { NotFound }

// `shown_as[i]` is the name that the review's file `i` is shown under, or none if it doesn't pass.
pub type Narrowing { pub readonly shown_as: List<Str?>, pub readonly is_asked_for: Bool }

pub fn Narrowing.new(review: Review, request: Request) -> Narrowing {
  for name in request.only + request.skip {
    if not review.found.came_across(name) { fail NotFound { name } }
  }

  var shown_as = List<Str?>()
  for file in review.found.files { shown_as.push(first_passing(file, request)) }

  Narrowing { shown_as, is_asked_for: request != Request {} }
}

fn first_passing(file: File, request: Request) -> Str? {
  if request.passes(file.name) { return file.name }
  try file.other_names.first_where(name => request.passes(name))
}

pub fn Narrowing.shows(self, event: Event) -> Bool { @shown_as[event.file] is not none }

// `in_doubt` counts only those that are left out.
pub data Tally { left_out: Size, total: Size, in_doubt: Size }

pub fn Narrowing.tally(self, events: [Event]) -> Tally {
  Tally {
    left_out: events.count(event => not @shows(event)),
    total: events.size,
    in_doubt: events.count(event => not @shows(event) and event.doubt is not none),
  }
}

// A file, and the name that it's shown under.
pub data Listed { file: read File, name: Str }

// The files that pass by name.
pub fn Narrowing.files(self, review: Review) -> List<Listed> {
  var listed = List<Listed>()
  for index, file in review.found.files {
    if @shown_as[index] is some(name) { listed.push(Listed { file, name }) }
  }

  listed
}
