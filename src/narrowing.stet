// Decides which of a review's files and events a report shows.
import ./evidence { File }
import ./requests { Refusal, Request }
import ./review { Event, Review }
import ./times { Span }
import ./whens { Dated, NotFound, When }

// A bound as it was asked for, and as the evidence dates it.
pub data Bound { when: When, dated: Dated }

// `shown_as[i]` is the name that the review's file `i` is shown under, or none if it doesn't pass.
pub type Narrowing {
  pub readonly from: Bound?,
  pub readonly to: Bound?,
  pub readonly last: Span?,
  pub readonly shown_as: List<Str?>,
  pub readonly is_asked_for: Bool,
}

pub fn Narrowing.new(review: Review, request: Request) -> Narrowing {
  for name in request.only + request.skip {
    if not review.found.came_across(name) { fail NotFound { name } }
  }

  from = request.from.map(when => bound_at(review, "--from", when))
  to = request.to.map(when => bound_at(review, "--to", when))
  if (from, to) is (some(start), some(end)) and end.dated.window().precedes(start.dated.window()) {
    fail Refusal { message: "--from is certainly after --to" }
  }

  var shown_as = List<Str?>()
  for file in review.found.files { shown_as.push(first_passing(file, request)) }

  Narrowing { from, to, last: request.last, shown_as, is_asked_for: request != Request {} }
}

fn bound_at(review: Review, option: Str, when: When) -> Bound {
  found = when.look_up(review)
  if found is some(dated) and dated.doubt() is none { return Bound { when, dated } }

  :event(subject) = when else panic("a moment is known, and never in doubt")
  reason = if found is none { "this birth time is unknown" } else { "this time is in doubt" }
  fail Refusal(option, "{subject.stamp.name}:{subject.name}", "{reason}, so it can't be a bound")
}

fn first_passing(file: File, request: Request) -> Str? {
  if request.passes(file.name) { return file.name }
  try file.other_names.first_where(name => request.passes(name))
}

// The earliest that the lower bound could be, whether it's from --from or --last.
pub fn Narrowing.earliest(self) -> i128? {
  if @from is some(start) { return start.dated.window().earliest }
  (try @to).dated.window().earliest - (try @last)
}

// A time that's in doubt is judged at face value.
pub fn Narrowing.shows(self, event: Event) -> Bool {
  is_too_early = @earliest() is some(start) and event.window.latest < start
  is_too_late = @to is some(end) and end.dated.window().precedes(event.window)
  @shown_as[event.file] is not none and not is_too_early and not is_too_late
}

// `in_doubt` counts only those that are left out.
pub data Tally { left_out: Size, total: Size, in_doubt: Size }

pub fn Narrowing.tally(self, events: [Event]) -> Tally {
  Tally {
    left_out: events.count(event => not @shows(event)),
    total: events.size,
    in_doubt: events.count(event => not @shows(event) and event.doubt is not none),
  }
}

// A file, and the name that it's shown under.
pub data Listed { file: read File, name: Str }

// The files that pass by name.
pub fn Narrowing.files(self, review: Review) -> List<Listed> { @files_where(review, _ => true) }

pub fn Narrowing.files_with_rows(self, review: Review, events: [Event]) -> List<Listed> {
  var has_row = List.filled(review.found.files.size, false)
  for event in events {
    if @shows(event) { has_row[event.file] = true }
  }

  @files_where(review, index => has_row[index])
}

fn Narrowing.files_where(self, review: Review, is_wanted: fn(Size) -> Bool) -> List<Listed> {
  var listed = List<Listed>()
  for index, file in review.found.files {
    if @shown_as[index] is some(name) and is_wanted(index) { listed.push(Listed { file, name }) }
  }

  listed
}
