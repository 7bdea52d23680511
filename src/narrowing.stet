// Decides which of a review's files and events a report shows.
import ./evidence { File }
import ./refusals { Refusal }
import ./requests { Request }
import ./review { Event, Review }
import ./times { Span, Stamp }
import ./whens { Dated, NotFound, When }

// A bound as it was asked for, and as the evidence dates it.
pub data Bound { when: When, dated: Dated }

// `shown_as[i]` is the name that the review's file `i` is shown under, or none if it doesn't pass.
pub type Narrowing {
  pub readonly from: Bound?,
  pub readonly to: Bound?,
  pub readonly last: Span?,
  pub readonly shown_as: List<Str?>,
  pub readonly is_asked_for: Bool,
}
  claim @from is none or @last is none

spec fn asks_for(request: Request, file: File) -> Bool {
  request.passes(file.name) or any name in file.other_names { request.passes(name) }
}

// Whether the bounds could really have been at `start` and `end`, with `moment` between them.
spec fn could_hold(request: Request, review: Review, start: i128, moment: i128, end: i128) -> Bool {
  (if request.from is some(when) { when.could_be_at(review, start) and start <= moment })
    and (if request.to is some(when) { when.could_be_at(review, end) and moment <= end })
    and if request.last is some(span) { end - span <= moment }
}

spec fn is_bound_for(bound: Bound?, asked: When?, review: Review) -> Bool {
  when = asked else return bound is none
  bound is some(found) and when.means(review, found.dated) and when.is_at_face_value(review)
}

pub fn Narrowing.new(review: Review, request: Request) -> Narrowing {
  // No event of a file that was asked for is hidden if it could have happened within the bounds.
  claim every index, file in review.found.files, stamp: Stamp, start: i128, moment: i128, end: i128 {
    if review.event(index, stamp) returns known {
      if succeeds
          and asks_for(request, file)
          and review.could_be_at(file, stamp, moment)
          and could_hold(request, review, start, moment, end) {
        known is some(event) and result.shows(event)
      }
    }
  }

  // The bounds are those that were asked for, and neither is in doubt.
  claim if succeeds {
    is_bound_for(result.from, request.from, review)
      and is_bound_for(result.to, request.to, review)
      and result.last == request.last
  }

  // Just the files that were asked for have a name to be shown under.
  claim if succeeds {
    result.shown_as.size == review.found.files.size and every index, file in review.found.files {
      (result.shown_as[index] is not none) == asks_for(request, file)
    }
  }

  for name in request.only + request.skip {
    if not review.found.came_across(name) { fail NotFound { name } }
  }

  from = request.from.map(when => bound_at(review, "--from", when))
  to = request.to.map(when => bound_at(review, "--to", when))
  if (from, to) is (some(start), some(end)) and end.dated.window().precedes(start.dated.window()) {
    fail Refusal { message: "--from is certainly after --to" }
  }

  var shown_as = List<Str?>()
  for file in review.found.files { shown_as.push(first_passing(file, request)) }

  Narrowing { from, to, last: request.last, shown_as, is_asked_for: request != Request {} }
}

fn bound_at(review: Review, option: Str, when: When) -> Bound {
  found = when.look_up(review)
  if found is some(dated) and dated.doubt() is none { return Bound { when, dated } }

  :event(subject) = when else panic("a moment is known, and never in doubt")
  reason = if found is none { "this birth time is unknown" } else { "this time is in doubt" }
  fail Refusal(option, "{subject.stamp.name}:{subject.name}", "{reason}, so it can't be a bound")
}

fn first_passing(file: File, request: Request) -> Str? {
  claim (result is not none) == asks_for(request, file)
  claim if result is some(name) { file.has_name(name) and request.passes(name) }

  if request.passes(file.name) { return file.name }
  try file.other_names.first_where(name => request.passes(name))
}

// The earliest that the lower bound could be, whether it's from --from or --last.
pub fn Narrowing.earliest(self) -> i128? {
  if @from is some(start) { return start.dated.window().earliest }
  (try @to).dated.window().earliest - (try @last)
}

// A time that's in doubt is judged at face value.
pub fn Narrowing.shows(self, event: Event) -> Bool {
  // Nothing is shown that's certainly outside a bound, or whose file doesn't pass.
  claim if result {
    @shown_as[event.file] is not none
      and (if @from is some(start) { not event.window.precedes(start.dated.window()) })
      and if @to is some(end) {
        not end.dated.window().precedes(event.window)
          and if @last is some(span) { event.window.latest + span >= end.dated.window().earliest }
      }
  }

  is_too_early = @earliest() is some(start) and event.window.latest < start
  is_too_late = @to is some(end) and end.dated.window().precedes(event.window)
  @shown_as[event.file] is not none and not is_too_early and not is_too_late
}

// `in_doubt` counts only those that are left out.
pub data Tally { left_out: Size, total: Size, in_doubt: Size }

pub fn Narrowing.tally(self, events: [Event]) -> Tally {
  // Each event is either shown or counted as left out.
  claim result.total == events.size
  claim events.filter(event => @shows(event)).size + result.left_out == result.total

  Tally {
    left_out: events.count(event => not @shows(event)),
    total: events.size,
    in_doubt: events.count(event => not @shows(event) and event.doubt is not none),
  }
}

// A file, and the name that it's shown under.
pub data Listed { file: read File, name: Str }

// The files that pass by name.
pub fn Narrowing.files(self, review: Review) -> List<Listed> { @files_where(review, _ => true) }

pub fn Narrowing.files_with_rows(self, review: Review, events: [Event]) -> List<Listed> {
  var has_row = List.filled(review.found.files.size, false)
  for event in events {
    if @shows(event) { has_row[event.file] = true }
  }

  @files_where(review, index => has_row[index])
}

fn Narrowing.files_where(self, review: Review, is_wanted: fn(Size) -> Bool) -> List<Listed> {
  var listed = List<Listed>()
  for index, file in review.found.files {
    if @shown_as[index] is some(name) and is_wanted(index) { listed.push(Listed { file, name }) }
  }

  listed
}
