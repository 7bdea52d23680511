// Answers whether one event preceded another.
import ./names { Name }
import ./review { Event, Review }
import ./times { Stamp }

// An event as the reviewer names it, such as modified:logs/run.log.
pub data Subject { stamp: Stamp, name: Name }

// The name is from the top of the folder, so one that starts with a slash is a mistake.
pub fn Subject.parse(typed: Str) -> Subject? {
  // The kind of time is the one that was typed, and the name is the rest.
  claim if result is some(subject) {
    typed.cut(':') is (word, some(name))
      and word == subject.stamp.name
      and subject.name == names.tidy(name)
  }

  (word, rest) = typed.cut(':')
  name = try rest
  if name.is_empty() or name.starts_with("/") { return none }
  Subject { stamp: try Stamp.from_name(word), name: names.tidy(name) }
}

pub type Order = earlier | later | tied

pub type Verdict = ordered(Order) | same_event | in_doubt(at_face_value: Order) | birth_unknown

// What a reviewer should know before relying on the order.
pub type Caution =
  | different_disks
  | clock_went_back(file: Size)    // This file was changed before it was born.
  | may_date_a_copy(file: Size)    // This file's birth and change may be those of a copy.
  | may_have_been_set(file: Size)  // This file was changed after it was modified.

// An event is none if it's a birth whose time is unknown.
pub data Answer { first: Event?, second: Event?, verdict: Verdict, cautions: List<Caution> }

pub data NotFound { name: Name }

// The position of the file that has this name. A name that passed from one file to another during
// the scan means the first.
pub spec fn position_of(review: Review, name: Str) -> Size? {
  review.found.files.find_where(file => file.has_name(name))
}

pub spec fn is_event_of(review: Review, subject: Subject, event: Event?) -> Bool {
  position_of(review, subject.name) is some(index) and event == review.event(index, subject.stamp)
}

// Whether the named event could really have happened at `moment`.
spec fn could_be_at(review: Review, subject: Subject, moment: i128) -> Bool {
  position_of(review, subject.name) is some(index)
    and review.could_be_at(review.found.files[index], subject.stamp, moment)
}

spec fn is_at_face_value(review: Review, subject: Subject) -> Bool {
  position_of(review, subject.name) is some(index)
    and review.is_at_face_value(review.found.files[index], subject.stamp)
}

pub fn ask(review: Review, first: Subject, second: Subject) -> Answer {
  claim fails
    == (position_of(review, first.name) is none or position_of(review, second.name) is none)

  // It judges the two events that were named, in that order.
  claim if succeeds {
    is_event_of(review, first, result.first)
      and is_event_of(review, second, result.second)
      and result.verdict == judge(result.first, result.second)
  }

  // An order that's given is the order in which the two really happened.
  claim every mine: i128, theirs: i128 {
    if succeeds and could_be_at(review, first, mine) and could_be_at(review, second, theirs) {
      (if result.verdict == :ordered(:earlier) { mine < theirs })
        and if result.verdict == :ordered(:later) { mine > theirs }
    }
  }

  // It never rests on an odd time, or on a file that changed during the scan.
  claim if succeeds and result.verdict is :ordered(_) {
    is_at_face_value(review, first) and is_at_face_value(review, second)
  }

  one = review.event(locate(review, first.name), first.stamp)
  other = review.event(locate(review, second.name), second.stamp)
  Answer {
    first: one,
    second: other,
    verdict: judge(one, other),
    cautions: if (one, other) is (some(a), some(b)) { cautions(review, a, b) } else { [] },
  }
}

fn locate(review: Review, name: Str) -> Size {
  review.found.files.find_where(file => file.name == name or file.other_names.has(name))
    else fail NotFound { name }
}

spec fn is_certainly_before(first: Event?, second: Event?) -> Bool {
  first is some(a)
    and second is some(b)
    and (a.file, a.stamp) != (b.file, b.stamp)
    and a.doubt is none
    and b.doubt is none
    and a.window.latest < b.window.earliest
}

fn judge(first: Event?, second: Event?) -> Verdict {
  claim (result == :ordered(:earlier)) == is_certainly_before(first, second)
  claim (result == :ordered(:later)) == is_certainly_before(second, first)
  claim (result == :birth_unknown) == (first is none or second is none)
  claim (result == :same_event)
    == (first is some(a) and second is some(b) and (a.file, a.stamp) == (b.file, b.stamp))

  (some(a), some(b)) = (first, second) else return :birth_unknown
  if a.file == b.file and a.stamp == b.stamp { return :same_event }

  order: Order = if a.window.precedes(b.window) {
    :earlier
  } else if b.window.precedes(a.window) {
    :later
  } else {
    :tied
  }

  if a.doubt is none and b.doubt is none { :ordered(order) } else { :in_doubt(order) }
}

// Asking both ways round never gives two yeses, and no three answers go in a circle.
pub proof fn answers_agree(a: Event?, b: Event?, c: Event?) {
  claim (judge(a, b) == :ordered(:earlier)) == (judge(b, a) == :ordered(:later))
  claim if judge(a, b) == :ordered(:earlier) and judge(b, c) == :ordered(:earlier) {
    judge(c, a) != :ordered(:earlier)
  }
}

fn cautions(review: Review, first: Event, second: Event) -> List<Caution> {
  files = review.found.files
  var found = List<Caution>()
  if files[first.file].status.id.device != files[second.file].status.id.device {
    found.push(:different_disks)
  }

  if files.find_where(file => review.has_oddity(file, :changed_before_born)) is some(index) {
    found.push(:clock_went_back(index))
  }

  for event in [first, second] {
    if event.doubt is not none { continue }

    if event.stamp == :modified {
      changed = review.event(event.file, :changed) else panic("every file has a change time")
      if event.window.precedes(changed.window) { found.push(:may_have_been_set(event.file)) }
    } else if review.has_oddity(files[event.file], :modified_before_born) {
      found.push_unique(:may_date_a_copy(event.file))
    }
  }

  found
}
