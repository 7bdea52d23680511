// Answers whether one event preceded another.
import ./names { Name }
import ./review { Event, Review }
import ./times { Stamp }

// An event as the reviewer names it, such as modified:logs/run.log.
pub data Subject { stamp: Stamp, name: Name }

// The name is from the top of the folder, so one that starts with a slash is a mistake.
pub fn Subject.parse(typed: Str) -> Subject? {
  (word, rest) = typed.cut(':')
  name = try rest
  if name.is_empty() or name.starts_with("/") { return none }
  Subject { stamp: try Stamp.from_name(word), name: names.tidy(name) }
}

pub type Order = earlier | later | tied

pub type Verdict = ordered(Order) | same_event | in_doubt(at_face_value: Order) | birth_unknown

// What a reviewer should know before relying on the order.
pub type Caution =
  | different_disks
  | clock_went_back(file: Size)    // This file was changed before it was born.
  | may_date_a_copy(file: Size)    // This file's birth and change may be those of a copy.
  | may_have_been_set(file: Size)  // This file was changed after it was modified.

// An event is none if it's a birth whose time is unknown.
pub data Answer { first: Event?, second: Event?, verdict: Verdict, cautions: List<Caution> }

pub data NotFound { name: Name }

pub fn ask(review: Review, first: Subject, second: Subject) -> Answer {
  one = review.event(locate(review, first.name), first.stamp)
  other = review.event(locate(review, second.name), second.stamp)
  Answer {
    first: one,
    second: other,
    verdict: judge(one, other),
    cautions: if (one, other) is (some(a), some(b)) { cautions(review, a, b) } else { [] },
  }
}

fn locate(review: Review, name: Str) -> Size {
  review.found.files.find_where(file => file.name == name or file.other_names.has(name))
    else fail NotFound { name }
}

spec fn is_certainly_before(first: Event?, second: Event?) -> Bool {
  first is some(a)
    and second is some(b)
    and (a.file, a.stamp) != (b.file, b.stamp)
    and a.doubt is none
    and b.doubt is none
    and a.window.latest < b.window.earliest
}

fn judge(first: Event?, second: Event?) -> Verdict {
  claim (result == :ordered(:earlier)) == is_certainly_before(first, second)
  claim (result == :ordered(:later)) == is_certainly_before(second, first)
  claim (result == :birth_unknown) == (first is none or second is none)

  (some(a), some(b)) = (first, second) else return :birth_unknown
  if a.file == b.file and a.stamp == b.stamp { return :same_event }

  order: Order = if a.window.precedes(b.window) {
    :earlier
  } else if b.window.precedes(a.window) {
    :later
  } else {
    :tied
  }

  if a.doubt is none and b.doubt is none { :ordered(order) } else { :in_doubt(order) }
}

// Asking both ways round never gives two yeses, and no three answers go in a circle.
pub proof fn answers_agree(a: Event?, b: Event?, c: Event?) {
  claim (judge(a, b) == :ordered(:earlier)) == (judge(b, a) == :ordered(:later))
  claim if judge(a, b) == :ordered(:earlier) and judge(b, c) == :ordered(:earlier) {
    judge(c, a) != :ordered(:earlier)
  }
}

fn cautions(review: Review, first: Event, second: Event) -> List<Caution> {
  files = review.found.files
  var found = List<Caution>()
  if files[first.file].status.id.device != files[second.file].status.id.device {
    found.push(:different_disks)
  }

  if files.find_where(file => review.has_oddity(file, :changed_before_born)) is some(index) {
    found.push(:clock_went_back(index))
  }

  for event in [first, second] {
    if event.doubt is not none { continue }

    if event.stamp == :modified {
      changed = review.event(event.file, :changed) else panic("every file has a change time")
      if event.window.precedes(changed.window) { found.push(:may_have_been_set(event.file)) }
    } else if review.has_oddity(files[event.file], :modified_before_born) {
      found.push_unique(:may_date_a_copy(event.file))
    }
  }

  found
}
