// Answers whether one event preceded another, or a moment.
import ./names { Name }
import ./review { Review }
import ./whens { Dated, When }

pub type Order = earlier | later | tied

pub type Verdict = ordered(Order) | same_event | in_doubt(at_face_value: Order) | birth_unknown

// What a reviewer should know before relying on the order.
pub type Caution =
  | different_disks
  | log_clock
  | own_times(link: Name)          // A symbolic link's times aren't its target's.
  | clock_went_back(file: Size)    // This file was changed before it was born.
  | may_date_a_copy(file: Size)    // This file's birth and change may be those of a copy.
  | may_have_been_set(file: Size)  // This file was changed after it was modified.

// A side is none if it's a birth whose time is unknown.
pub data Answer { first: Dated?, second: Dated?, verdict: Verdict, cautions: List<Caution> }

pub fn ask(review: Review, first: When, second: When) -> Answer {
  claim fails == (first.is_missing(review) or second.is_missing(review))

  // It judges the two that were named, in that order.
  claim if succeeds {
    first.means(review, result.first)
      and second.means(review, result.second)
      and result.verdict == judge(result.first, result.second)
  }

  // An order that's given is the order in which the two really happened.
  claim every mine: i128, theirs: i128 {
    if succeeds and first.could_be_at(review, mine) and second.could_be_at(review, theirs) {
      (if result.verdict == :ordered(:earlier) { mine < theirs })
        and if result.verdict == :ordered(:later) { mine > theirs }
    }
  }

  // It never rests on an odd time, or on a file that changed during the scan.
  claim if succeeds and result.verdict is :ordered(_) {
    first.is_at_face_value(review) and second.is_at_face_value(review)
  }

  one = first.look_up(review)
  other = second.look_up(review)
  var found = if (one, other) is (some(a), some(b)) { cautions(review, a, b) } else { List() }
  if first is :moment(_) or second is :moment(_) { found.push(:log_clock) }
  for link in whens.links_among(review, [first, second]) { found.push(:own_times(link)) }
  Answer { first: one, second: other, verdict: judge(one, other), cautions: found }
}

spec fn is_same_event(first: Dated?, second: Dated?) -> Bool {
  first is some(:event(a)) and second is some(:event(b)) and (a.file, a.stamp) == (b.file, b.stamp)
}

spec fn is_certainly_before(first: Dated?, second: Dated?) -> Bool {
  first is some(a)
    and second is some(b)
    and not is_same_event(first, second)
    and a.doubt() is none
    and b.doubt() is none
    and a.window().latest < b.window().earliest
}

fn judge(first: Dated?, second: Dated?) -> Verdict {
  claim (result == :ordered(:earlier)) == is_certainly_before(first, second)
  claim (result == :ordered(:later)) == is_certainly_before(second, first)
  claim (result == :birth_unknown) == (first is none or second is none)
  claim (result == :same_event) == is_same_event(first, second)

  (some(a), some(b)) = (first, second) else return :birth_unknown
  if (a, b) is (:event(one), :event(other))
      and one.file == other.file
      and one.stamp == other.stamp {
    return :same_event
  }

  order: Order = if a.window().precedes(b.window()) {
    :earlier
  } else if b.window().precedes(a.window()) {
    :later
  } else {
    :tied
  }

  if a.doubt() is none and b.doubt() is none { :ordered(order) } else { :in_doubt(order) }
}

// Asking both ways round never gives two yeses, and no three answers go in a circle.
pub proof fn answers_agree(a: Dated?, b: Dated?, c: Dated?) {
  claim (judge(a, b) == :ordered(:earlier)) == (judge(b, a) == :ordered(:later))
  claim if judge(a, b) == :ordered(:earlier) and judge(b, c) == :ordered(:earlier) {
    judge(c, a) != :ordered(:earlier)
  }
}

fn cautions(review: Review, first: Dated, second: Dated) -> List<Caution> {
  files = review.found.files
  var found = List<Caution>()
  if (first, second) is (:event(one), :event(other))
      and files[one.file].status.id.device != files[other.file].status.id.device {
    found.push(:different_disks)
  }

  if files.find_where(file => review.has_oddity(file, :changed_before_born)) is some(index) {
    found.push(:clock_went_back(index))
  }

  for side in [first, second] {
    :event(event) = side else continue
    if event.doubt is not none { continue }

    if event.stamp == :modified {
      changed = review.event(event.file, :changed) else panic("every file has a change time")
      if event.window.precedes(changed.window) { found.push(:may_have_been_set(event.file)) }
    } else if review.has_oddity(files[event.file], :modified_before_born) {
      found.push_unique(:may_date_a_copy(event.file))
    }
  }

  found
}
