// Answers whether one event preceded another, or a moment.
import ./cautions { Caution }
import ./review { Review }
import ./whens { Dated, When }

pub type Order = earlier | later | tied

pub type Verdict = ordered(Order) | same_event | in_doubt(at_face_value: Order) | birth_unknown

// A side is none if it's a birth whose time is unknown.
pub data Answer { first: Dated?, second: Dated?, verdict: Verdict, cautions: List<Caution> }

pub fn ask(review: Review, first: When, second: When) -> Answer {
  claim fails == (first.is_missing(review) or second.is_missing(review))

  // It judges the two that were named, in that order.
  claim if succeeds {
    first.means(review, result.first)
      and second.means(review, result.second)
      and result.verdict == judge(result.first, result.second)
  }

  // An order that's given is the order in which the two really happened.
  claim every mine: i128, theirs: i128 {
    if succeeds and first.could_be_at(review, mine) and second.could_be_at(review, theirs) {
      (if result.verdict == :ordered(:earlier) { mine < theirs })
        and if result.verdict == :ordered(:later) { mine > theirs }
    }
  }

  // It never rests on an odd time, or on a file that changed during the scan.
  claim if succeeds and result.verdict is :ordered(_) {
    first.is_at_face_value(review) and second.is_at_face_value(review)
  }

  one = first.look_up(review)
  other = second.look_up(review)
  var found = List<Caution>()
  if (one, other) is (some(a), some(b)) { found = cautions.about_order(review, a, b) }
  found.append(cautions.about_each(review, [first, second]))
  Answer { first: one, second: other, verdict: judge(one, other), cautions: found }
}

spec fn is_same_event(first: Dated?, second: Dated?) -> Bool {
  first is some(:event(a)) and second is some(:event(b)) and (a.file, a.stamp) == (b.file, b.stamp)
}

spec fn is_certainly_before(first: Dated?, second: Dated?) -> Bool {
  first is some(a)
    and second is some(b)
    and not is_same_event(first, second)
    and a.doubt() is none
    and b.doubt() is none
    and a.window().latest < b.window().earliest
}

fn judge(first: Dated?, second: Dated?) -> Verdict {
  claim (result == :ordered(:earlier)) == is_certainly_before(first, second)
  claim (result == :ordered(:later)) == is_certainly_before(second, first)
  claim (result == :birth_unknown) == (first is none or second is none)
  claim (result == :same_event) == is_same_event(first, second)

  (some(a), some(b)) = (first, second) else return :birth_unknown
  if (a, b) is (:event(one), :event(other))
      and one.file == other.file
      and one.stamp == other.stamp {
    return :same_event
  }

  order: Order = if a.window().precedes(b.window()) {
    :earlier
  } else if b.window().precedes(a.window()) {
    :later
  } else {
    :tied
  }

  if a.doubt() is none and b.doubt() is none { :ordered(order) } else { :in_doubt(order) }
}

// Asking both ways round never gives two yeses, and no three answers go in a circle.
pub proof fn answers_agree(a: Dated?, b: Dated?, c: Dated?) {
  claim (judge(a, b) == :ordered(:earlier)) == (judge(b, a) == :ordered(:later))
  claim if judge(a, b) == :ordered(:earlier) and judge(b, c) == :ordered(:earlier) {
    judge(c, a) != :ordered(:earlier)
  }
}
