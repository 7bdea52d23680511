// Words the answer to a reviewer's question, with the evidence for it.
import ./evidence { File }
import ./names
import ./questions { Answer, Order, Verdict }
import ./review { Review }
import ./times { Instant }
import ./whens { Dated, When }
import ./windows { Window }
import ./wording

pub fn describe(review: Review, first: When, second: When, answer: Answer) -> List<Text> {
  var lines: List<Text> = [headline(answer.verdict)]
  lines.append(describe_side(review, first, answer.first))
  lines.append(describe_side(review, second, answer.second))
  if (answer.first, answer.second) is (some(a), some(b)) and answer.verdict != :same_event {
    lines.push(describe_distance(a, b))
  }

  for caution in answer.cautions { lines.push(caution.note(review)) }
  lines
}

fn headline(verdict: Verdict) -> Text {
  match verdict {
    :ordered(:earlier) => "Yes: {describe_order(:earlier)}."
    :ordered(:later) => "No: {describe_order(:later)}."
    :ordered(:tied) => "Tied: {describe_order(:tied)}."
    :same_event => "No: they're the same event."
    :birth_unknown => "Can't tell: a birth time is unknown."
    :in_doubt(order) => "Can't tell: a time is in doubt. At face value, {describe_order(order)}."
  }
}

table describe_order(order: Order) -> Str {
  :earlier => "the first event came before the second"
  :later   => "the first event came after the second"
  :tied    => "the two events are too close to separate"
}

fn describe_side(review: Review, when: When, known: Dated?) -> List<Text> {
  subject = match when {
    :event(named) => named
    :moment(stretch) => return ["  {stretch.show()}  the moment, in UTC"]
  }

  what = "{subject.stamp.name.pad_end(8)}  {names.show(subject.name)}"
  some(:event(event)) = known else return ["  {"unknown".pad_end(times.show(0).size)}  {what}"]
  row = "  {times.show(event.at)}  {what}"
  doubt = event.doubt else return [row]

  file = review.found.files[event.file]
  evidence: List<Text> = match doubt {
    :odd(oddity) => wording.describe_evidence(oddity, file, review)
    :disturbed => disturbance_evidence(file)
  }

  ["{row}  [{wording.describe_doubt(doubt)}]"] + evidence.map(line => "    {line}")
}

// The time that's shown is the one first seen, which may have been under another name.
fn disturbance_evidence(file: File) -> List<Text> {
  how = wording.describe_disturbance(file, file.name) else panic("a disturbed file says how")
  if wording.describe_other_names(file, file.name) is some(others) { [how, others] } else { [how] }
}

// A time as it's written, and when what it dates may really have happened.
data Point { at: Instant, window: Window }

// A moment has no margin of its own, and is measured from its nearest point to the other side.
fn point_of(side: Dated, other: Dated) -> Point {
  match (side, other) {
    (:event(event), _) => Point { at: event.at, window: event.window }
    (:moment(stretch), :event(event)) => {
      at = event.at.clamp(stretch.first, stretch.last)
      Point { at, window: Window { earliest: at, latest: at } }
    }
    (:moment(_), :moment(_)) => panic("a question has an event")
  }
}

fn describe_distance(one: Dated, other: Dated) -> Text {
  (first, second) = (point_of(one, other), point_of(other, one))
  if first.at == second.at and (one is :moment(_) or other is :moment(_)) {
    return "The event's time is within the moment."
  }

  (early, late) = if first.at <= second.at { (first, second) } else { (second, first) }
  margin = (early.window.latest - early.at) + (late.at - late.window.earliest)
  distance = late.at - early.at

  // Rounding mustn't hide that they're just far enough apart.
  (apart, needed) = if distance > margin and times.show_span(distance) == times.show_span(margin) {
    ("{Int(distance).with_commas()} ns", "{Int(margin).with_commas()} ns")
  } else {
    (times.show_span(distance), times.show_span(margin))
  }

  "They're {apart} apart, and it takes more than {needed} to separate them."
}
