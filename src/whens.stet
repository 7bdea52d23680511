// The two ways that a reviewer says when: by one of the folder's events, or by a log's moment.
import ./moments { Stretch }
import ./names { Name }
import ./review { Doubt, Event, Review }
import ./times { Stamp }
import ./windows { Window }

// An event as the reviewer names it, such as modified:logs/run.log.
pub data Subject { stamp: Stamp, name: Name }

pub fn Subject.parse(typed: Str) -> Subject? {
  // The kind of time is the one that was typed, and the name is the rest.
  claim if result is some(subject) {
    typed.cut(':') is (word, some(name))
      and word == subject.stamp.name
      and subject.name == names.tidy(name)
  }

  (word, rest) = typed.cut(':')
  Subject { stamp: try Stamp.from_name(word), name: try names.parse(try rest) }
}

pub type When = event(Subject) | moment(Stretch)

const moment_prefix = "at:"

pub fn When.parse(typed: Str) -> When? {
  moment = typed.strip_prefix(moment_prefix) else return :event(try Subject.parse(typed))
  :moment(try moments.parse(moment))
}

pub fn is_meant_as_moment(typed: Str) -> Bool { typed.starts_with(moment_prefix) }

// Says how to write what couldn't be parsed.
pub fn expected_form(typed: Str) -> Text {
  if is_meant_as_moment(typed) {
    "a moment is a real date and time with a zone, such as at:2027-01-06T03:15:07.250+01:00"
  } else {
    "an event is born:NAME, modified:NAME or changed:NAME, with a NAME inside the folder"
  }
}

// A `When` that has been looked up in the evidence.
pub type Dated = event(Event) | moment(Stretch)

pub fn Dated.window(self) -> Window {
  // An event keeps its margin, and a moment gets none.
  claim if self is :event(event) { result == event.window }
  claim if self is :moment(stretch) {
    (result.earliest, result.latest) == (stretch.first, stretch.last)
  }

  match self {
    :event(event) => event.window
    :moment(stretch) => stretch.window()
  }
}

pub fn Dated.doubt(self) -> Doubt? {
  if self is :event(event) { event.doubt } else { none }
}

pub data NotFound { name: Name }

// The position of the file that has this name. A name that passed from one file to another during
// the scan means the first.
pub spec fn position_of(review: Review, name: Str) -> Size? {
  review.found.files.find_where(file => file.has_name(name))
}

fn locate(review: Review, name: Str) -> Size { review.found.find(name) else fail NotFound { name } }

pub spec fn When.is_missing(self, review: Review) -> Bool {
  self is :event(subject) and position_of(review, subject.name) is none
}

pub spec fn When.means(self, review: Review, dated: Dated?) -> Bool {
  match self {
    :moment(stretch) => dated is some(:moment(given)) and given == stretch
    :event(subject) => position_of(review, subject.name) is some(index) and match dated {
      some(:event(event)) => review.event(index, subject.stamp) == some(event)
      some(:moment(_)) => false
      none => review.event(index, subject.stamp) is none
    }
  }
}

// Whether the named event, or what the log dated, could really have happened at `moment`.
pub spec fn When.could_be_at(self, review: Review, moment: i128) -> Bool {
  match self {
    :moment(stretch) => stretch.first <= moment <= stretch.last
    :event(subject) => position_of(review, subject.name) is some(index)
      and review.could_be_at(review.found.files[index], subject.stamp, moment)
  }
}

pub spec fn When.is_at_face_value(self, review: Review) -> Bool {
  :event(subject) = self else return true
  position_of(review, subject.name) is some(index)
    and review.is_at_face_value(review.found.files[index], subject.stamp)
}

// Returns none for a birth time that's unknown.
pub fn When.look_up(self, review: Review) -> Dated? {
  claim fails == @is_missing(review)
  claim if succeeds { @means(review, result) }
  claim every moment: i128 {
    if succeeds and result is some(dated) and @could_be_at(review, moment) {
      dated.window().holds(moment)
    }
  }

  claim if succeeds and result is some(dated) {
    (dated.doubt() is none) == @is_at_face_value(review)
  }

  match self {
    :event(subject) => :event(try review.event(locate(review, subject.name), subject.stamp))
    :moment(stretch) => :moment(stretch)
  }
}
