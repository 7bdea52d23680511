// Works out and words the notes that come with an answer, or with a report's bounds.
import ./names { Name }
import ./review { Review }
import ./whens { Dated, When }
import ./wording { label }

// What a reviewer should know before relying on the order.
pub type Caution =
  | different_disks
  | log_clock
  | own_times(link: Name)          // A symbolic link's times aren't its target's.
  | clock_went_back(file: Size)    // This file was changed before it was born.
  | may_date_a_copy(file: Size)    // This file's birth and change may be those of a copy.
  | may_have_been_set(file: Size)  // This file was changed after it was modified.

// The cautions that come with using these events or moments at all, in a question or as bounds.
pub fn about_each(review: Review, asked: [When]) -> List<Caution> {
  var found = List<Caution>()
  if asked.any(when => when is :moment(_)) { found.push(:log_clock) }
  for link in links_among(review, asked) { found.push(:own_times(link)) }
  found
}

// The symbolic links whose events these are. Each comes once, by the name that it was first given.
fn links_among(review: Review, asked: [When]) -> List<Name> {
  var links = Map<Size, Name>()
  for when in asked {
    if when is :event(subject)
        and review.found.find(subject.name) is some(index)
        and review.found.files[index].status.kind == :link
        and not links.has(index) {
      links[index] = subject.name
    }
  }

  links.values()
}

// The cautions that come with putting these two in order.
pub fn about_order(review: Review, first: Dated, second: Dated) -> List<Caution> {
  files = review.found.files
  var found = List<Caution>()
  if (first, second) is (:event(one), :event(other))
      and files[one.file].status.id.device != files[other.file].status.id.device {
    found.push(:different_disks)
  }

  if files.find_where(file => review.has_oddity(file, :altered(:changed_before_born)))
      is some(index) {
    found.push(:clock_went_back(index))
  }

  for side in [first, second] {
    :event(event) = side else continue
    if event.doubt is not none { continue }

    if event.stamp == :modified {
      changed = review.event(event.file, :changed) else panic("every file has a change time")
      if event.window.precedes(changed.window) { found.push(:may_have_been_set(event.file)) }
    } else if review.has_oddity(files[event.file], :altered(:modified_before_born)) {
      found.push_unique(:may_date_a_copy(event.file))
    }
  }

  found
}

pub fn Caution.note(self, review: Review) -> Text {
  files = review.found.files
  "Note: " + match self {
    :different_disks => "the files are on different disks, whose clocks may not have agreed."
    :log_clock => "the log's clock may differ from the disk's."
    :own_times(link) => "{names.show(link)} is a symbolic link. These are the link's own times, and"
      + " not those of what it leads to."
    :clock_went_back(index) =>
      "{label(files[index])} was changed before it was born, so the clock may have been set back."
    :may_date_a_copy(index) =>
      "{label(files[index])} was modified before it was born, so its other times may be a copy's."
    :may_have_been_set(index) => "{label(files[index])} was changed later on. A rename or a chmod"
      + " does that, but so does setting its time."
  }
}
