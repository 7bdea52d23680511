// Divides events into steps, so that the order of the steps is certain.
//
// Being tied doesn't carry over: A may be tied with B and B with C, while A is clearly before C. A
// step holds the whole of such a chain, since a break anywhere in it would separate a tied pair.
import ./review { Event, Review }

// `steps[i]` is the number of the step that `events[i]` is in, counting from 1.
pub type Timeline { pub readonly events: List<Event>, steps: List<Int> }
  claim @steps.size == @events.size and never_go_back(@steps)
  claim keeps_ties_together(@events, @steps) and breaks_wherever_it_can(@events, @steps)

spec fn never_go_back(steps: [Int]) -> Bool {
  every a in 0..steps.size, b in a..steps.size { steps[a] <= steps[b] }
}

// An event in an earlier step certainly came first, so no tie is ever split between two steps.
spec fn keeps_ties_together(events: [Event], steps: [Int]) -> Bool {
  every a in 0..steps.size, b in 0..steps.size {
    if steps[a] < steps[b] { events[a].window.latest < events[b].window.earliest }
  }
}

// A step goes on only for an event that's tied with an earlier one.
spec fn breaks_wherever_it_can(events: [Event], steps: [Int]) -> Bool {
  every b in 1..steps.size {
    steps[b] == steps[b - 1] + 1
      or (steps[b] == steps[b - 1]
        and any a in 0..b { events[a].window.latest >= events[b].window.earliest })
  }
}

pub fn of(review: Review) -> Timeline {
  claim review.are_all_events(result.events)

  arrange(review.events())
}

fn arrange(take events: List<Event>) -> Timeline {
  claim is_permutation(result.events, old events)

  events.sort_by(event => event.window.earliest)
  steps = number_steps(events)
  Timeline { events, steps }
}

fn number_steps(events: [Event]) -> List<Int> {
  proved require every a in 0..events.size, b in a..events.size {
    events[a].window.earliest <= events[b].window.earliest
  }

  claim result.size == events.size and never_go_back(result)
  claim keeps_ties_together(events, result) and breaks_wherever_it_can(events, result)

  var steps = List<Int>(), step = 1, ends_last = 0
  for index, event in events {
    invariant steps.size == index and 0 <= ends_last < max(index, 1)
    invariant index == 0 or steps[index - 1] == step

    // No window so far ends after this one, so whatever it precedes, they all do.
    invariant every a in 0..index { events[a].window.latest <= events[ends_last].window.latest }

    if events[ends_last].window.precedes(event.window) { step += 1 }
    if event.window.latest > events[ends_last].window.latest { ends_last = index }
    steps.push(step)
  }

  steps
}

// Returns the events of each step, in order.
pub fn Timeline.split(self) -> List<[Event]> {
  claim result.flat_map(step => step) == @events

  // Everything in one step certainly came before everything in a later one.
  claim every later in 0..result.size, earlier in 0..later {
    every a in result[earlier], b in result[later] { a.window.latest < b.window.earliest }
  }

  // No two steps are run together.
  claim result.size == if @steps.is_empty() { 0 } else { @steps[@steps.size - 1] - @steps[0] + 1 }

  var parts = List<[Event]>(), start = 0
  for index, step in @steps {
    invariant index == 0
      or parts.size == (@steps.get(index) else (@steps[index - 1] + 1)) - @steps[0]
    invariant parts.flat_map(part => part) == @events[..start]
    invariant every part in parts, a in part, b in start..@events.size {
      a.window.latest < @events[b].window.earliest
    }

    if @steps.get(index + 1) != step {
      parts.push(@events[start..index + 1])
      start = index + 1
    }
  }

  parts
}

// Whether every two of these events are tied. If not, their step is a chain.
pub fn are_all_tied(events: [Event]) -> Bool {
  claim result == every a in events, b in events { not a.window.precedes(b.window) }

  ends_first = events.min_by(event => event.window.latest) else return true
  events.all(event => not ends_first.window.precedes(event.window))
}
