// Divides events into steps, so that the order of the steps is certain.
//
// Being tied doesn't carry over: A may be tied with B and B with C, while A is clearly before C. A
// step holds the whole of such a chain, since a break anywhere in it would separate a tied pair.
import ./review { Event }

// `steps[i]` is the number of the step that `events[i]` is in, counting from 1.
pub data Timeline { events: List<Event>, steps: List<Int> }

// An event in an earlier step certainly came first, so no tie is ever split between two steps.
spec fn keeps_ties_together(events: [Event], steps: [Int]) -> Bool {
  every a in 0..steps.size, b in 0..steps.size {
    if steps[a] < steps[b] { events[a].window.latest < events[b].window.earliest }
  }
}

// A step goes on only for an event that's tied with an earlier one.
spec fn breaks_wherever_it_can(events: [Event], steps: [Int]) -> Bool {
  every b in 1..steps.size {
    steps[b] == steps[b - 1] + 1
      or (steps[b] == steps[b - 1]
        and any a in 0..b { events[a].window.latest >= events[b].window.earliest })
  }
}

pub fn arrange(take events: List<Event>) -> Timeline {
  claim is_permutation(result.events, old events) and result.steps.size == result.events.size
  claim keeps_ties_together(result.events, result.steps)
  claim breaks_wherever_it_can(result.events, result.steps)

  events.sort_by(event => event.window.earliest)
  steps = number_steps(events)
  Timeline { events, steps }
}

fn number_steps(events: [Event]) -> List<Int> {
  proved require every a in 0..events.size, b in a..events.size {
    events[a].window.earliest <= events[b].window.earliest
  }

  claim result.size == events.size
  claim keeps_ties_together(events, result) and breaks_wherever_it_can(events, result)

  var steps = List<Int>(), step = 1, ends_last = 0
  for index, event in events {
    invariant steps.size == index and 0 <= ends_last < max(index, 1)
    invariant index == 0 or steps[index - 1] == step

    // No window so far ends after this one, so whatever it precedes, they all do.
    invariant every a in 0..index { events[a].window.latest <= events[ends_last].window.latest }

    if events[ends_last].window.precedes(event.window) { step += 1 }
    if event.window.latest > events[ends_last].window.latest { ends_last = index }
    steps.push(step)
  }

  steps
}

pub fn Timeline.each_step<E>(self, visit: fn(Int, [Event]) fails E) {
  var start = 0
  for index, step in @steps {
    if @steps.get(index + 1) != step {
      visit(step, @events[start..index + 1])
      start = index + 1
    }
  }
}

// Whether every two of these events are tied. If not, their step is a chain.
pub fn are_all_tied(events: [Event]) -> Bool {
  claim result == every a in events, b in events { not a.window.precedes(b.window) }

  ends_first = events.min_by(event => event.window.latest) else return true
  events.all(event => not ends_first.window.precedes(event.window))
}
