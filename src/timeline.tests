import ./windows { Window }

fn event_in(earliest: Int, latest: Int) -> Event {
  Event { file: 0, stamp: :changed, at: earliest, window: Window { earliest, latest } }
}

// Returns where each step's windows begin.
fn steps_of(spans: [(Int, Int)]) -> List<List<i128>> {
  arranged = arrange(spans.map(((earliest, latest)) => event_in(earliest, latest)))
  arranged.split().map(step => step.map(event => event.window.earliest))
}

test "windows that touch share a step" {
  expect steps_of([]).is_empty()
  expect steps_of([(11, 12), (5, 10), (0, 5)]) == [[0, 5], [11]]
}

test "one coarse time holds together the fine ones that it covers" {
  expect steps_of([(0, 100), (10, 11), (50, 51), (101, 102)]) == [[0, 10, 50], [101]]
}

test "a chain isn't called a tie" {
  expect are_all_tied([event_in(0, 5), event_in(5, 10)])
  expect not are_all_tied([event_in(0, 5), event_in(4, 9), event_in(8, 13)])
}
