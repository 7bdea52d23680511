import ./evidence { Unread }
import ./samples { at_second, file, folder, night, review_of }

// Whether a folder that was last modified five seconds after its birth is pointed out.
fn is_unexplained(entries: [File], unread: [Unread] = []) -> Bool {
  review = review_of([folder("out", night, at_second(5))] + entries, unread)
  not unexplained_modifications(review).is_empty()
}

test "a folder's modification that no entry explains is a gap" {
  expect is_unexplained([])
  expect is_unexplained([file("out/a", at_second(1), at_second(5), at_second(9))])
  expect is_unexplained([file("other/a", at_second(5), at_second(5), at_second(5))])
}

test "a birth, a rename or a new hard link explains it" {
  renamed = file("out/a", at_second(1), at_second(1), at_second(5) + 1_000)
  expect not is_unexplained([file("out/a", at_second(5), at_second(9), at_second(9))])
  expect not is_unexplained([renamed])
  expect not is_unexplained([File { ..renamed, name: "a", other_names: ["out/a"] }])
}

test "nothing is concluded from what's unknown" {
  expect not is_unexplained([file("out/a", none, at_second(9), at_second(9))])
  expect not is_unexplained([], [Unread { name: each("out", "out/a"), reason: :denied }])
}

test "a folder that was never modified, or whose time was set, isn't a gap" {
  modified = each(night, at_second(-5), at_second(90_000))
  expect unexplained_modifications(review_of([folder("out", night, modified)])).is_empty()
}

test "hard links that weren't found are counted" {
  var linked = File { ..file("a", night, night, night), other_names: ["b"] }
  linked.status.links = 5
  expect links_elsewhere(linked) == 3
  linked.status.kind = :folder
  expect links_elsewhere(linked) == 0
}
