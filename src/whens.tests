test "an event is a kind of time and a name" {
  expect Subject.parse("born:./a:b") == Subject { stamp: :born, name: "a:b" }
  expect Subject.parse(each("a", "born:", "read:a", "born:/a")) is none
}

test "a moment begins with at:" {
  expect When.parse("at:1970-01-01T00:00:00Z") == :moment(Stretch { first: 0, last: 999_999_999 })
  expect When.parse("born:at:1") == :event(Subject { stamp: :born, name: "at:1" })
  expect When.parse(each("at:", "at:log", "1970-01-01T00:00:00Z")) is none
}
