import ./samples { at_second, file, night, review_of }
import ./times { millisecond }

fn report_on(review: Review) -> Text {
  var text = ""
  write(review, line => text.add("{line}\n"))
  text
}

test "steps, ties and chains" {
  later = at_second(2)
  review = review_of([
    file("in.csv", night, night, night),
    file("a", later, later, later),
    file("b", later + 1_000, at_second(5), at_second(5)),
    file("c", at_second(5) + 7 * millisecond, at_second(5) + 14 * millisecond, at_second(9)),
  ])
  expect report_on(review) == """
    CLOCK (estimated from the times themselves)
      On the disk of in.csv
        Times are stored in steps of: born 1 ns, modified 1 ns, changed 1 ns.
        No regular tick shows in them, so 10 ms is allowed for, the coarsest that Linux has.

    TIMELINE (UTC)
      Step 1
        2027-01-05 02:00:00.123456789  born, modified, changed  in.csv
      Step 2, 2 s later: tied, so their order is unknown
        2027-01-05 02:00:02.123456789  born, modified, changed  a
        2027-01-05 02:00:02.123457789  born                     b
      Step 3, 2.9 s later: a chain of ties, in which rows within 10 ms may be in either order
        2027-01-05 02:00:05.123456789  modified, changed        b
        2027-01-05 02:00:05.130456789  born                     c
        2027-01-05 02:00:05.137456789  modified                 c
      Step 4, 3.9 s later
        2027-01-05 02:00:09.123456789  changed                  c

    """
}

test "two disks come with a warning" {
  review = review_of([file("a", night, night, night), file("b", night, night, night, device: 2)])
  expect report_on(review).contains("  On the disk of b\n")
  expect report_on(review).contains("only if their clocks agreed")
}
