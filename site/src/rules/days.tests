import time

expect time.Date.parse("2199-12-31")?.day_number() == 84_005

test "equal neighbors join, and a value that comes back starts a new run" {
  found = runs(10, [7, 7, 2, 7]).map(run => (run.span.first, run.span.last, run.value))
  expect found == [(10, 11, 7), (12, 12, 2), (13, 13, 7)]
}

test "neighboring runs always differ" (values: List<Bool>) {
  found = runs(0, values)
  for i in 1..found.size { expect found[i - 1].value != found[i].value }
}

test "a span covers itself, but nothing that sticks out by a day" {
  span = Span { first: 3, last: 6 }
  expect span.covers(span)
  expect not span.covers(Span { first: 2, last: 6 })
  expect not span.covers(Span { first: 3, last: 7 })
}
