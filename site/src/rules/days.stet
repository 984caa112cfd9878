// Days, and stretches of days. A day is a count from 1 January 1970, so that sums on dates are
// plain arithmetic, and no time zone can shift one.

// A day that the keeper can enter, which is in the years 1970 to 2199.
pub type Day = Int where 0 <= it <= 84_005

// Both ends are included, so a span is never empty.
pub data Span { first: Int, last: Int } where first <= last

pub fn Span.on(day: Int) -> Span { Span { first: day, last: day } }

pub fn Span.size(self) -> Int { @last - @first + 1 }

pub fn Span.has(self, day: Int) -> Bool { @first <= day <= @last }

pub fn Span.nearest(self, day: Int) -> Int { day.clamp(@first, @last) }

pub fn Span.days(self) -> List<Int> {
  claim every day in @first..=@last { result[day - @first] == day }

  List.filled_by(@size(), offset => @first + offset)
}

pub fn Span.covers(self, other: Span) -> Bool {
  claim result == every day in other.first..=other.last { @has(day) }

  @has(other.first) and @has(other.last)
}

// Days in a row on which something stays the same, such as an egg's place or a count of chicks.
pub data Run<T> { span: Span, value: T }

// Joins equal neighbors into runs, given a value for each day from `first` on.
pub fn runs<T: Equal + Copy + Owned>(first: Int, values: [T]) -> List<Run<T>> {
  // No day is left out, and none is in two runs.
  claim every day in first..first + values.size {
    any run in result { run.span.has(day) }
  }

  claim every later in 0..result.size {
    every earlier in 0..later { result[earlier].span.last < result[later].span.first }
  }

  claim every run in result {
    first <= run.span.first
      and run.span.last < first + values.size
      and every day in run.span.first..=run.span.last { values[day - first] == run.value }
  }

  // A run goes on for as long as its value does.
  claim every i in 1..result.size {
    result[i - 1].span.last + 1 == result[i].span.first and result[i - 1].value != result[i].value
  }

  var found = List<Run<T>>()
  for offset, value in values {
    day = first + offset
    if found.last() is some(run) and run.value == value {
      found[found.size - 1].span.last = day
    } else {
      found.push(Run { span: Span.on(day), value })
    }
  }

  found
}
