fn berths_given(windows: [(Int, Int)], berths: [(Int, Int)]) -> List<Int?> {
  share_out(spans(windows), spans(berths)).map(share => share.berth)
}

fn spans(ends: [(Int, Int)]) -> List<Span> { ends.map(((first, last)) => Span { first, last }) }

expect berths_given([], [(0, 9)]) == []
expect berths_given([(1, 2)], []) == [none]

test "a higher egg takes the first berth, unless a chosen egg has no other" {
  expect berths_given([(5, 6), (4, 5)], [(0, 6), (4, 9)]) == [0, 1]
  expect berths_given([(5, 6), (1, 2)], [(0, 6), (4, 9)]) == [1, 0]
}

test "a whole chain of eggs moves along to make room, but none is put out" {
  berths: List<(Int, Int)> = [(0, 1), (1, 2), (2, 3), (3, 4)]
  expect berths_given([(1, 1), (2, 2), (3, 3), (0, 0), (4, 4)], berths) == [1, 2, 3, 0, none]
}

// Tries every way to give these eggs berths, other than those in `taken`.
fn can_all_have_berths(windows: [Span], berths: [Span], taken: List<Int>) -> Bool {
  window = windows.first() else return true
  for berth, span in berths {
    if taken.has(berth) or not span.covers(window) { continue }
    if can_all_have_berths(windows[1..], berths, taken + [berth]) { return true }
  }

  false
}

type Few = Int where 0 <= it <= 4
type Stretches = List<(Few, Few)> where it.size <= 7

test "the shares are those that trying every shuffle gives" (eggs: Stretches, nests: Stretches) {
  windows = eggs.map(((first, days)) => Span { first, last: first + days / 3 })
  berths = nests.map(((first, days)) => Span { first, last: first + days })
  var chosen = List<Int>()
  for egg in 0..windows.size {
    wanted = (chosen + [egg]).map(it => windows[it])
    if can_all_have_berths(wanted, berths, []) { chosen.push(egg) }
  }

  var expected = List<Int?>.filled(windows.size, none), taken = List<Int>()
  for position, egg in chosen {
    rest = chosen[position + 1..].map(it => windows[it])
    for berth, span in berths {
      if taken.has(berth) or not span.covers(windows[egg]) { continue }
      if can_all_have_berths(rest, berths, taken + [berth]) {
        expected[egg] = berth
        taken.push(berth)
        break
      }
    }
  }

  expect share_out(windows, berths).map(share => share.berth) == expected
}
