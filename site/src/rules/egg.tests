fn egg_laid_on_100() -> Egg {
  Egg {
    id: EggId { pair: 1, clutch: 0, number: 0 },
    laid: 100,
    is_projected: false,
    due: Span { first: 129, last: 132 },
    journey: Journey {},
    outcome: :developing,
    today: 100,
  }
}

fn outline(egg: Egg) -> List<(Int, Int, Place)> {
  egg.spells().map(spell => (spell.span.first, spell.span.last, spell.value))
}

test "an egg that's left alone is with its parents to the end of its window" {
  egg = egg_laid_on_100()
  expect outline(egg) == [(100, 132, :parents)]
  expect egg.place_on(99) is none and egg.place_on(133) is none
}

test "a stay cuts a spell out, and leaves the later ones where they were" {
  var egg = egg_laid_on_100()
  egg.journey.settle(:foster(1), 25)
  egg.journey.stay(:incubator(1), 5, 10)
  expect outline(egg) == [
    (100, 104, :parents), (105, 109, :incubator(1)), (110, 124, :parents), (125, 132, :foster(1)),
  ]

  egg.journey.redirect(:parents, :incubator(1), 2)
  expect outline(egg) == [(100, 101, :parents), (102, 124, :incubator(1)), (125, 132, :foster(1))]
}

test "an egg that's moved inside its window may hatch in either place" {
  var egg = egg_laid_on_100()
  egg.journey.settle(:foster(1), 30)
  expect egg.may_hatch_in(:parents) and egg.may_hatch_in(:foster(1))

  egg.outcome = :hatched(30)
  expect not egg.may_hatch_in(:parents) and egg.may_hatch_in(:foster(1))
}

test "a failed egg's bar ends that day, and it hatches nowhere" {
  egg = Egg { ..egg_laid_on_100(), outcome: :failed(7) }
  expect outline(egg) == [(100, 107, :parents)]
  expect not egg.may_hatch_in(:parents)
}

test "an egg is late from the day after its due dates, and its bar stops at 150 days old" {
  for (today, last) in [(132, 132), (133, 133), (249, 249), (250, 250), (251, 250), (409, 250)] {
    egg = Egg { ..egg_laid_on_100(), today }
    expect outline(egg) == [(100, last, :parents)]
    expect egg.is_late() == (today > 132)
    expect egg.hatching_window() == Span.on(last)
  }
}

test "a laid egg's window leaves out the days before today, and a projected egg's doesn't" {
  for (today, first) in [(0, 129), (128, 129), (129, 129), (130, 130), (132, 132)] {
    egg = Egg { ..egg_laid_on_100(), today }
    expect egg.hatching_window() == Span { first, last: 132 }
    expect (Egg { ..egg, is_projected: true }).hatching_window() == Span { first: 129, last: 132 }
  }
}

test "a projected egg is never late, and nor is one that has hatched or failed" {
  egg = Egg { ..egg_laid_on_100(), today: 140 }
  expect outline(Egg { ..egg, is_projected: true }) == [(100, 132, :parents)]
  expect (Egg { ..egg, is_projected: true }).hatching_window() == egg.due
  expect outline(Egg { ..egg, outcome: :hatched(35) }) == [(100, 135, :parents)]
  expect outline(Egg { ..egg, outcome: :failed(7) }) == [(100, 107, :parents)]
}
