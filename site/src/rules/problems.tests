import ./calendar_eggs { all_eggs }
import ./fixtures { first_egg, one_pair, one_pair_laying_again, second_egg, today }
import ./moves { moved }

fn outline(season: Season) -> List<(Trouble, Int, Int, List<EggId>)> {
  found = find_problems(season, all_eggs(season, today))
  found.map(
    problem => (
      problem.trouble,
      problem.span.first,
      problem.span.last,
      problem.eggs.map(egg => egg.id),
    )
  )
}

expect outline(one_pair()) == []

test "overflows come in order, with the eggs that cause them" {
  expect outline(one_pair_laying_again()) == [
    (:overflow(:incubator(1), 2), 110, 132, [first_egg, second_egg]),
    (:overflow(:pens, 2), 131, 152, [first_egg, second_egg]),
  ]
}

test "two eggs overflow a nest for one, until the pair's sitting ends" {
  one_there = moved(one_pair(), first_egg, :settle(110, :foster(1)), today)
  expect outline(moved(one_there, second_egg, :settle(120, :foster(1)), today))
    == [(:overflow(:nest(1), 2), 120, 140, [first_egg, second_egg])]
}

test "an egg is cold before its fosters begin, and after they give up" {
  var season = moved(one_pair(), first_egg, :settle(103, :foster(1)), today)
  if edit season.fosters.get(1) is some(foster) { foster.gives_up_after = 25 }
  expect outline(season)
    == [(:cold_nest(1), 103, 104, [first_egg]), (:cold_nest(1), 131, 132, [first_egg])]
}

test "a chick may come before its fosters are ready" {
  var season = moved(one_pair(), first_egg, :settle(110, :foster(1)), today)
  if edit season.fosters.get(1) is some(foster) { foster.ready_after = 26 }
  expect outline(season) == [(:early_hatch(1), 129, 130, [first_egg])]
}

test "an egg is overdue the day after its window" {
  expect find_problems(one_pair(), all_eggs(one_pair(), 132)) == []
  expect find_problems(one_pair(), all_eggs(one_pair(), 133)).map(problem => problem.trouble)
    == [:overdue]
}

test "a late egg crowds a nest, and comes too early only if its fosters aren't ready today" {
  var season = moved(one_pair(), first_egg, :settle(110, :foster(1)), today)
  season = moved(season, second_egg, :settle(136, :foster(1)), 136)
  if edit season.fosters.get(1) is some(foster) { foster.ready_after = 31 }
  found = find_problems(season, all_eggs(season, 136))
  expect found.map(problem => (problem.trouble, problem.span.first, problem.span.last))
    == [(:overdue, 129, 132), (:overdue, 131, 134), (:overflow(:nest(1), 2), 136, 140)]
  expect find_problems(season, all_eggs(season, 135))
      .filter(problem => problem.trouble is :early_hatch(_))
      .map(problem => problem.span)
    == [Span.on(135)]
}
