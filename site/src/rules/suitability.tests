import ./fixtures {
  Step, after_steps, egg_in, first_egg, next_clutchs_egg, one_pair, one_pair_laying_again,
  second_egg, today,
}

// The first egg is due on days 129 to 132.
fn fit_when_ready(first: Int, last: Int) -> Fit {
  var season = one_pair()
  season.fosters[1] = Foster {
    name: "Reed",
    began_sitting: 105,
    ready_after: first - 105,
    gives_up_after: last - 105,
    room: 1,
  }

  fit(season, egg_in(season, first_egg), 1, 120)
}

test "readiness has to cover the whole window, to the day" {
  expect fit_when_ready(129, 132) == :suits
  expect fit_when_ready(130, 140) == :not_ready_until(130)
  expect fit_when_ready(120, 131) == :gives_up_after(131)
}

test "an egg can't go to a pair that hasn't begun to sit" {
  egg = egg_in(one_pair(), first_egg)
  expect suggested_fosters(one_pair(), egg, 104) == []
  expect suggested_fosters(one_pair(), egg, 105) == [1, 2]
}

test "a full nest isn't suggested, except for the egg that fills it" {
  season = moved(one_pair(), first_egg, :settle(120, :foster(1)), today)
  expect suggested_fosters(season, egg_in(season, second_egg), 120) == [2]
  expect suggested_fosters(season, egg_in(season, first_egg), 120) == [1, 2]
}

test "a chick fills a nest, whichever egg is planned first" {
  early = moved(one_pair(), first_egg, :settle(120, :foster(1)), today)
  expect suggested_fosters(early, egg_in(early, second_egg), 134) == [2]
  late = moved(one_pair(), second_egg, :settle(134, :foster(1)), today)
  expect suggested_fosters(late, egg_in(late, first_egg), 120) == [2]
}

test "a nest has room again once an egg that was only kept warm has left" {
  warmed = moved(one_pair(), first_egg, :settle(106, :foster(1)), today)
  season = moved(warmed, first_egg, :settle(120, :incubator(1)), today)
  expect suggested_fosters(season, egg_in(season, second_egg), 119) == [2]
  expect suggested_fosters(season, egg_in(season, second_egg), 120) == [1, 2]
}

test "an egg that the move itself would bring about is counted" {
  planned = moved(one_pair_laying_again(), next_clutchs_egg, :settle(125, :foster(1)), today)
  season = moved(planned, first_egg, :settle(100, :parents), today)
  expect suggested_fosters(season, egg_in(season, first_egg), 110) == [2]
}

test "following a suggestion never overfills the nest" (steps: List<Step>, choice: u8, age: u8) {
  season = after_steps(steps)
  eggs = all_eggs(season, today)
  egg = eggs[choice % eggs.size]
  arrival = egg.laid + age % 33
  for foster in suggested_fosters(season, egg, arrival) {
    after = moved(season, egg.id, :settle(arrival, :foster(foster)), today)
    eggs_after = all_eggs(after, today)
    for day in arrival..=140 { expect load(after, eggs_after, :nest(foster), day) == 1 }
  }
}

test "a late egg is suggested no foster, though a projected one that's past its dates still is" {
  due = Egg { ..egg_in(one_pair(), first_egg), today: 132 }
  expect suggested_fosters(one_pair(), due, 120) == [1, 2]
  expect suggested_fosters(one_pair(), Egg { ..due, today: 133 }, 120) == []
  expect suggested_fosters(one_pair(), Egg { ..due, today: 133, is_projected: true }, 120) == [1, 2]
}

test "a late egg fills the nest that it's moved to" {
  season = moved(one_pair(), first_egg, :settle(133, :foster(1)), 133)
  second = egg_in(season, second_egg, on: 133)
  expect suggested_fosters(season, second, 133) == [2]
}
