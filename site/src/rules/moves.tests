import ./fixtures {
  Step, egg_in, first_egg, next_clutchs_egg, one_pair, one_pair_laying_again, second_egg,
  spell_starts, today,
}

fn three_spells() -> Season {
  moved(one_pair_laying_again(), first_egg, :cut(125, :foster(1)), today)
}

test "a cut keeps later moves, and settling replaces them" {
  expect spell_starts(moved(three_spells(), first_egg, :cut(115, :incubator(2)), today), first_egg)
    == [(100, :parents), (110, :incubator(1)), (115, :incubator(2)), (125, :foster(1))]
  expect spell_starts(moved(three_spells(), first_egg, :settle(105, :foster(2)), today), first_egg)
    == [(100, :parents), (105, :foster(2))]
}

test "a spell that's given its neighbor's place joins it" {
  expect spell_starts(moved(three_spells(), first_egg, :cut(110, :parents), today), first_egg)
    == [(100, :parents), (125, :foster(1))]
}

test "a shifted move stops a day short of its neighbors" {
  for (wanted, reached) in [(107, 107), (113, 113), (0, 101), (999, 124)] {
    expect spell_starts(moved(three_spells(), first_egg, :shift(110, wanted), today), first_egg)
      == [(100, :parents), (reached, :incubator(1)), (125, :foster(1))]
  }
}

test "removing a clutch takes a later egg as it's laid, and keeps a planned fostering" {
  planned = moved(one_pair(), first_egg, :settle(125, :foster(1)), today)
  season = with_clutch_removed(planned, first_egg, 101, :incubator(1), today)
  expect spell_starts(season, first_egg)
    == [(100, :parents), (101, :incubator(1)), (125, :foster(1))]
  expect spell_starts(season, second_egg) == [(102, :incubator(1))]
  expect spell_starts(season, next_clutchs_egg) == [(116, :parents)]
}

test "a projected egg's plan follows it when the removal is put off" {
  planned = moved(one_pair_laying_again(), next_clutchs_egg, :cut(130, :incubator(2)), today)
  expect spell_starts(moved(planned, first_egg, :shift(110, 113), today), next_clutchs_egg)
    == [(127, :parents), (133, :incubator(2))]
}

test "no move changes the age of the egg that's moved, even a projected one" (steps: List<Step>) {
  var season = one_pair_laying_again()
  for step in steps {
    (id, move) = step.in_season(season)
    before = egg_in(season, id)
    season = moved(season, id, move, today)
    after = egg_in(season, id)
    expect after == Egg { ..before, journey: after.journey }
    expect after.spells().sum(spell => spell.span.size()) == 33
  }
}

type LateDay = Int where 133 <= it <= 260

test "no move changes a late egg's age or its days, and a cut puts it where it's sent" (
  steps: List<Step>,
  now: LateDay,
) {
  var season = one_pair_laying_again()
  for step in steps {
    (id, move) = step.in_season(season, on: now)
    before = egg_in(season, id, on: now)
    season = moved(season, id, move, now)
    after = egg_in(season, id, on: now)
    expect after == Egg { ..before, journey: after.journey }
    if move is :cut(day, place) { expect after.place_on(day) == place }
    if id == first_egg { expect after.spells().last()?.span.last == min(now, 250) }
  }
}
