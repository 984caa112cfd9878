import ./fixtures { first_egg, next_clutchs_egg, one_pair, one_pair_laying_again, today }
import ./moves { moved }
import ./projection { find_egg }
import ./soundness { verify }

fn with_next_egg_planned() -> Season {
  moved(one_pair_laying_again(), next_clutchs_egg, :settle(130, :incubator(2)), today)
}

test "a projected egg keeps its plan when it's laid on another day" {
  var season = with_next_egg_planned()
  enter_clutch(edit season, 1, 1, [126], 2)
  expect all_eggs(season, today).map(egg => egg.laid) == [100, 102, 126, 129]
  expect all_eggs(season, today)[2].spells().map(spell => spell.span.first) == [126, 132]
}

test "a hatch stays on its day when the laying date is mended" {
  var season = one_pair()
  enter_outcome(edit season, first_egg, :hatched(30))
  enter_clutch(edit season, 1, 0, [98, 102], 2)
  expect find_egg(season, first_egg, today)?.outcome == :hatched(32)
  expect enter_clutch(edit season, 1, 0, [131, 132], 2) fails :outcome_out_of_reach
}

test "a place can't be deleted from under an egg" {
  var season = with_next_egg_planned()
  expect delete_place(edit season, :incubator(2), today) fails :in_use(EggId {
    clutch: 1,
    number: 0,
    ..,
  })

  delete_place(edit season, :foster(2), today)
  expect season.fosters.keys() == [1] and season.incubators.keys() == [1, 2]
}

test "a plan that's out of sight doesn't bring a deleted place back" {
  var season = moved(with_next_egg_planned(), first_egg, :settle(100, :parents), today)
  delete_place(edit season, :incubator(2), today)
  verify(season)
}

test "deleted eggs leave no plans for later ones to inherit" {
  var season = with_next_egg_planned()
  enter_clutch(edit season, 1, 0, [100], 1)
  expect season.journeys.keys() == [first_egg, next_clutchs_egg]
  delete_clutch(edit season, 1, 0)
  expect season.journeys.is_empty()

  season = with_next_egg_planned()
  delete_pair(edit season, 1)
  expect season.journeys.is_empty()
}
