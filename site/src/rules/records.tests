import ./fixtures {
  first_egg, laying_days, next_clutchs_egg, one_pair, one_pair_laying_again, second_egg, today,
}
import ./moves { moved }
import ./soundness { verify }

fn with_next_egg_planned() -> Season {
  moved(one_pair_laying_again(), next_clutchs_egg, :settle(130, :incubator(2)), today)
}

test "a projected egg keeps its plan when it's laid on another day" {
  var season = with_next_egg_planned()
  enter_clutch(edit season, 1, 1, [126], 2, today)
  expect laying_days(season) == [100, 102, 126, 129]
  expect all_eggs(season, today)[2].spells().map(spell => spell.span.first) == [126, 132]
}

test "a projected egg's moves go by age, though they're past when its laying is entered" {
  var season = with_next_egg_planned()
  enter_clutch(edit season, 1, 1, [126], 2, 140)
  expect season.journeys == with_next_egg_planned().journeys
}

test "a place can't be deleted from under an egg" {
  var season = with_next_egg_planned()
  expect delete_place(edit season, :incubator(2), today) fails :in_use(EggId {
    clutch: 1,
    number: 0,
    ..,
  })

  delete_place(edit season, :foster(2), today)
  expect season.fosters.keys() == [1] and season.incubators.keys() == [1, 2]
}

test "a plan that's out of sight doesn't bring a deleted place back" {
  var season = moved(with_next_egg_planned(), first_egg, :settle(100, :parents), today)
  delete_place(edit season, :incubator(2), today)
  verify(season)
}

test "deleted eggs leave no plans for later ones to inherit" {
  var season = with_next_egg_planned()
  enter_clutch(edit season, 1, 0, [100], 1, today)
  expect season.journeys.keys() == [first_egg, next_clutchs_egg]
  delete_clutch(edit season, 1, 0)
  expect season.journeys.is_empty()

  season = with_next_egg_planned()
  delete_pair(edit season, 1)
  expect season.journeys.is_empty()
}

fn with_marks() -> Season {
  var season = one_pair_laying_again()
  for egg in [first_egg, second_egg, next_clutchs_egg] { mark_egg(edit season, egg, :hand_rear) }
  season
}

test "a mark outlasts its egg's being hidden, laid, corrected or hatched" {
  var season = with_marks()
  set_finished(edit season, 1, true)
  enter_clutch(edit season, 1, 1, [126], 2, today)
  enter_clutch(edit season, 1, 0, [99, 101], 2, today)
  enter_outcome(edit season, first_egg, :hatched(30), 130)
  expect season.marks == with_marks().marks
}

test "deleted eggs leave no marks for later ones to inherit" {
  var season = with_marks()
  enter_clutch(edit season, 1, 0, [100], 1, today)
  expect season.marks.keys() == [first_egg, next_clutchs_egg]
  delete_clutch(edit season, 1, 0)
  expect season.marks.is_empty()

  season = with_marks()
  delete_pair(edit season, 1)
  expect season.marks.is_empty()
  expect next_season(with_marks(), true).marks.is_empty()
}

test "a pair has no awaited or projected eggs for as long as it's finished" {
  var season = with_next_egg_planned()
  enter_clutch(edit season, 1, 0, [100, 102], 3, today)
  season = moved(season, EggId { ..first_egg, number: 2 }, :settle(110, :incubator(1)), today)
  before = all_eggs(season, today)
  expect laying_days(season) == [100, 102, 105, 124, 127]
  set_finished(edit season, 1, true)
  expect all_eggs(season, today) == before[..2]
  set_finished(edit season, 1, false)
  expect all_eggs(season, today) == before
}

test "a pair is no longer finished once it lays in any clutch, but stays so after a correction" {
  var season = one_pair()
  set_finished(edit season, 1, true)
  enter_clutch(edit season, 1, 0, [99, 103], 4, today)
  enter_clutch(edit season, 1, 0, [99], 2, today)
  expect season.is_finished(1) and laying_days(season) == [99]

  enter_clutch(edit season, 1, 1, [124], 2, today)
  expect not season.is_finished(1) and laying_days(season) == [99, 124, 127]

  set_finished(edit season, 1, true)
  enter_clutch(edit season, 1, 0, [99, 101], 2, today)
  expect not season.is_finished(1) and laying_days(season) == [99, 101, 124, 127]
}

test "no pair is finished in a new season" {
  var season = one_pair()
  set_finished(edit season, 1, true)
  expect next_season(season, true).pairs.values() == [Pair { name: "Ash" }]
}

test "an egg can hatch at just half the shortest incubation, and fail on the day it's laid" {
  var season = one_pair()
  season.species.shortest_incubation = 30
  expect enter_outcome(edit season, first_egg, :hatched(14), 115) fails :too_young_to_hatch(14)
  enter_outcome(edit season, first_egg, :hatched(15), 115)
  enter_outcome(edit season, first_egg, :failed(0), 100)
  expect enter_outcome(edit season, first_egg, :failed(0), 99) fails :outcome_after_today
}

test "a clutch can't be cut short of an egg that has failed" {
  var season = one_pair()
  enter_clutch(edit season, 1, 0, [100, 102, 104], 3, today)
  enter_outcome(edit season, EggId { ..first_egg, number: 2 }, :failed(1), 105)
  for size in [1, 3] {
    expect enter_clutch(edit season, 1, 0, [100], size, today) fails :would_lose_outcome(EggId {
      number: 2,
      ..,
    })
  }

  expect laying_days(season)[..3] == [100, 102, 104]
}
