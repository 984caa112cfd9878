import ./calendar_eggs { all_eggs, find_egg }
import ./fixtures { first_egg, laying_days, next_clutchs_egg, one_pair, second_egg, today }
import ./journey { Journey }

fn taken_at(age: Size) -> Journey {
  Journey { days: List.filled(age, :parents), afterward: :incubator(1) }
}

fn removed_on_110() -> Season {
  var season = one_pair()
  season.journeys[first_egg] = taken_at(5)
  season.journeys[second_egg] = taken_at(8)
  season
}

test "nothing is projected while one egg stays with the parents" {
  var season = one_pair()
  season.journeys[first_egg] = taken_at(5)
  expect laying_days(season) == [100, 102]
}

test "the next clutch is counted from the day that the last egg goes" {
  expect laying_days(removed_on_110()) == [100, 102, 124, 127]
}

test "a clutch that's given back to hatch wasn't removed" {
  var season = removed_on_110()
  season.journeys.get_or_insert(first_egg, Journey {}).settle(:parents, 32)
  expect laying_days(season) == [100, 102]
}

test "a failed egg empties the nest the next day" {
  var season = one_pair()
  season.journeys[first_egg] = taken_at(5)
  if edit season.pairs.get(1) is some(pair) { pair.layings[0].eggs[1].outcome = :failed(10) }
  expect laying_days(season) == [100, 102, 127, 130]
}

test "removing a projected clutch projects another, up to the species' limit" {
  var season = removed_on_110()
  for clutch in 1..=2 {
    for number in 0..2 {
      season.journeys[EggId { pair: 1, clutch, number }] = taken_at(0)
    }
  }

  expect laying_days(season) == [100, 102, 124, 127, 141, 144]
}

test "a clutch may begin on the last day of laying, but no later" {
  expect find_egg(Season { ..removed_on_110(), laying_ends: 124 }, next_clutchs_egg, today)
    is not none
  expect find_egg(Season { ..removed_on_110(), laying_ends: 123 }, next_clutchs_egg, today) is none
}

test "the rest of a half-laid clutch follows its newest egg" {
  var season = one_pair()
  if edit season.pairs.get(1) is some(pair) { pair.layings[0].awaited = 2 }
  expect laying_days(season) == [100, 102, 105, 108]
  expect all_eggs(season, today).map(egg => egg.is_projected) == [false, false, true, true]
}
