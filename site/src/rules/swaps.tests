import random
import ./egg { Spell }
import ./fixtures {
  egg_in, first_egg, made_up_season, next_clutchs_egg, one_pair_laying_again, second_egg,
  spell_starts, today,
}
import ./moves { Move }
import ./problems { find_problems }
import ./records { enter_outcome }
import ./season { Mark }

// The first egg is due on days 129 to 132, and is in incubator 1 from day 110. The second is due on
// 131 to 134, and is under foster 1 from day 115. Then these moves are made.
fn nest_taken(moves: [(EggId, Move)] = []) -> Season {
  var season = moved(one_pair_laying_again(), second_egg, :settle(115, :foster(1)), today)
  for (id, move) in moves { season = moved(season, id, move, today) }
  season
}

const usual = Swap { egg: first_egg, day: 120, foster: 1, other: second_egg, place: :incubator(1) }

test "a swap replaces the egg's later moves, and keeps the other's" {
  season =
    nest_taken([(first_egg, :settle(123, :incubator(2))), (second_egg, :settle(126, :foster(2)))])

  after = swapped(season, usual, today)
  expect spell_starts(after, first_egg)
    == [(100, :parents), (110, :incubator(1)), (120, :foster(1))]
  expect spell_starts(after, second_egg) == [
    (102, :parents), (110, :incubator(1)), (115, :foster(1)), (120, :incubator(1)),
    (126, :foster(2)),
  ]
}

test "an egg that's carried away doesn't go back to the nest if it turns out late" {
  after = swapped(nest_taken(), usual, today)
  expect egg_in(after, second_egg, on: 137).place_on(137) == :incubator(1)
}

// The swaps for the first egg.
fn swaps_on(season: Season, day: Int, on: Int = today) -> List<Swap> {
  suggested_swaps(season, egg_in(season, first_egg, on: on), day)
}

test "a swap needs an egg in the nest that day, and a pair that's ready but full" {
  expect swaps_on(nest_taken(), 114) == []
  expect swaps_on(nest_taken(), 115) == [Swap { ..usual, day: 115 }]

  var roomy = nest_taken(), brief = nest_taken()
  if edit roomy.fosters.get(1) is some(foster) { foster.room = 2 }
  if edit brief.fosters.get(1) is some(foster) { foster.gives_up_after = 26 }
  expect swaps_on(roomy, 120) == [] and swaps_on(brief, 120) == []
}

test "neither mark stops a swap, on either egg" {
  var season = nest_taken()
  season.marks[each(first_egg, second_egg)] = each(Mark.foster_first, Mark.hand_rear)
  expect swaps_on(season, 120) == [usual]
}

test "there's no swap for an egg under its parents, or in that same nest" {
  expect swaps_on(nest_taken([(first_egg, :settle(120, :parents))]), 120) == []
  expect swaps_on(nest_taken([(first_egg, :settle(121, :parents))]), 120) == [usual]
  expect swaps_on(nest_taken([(first_egg, :settle(120, :foster(1)))]), 120) == []
}

test "an outcome on either egg stops a swap, even on an earlier day" {
  id = each(first_egg, second_egg)
  var hatched = nest_taken(), failed = nest_taken()
  enter_outcome(edit hatched, id, :hatched(29), 131)
  enter_outcome(edit failed, id, :failed(25), 131)
  expect swaps_on(nest_taken(), 120, on: 131) == [usual]
  expect swaps_on(hatched, 120, on: 131) == [] and swaps_on(failed, 120, on: 131) == []
}

test "a late egg has no swap, but can be carried away to an incubator" {
  expect swaps_on(nest_taken(), 120, on: 132) == [usual]
  expect swaps_on(nest_taken(), 120, on: 133) == []

  season = swapped(nest_taken(), usual, 133)
  expect suggested_swaps(season, egg_in(season, second_egg, on: 133), 133)
    == [Swap { ..usual, egg: second_egg, other: first_egg, day: 133 }]

  fostered = moved(season, second_egg, :settle(125, :foster(2)), 133)
  expect suggested_swaps(fostered, egg_in(fostered, second_egg, on: 133), 133) == []
}

test "there's no swap once the other egg may have hatched in the nest" {
  expect swaps_on(nest_taken(), 131) == [Swap { ..usual, day: 131 }]
  expect swaps_on(nest_taken(), 132) == []
  expect swaps_on(nest_taken(), 132, on: 132) == [Swap { ..usual, day: 132 }]
}

test "there's no swap if the other egg comes back, or a third is to come" {
  away = nest_taken([(second_egg, :settle(123, :incubator(2)))])
  expect swaps_on(away, 120) == [usual]
  expect swaps_on(moved(away, second_egg, :settle(128, :foster(1)), today), 120) == []
  expect swaps_on(moved(away, next_clutchs_egg, :settle(140, :foster(1)), today), 120) == []
  expect swaps_on(moved(away, next_clutchs_egg, :settle(141, :foster(1)), today), 120) == [usual]
}

test "an egg that the swap itself would bring about is counted" {
  planned = nest_taken([(next_clutchs_egg, :settle(125, :foster(1)))])
  expect swaps_on(moved(planned, first_egg, :settle(125, :parents), today), 120) == []
}

test "the other egg goes only to fosters that suit it, even if it won't stay to hatch" (
  leaves: Bool,
) {
  var season = nest_taken([(first_egg, :settle(115, :foster(2)))])
  if leaves {
    season = moved(season, second_egg, :settle(123, :incubator(2)), today)
  }

  expect swaps_on(season, 120) == [Swap { ..usual, place: :foster(2) }]

  var brief = copy season, slow = copy season, away = copy season
  if edit brief.fosters.get(2) is some(foster) { foster.gives_up_after = 28 }
  if edit slow.fosters.get(2) is some(foster) { foster.ready_after = 27 }
  if edit away.fosters.get(2) is some(foster) {
    (foster.began_sitting, foster.ready_after) = (121, 1)
  }

  crowded = moved(season, next_clutchs_egg, :settle(140, :foster(2)), today)
  for unsuitable in [brief, slow, away, crowded] { expect swaps_on(unsuitable, 120) == [] }
}

// The rest of this file is a slow model, which tries a swap with every egg in every nest. It words
// readiness and room for itself, so that a slip in the page's rule can't change it too.

fn slow_swapped(season: Season, egg: Egg, other: Egg, day: Int) -> Season {
  (nest, left) = (other.journey.place_at(day - other.laid), egg.journey.place_at(day - egg.laid))
  var after = season, until = day
  while other.place_on(until) == nest { until += 1 }
  after.journeys.get_or_insert(egg.id, egg.journey).settle(nest, day - egg.laid)
  after.journeys.get_or_insert(other.id, other.journey)
    .stay(left, day - other.laid, until - other.laid)
  after
}

fn slow_is_ready(season: Season, id: Int, egg: Egg, day: Int) -> Bool {
  foster = season.foster(id)
  not egg.is_late()
    and foster.began_sitting <= day
    and egg.due.days()
      .all(due => (due < today and not egg.is_projected) or foster.readiness().has(due))
}

fn slow_has_room(season: Season, id: Int, egg: Egg, day: Int) -> Bool {
  (foster, others) = (season.foster(id), all_eggs(season, today).filter(it => it.id != egg.id))
  foster.sitting().days().all(it => it < day or load(season, others, :nest(id), it) < foster.room)
}

fn slow_swaps(season: Season, egg: Egg, day: Int) -> List<(Swap, Season)> {
  var found = List<(Swap, Season)>()
  place = egg.journey.place_at(day - egg.laid)
  for foster, _ in season.fosters {
    if place == :parents or not slow_is_ready(season, foster, egg, day) { continue }
    alone = moved(season, egg.id, :settle(day, :foster(foster)), today)
    if slow_has_room(alone, foster, egg, day) { continue }
    for other in all_eggs(season, today) {
      if other.id == egg.id or other.place_on(day) != :foster(foster) { continue }
      after = slow_swapped(season, egg, other, day)
      if not slow_has_room(after, foster, egg, day) { continue }
      if place is :foster(left)
          and not (slow_is_ready(after, left, other, day)
            and slow_has_room(after, left, other, day)) {
        continue
      }

      found.push((Swap { egg: egg.id, day, foster, other: other.id, place }, after))
    }
  }

  found
}

// Many of its eggs go to fosters, and some of those go on somewhere else.
fn fostered_season(seed: u32) -> Season {
  var season = made_up_season(seed), rng = random.new(seed)
  places = season.places()
  for egg in all_eggs(season, today) {
    from = egg.laid + 10 + rng.below(15)
    if rng.below(2) == 0 {
      season = moved(season, egg.id, :settle(from, :foster(1 + rng.below(3))), today)
    }

    if rng.below(4) == 0 {
      season = moved(
        season,
        egg.id,
        :settle(from + 1 + rng.below(9), places[rng.below(places.size)]),
        today,
      )
    }
  }

  season
}

fn bars(season: Season) -> List<(EggId, List<Spell>)> {
  all_eggs(season, today).map(egg => (egg.id, egg.spells()))
}

test "the swaps are the slow model's, and leave no problem in the nest" (seed: u32, offset: u8) {
  season = fostered_season(seed)
  for egg in all_eggs(season, today) {
    for day in egg.laid + 10 + offset % 4..=egg.life().last by 4 {
      expected = slow_swaps(season, egg, day)
      expect suggested_swaps(season, egg, day) == expected.map(it => it.0)
      for (swap, model) in expected {
        after = swapped(season, swap, today)
        expect bars(after) == bars(model)
        for problem in find_problems(after, all_eggs(after, today)) {
          expect problem.span.last < day or match problem.trouble {
            :overflow(:nest(id), _) => id != swap.foster and swap.place != :foster(id)
            :cold_nest(_) | :early_hatch(_) => problem.eggs[0].id != egg.id
            else => true
          }
        }
      }
    }
  }
}
