import ./calendar_eggs { find_egg }
import ./fixtures {
  Step, after_steps, first_egg, next_clutchs_egg, one_pair, one_pair_laying_again, second_egg,
  spell_starts, today,
}
import ./moves { moved }
import ./records { enter_clutch, enter_outcome }

test "a hatch stays on its day when the laying date is mended" {
  var season = one_pair()
  enter_outcome(edit season, first_egg, :hatched(30), 130)
  enter_clutch(edit season, 1, 0, [98, 102], 2, today)
  expect find_egg(season, first_egg, today)?.outcome == :hatched(32)
  expect enter_clutch(edit season, 1, 0, [131, 132], 2, today) fails :outcome_out_of_reach
}

test "a hatch that an old season holds for after today stays in its nest" {
  var season = moved(one_pair(), first_egg, :settle(130, :foster(1)), today)
  enter_outcome(edit season, first_egg, :hatched(30), 130)
  enter_clutch(edit season, 1, 0, [101, 102], 2, 120)
  expect find_egg(season, first_egg, 120)?.place_on(130) == :foster(1)
}

test "of two moves that a correction brings to tomorrow, the later one stands" {
  var season = moved(one_pair_laying_again(), first_egg, :settle(112, :foster(1)), today)
  enter_clutch(edit season, 1, 0, [95, 102], 2, 108)
  expect spell_starts(season, first_egg, on: 108) == [(95, Place.parents), (109, Place.foster(1))]
}

// The moves in a plan, each with its date. Every egg is laid in its parents' nest.
fn dated_moves(journey: Journey, laid: Int) -> List<(Int, Place)> {
  var moves = List<(Int, Place)>()
  for age in 0..=journey.days.size {
    place = journey.place_at(age)
    if place != (moves.last()?.1 else :parents) { moves.push((laid + age, place)) }
  }

  moves
}

// A slow model of a correction: a move that's dated today or earlier keeps its date, and a
// later one shifts, but never to before tomorrow. The last move that's due by a day stands.
fn place_after_correction(moves: [(Int, Place)], shift: Int, on: Int, day: Int) -> Place {
  var place = Place.parents
  for (date, to) in moves {
    corrected = if date <= on { date } else { max(date + shift, on + 1) }
    if corrected <= day { place = to }
  }

  place
}

type Offset = Int where 0 <= it <= 50

test "a correction gives the moves that a slow model does, whatever the plan and the day" (
  steps: List<Step>,
  corrections: List<(Offset, Offset, Offset)>,
) {
  var season = after_steps(steps)
  for (first, second, elapsed) in corrections {
    (before, on) = (copy season, 90 + elapsed)
    days: List<Day> = [80 + first, 80 + first + second % 5]
    enter_clutch(edit season, 1, 0, days, 2, on)
    for egg in [first_egg, second_egg] {
      (was, now) = (before.pair(1).laying_days()[egg.number], days[egg.number])
      moves = dated_moves(before.journey(egg), was)
      journey = season.journey(egg)
      for age in 0..120 {
        expect journey.place_at(age) == place_after_correction(moves, now - was, on, now + age)
      }
    }

    expect season.journey(next_clutchs_egg) == before.journey(next_clutchs_egg)
  }
}
