import ./fixtures { egg_in, first_egg, made_up_season, one_pair_laying_again, second_egg, today }
import ./matching { opening, slow_pairs }
import ./moves { moved }
import ./problems { find_problems }
import ./soundness { verify }
import ./species { Species }
import ./suitability { fit, suggested_fosters }

fn days_of(season: Season, on: Int) -> List<Int> {
  propose(season, on).moves.values().map(move => move.day)
}

test "a move is as far ahead as was asked, unless that's too early for the egg or the pair" {
  // The windows open on days 129 and 131, and the eggs leave their parents on day 110.
  var season = one_pair_laying_again()
  expect days_of(season, today) == [126, 128]
  expect days_of(season, 127) == [127, 128]
  expect days_of(season, 132) == [132, 132]
  season.days_ahead = 0
  expect days_of(season, today) == [129, 131]
  season.days_ahead = 30
  expect days_of(season, today) == [110, 110]

  // Now the second egg is never under its parents, and its fosters only begin to sit on day 105.
  season = moved(season, second_egg, :settle(102, :incubator(1)), today)
  expect days_of(season, today) == [110, 105]
  if edit season.fosters.get(2) is some(foster) {
    (foster.began_sitting, foster.gives_up_after) = (90, 60)
  }

  expect days_of(season, today) == [110, 102]
}

test "the pens' peak leaves out the days before today" {
  var season = one_pair_laying_again()
  if edit season.pairs.get(first_egg.pair) is some(pair) {
    for edit egg in pair.layings[0].eggs { egg.outcome = :hatched(30) }
  }

  // The chicks are in the pens on days 130 to 150, and 132 to 152.
  expect [150, 151, 152, 153].map(day => peak_in_pens(season, day)) == [2, 1, 1, 0]
}

// A slow model of the moves' days. It makes each move as the keeper would, on the first day that
// its pair is suggested.
fn slow_moves(season: Season) -> (List<(EggId, Fostering)>, Season) {
  calendar = all_eggs(season, today)
  var moves = List<(EggId, Fostering)>(), after = season
  for (egg, foster) in slow_pairs(season).sorted_by(((egg, _)) => {
    (opening(egg), calendar.find(egg) else panic("it's on the calendar"))
  }) {
    var day = opening(egg) - season.days_ahead
    sat_on = egg.life().days().filter(it => egg.place_on(it) is some(:parents | :foster(_)))
    while day < today
        or day < egg.laid
        or sat_on.any(it => day <= it)
        or not suggested_fosters(after, egg, day).has(foster) {
      day += 1
    }

    moves.push((egg.id, Fostering { foster, day }))
    after = moved(after, egg.id, :settle(day, :foster(foster)), today)
  }

  (moves, after)
}

test "the moves are those that following each suggestion in turn gives" (seed: u32) {
  set_time_limit(120s)
  season = made_up_season(seed)
  (proposal, (moves, after)) = (propose(season, today), slow_moves(season))
  expect proposal.moves.map((id, move) => (id, move)) == moves
  expect proposal.accepted == after
  verify(proposal.accepted)
}

test "the pairs that are named for a left-over egg are just those that are too full" (seed: u32) {
  proposal = propose(made_up_season(seed), today)
  after = proposal.accepted
  for left in proposal.left_over {
    egg = egg_in(after, left.egg)
    expect left.full
      == after.fosters.keys().filter(id => { fit(after, egg, id, opening(egg)) is :full_on(_) })
  }

  again = propose(after, today)
  expect again.moves.is_empty() and again.left_over == proposal.left_over
}

test "accepting brings no new problem, and changes no date and no past day" (seed: u32) {
  season = made_up_season(seed)
  accepted = propose(season, today).accepted
  (before, after) = (all_eggs(season, today), all_eggs(accepted, today))
  expect after.map(egg => (egg.id, egg.laid, egg.due))
    == before.map(egg => (egg.id, egg.laid, egg.due))
  for index, egg in before {
    for day in egg.laid..today { expect after[index].place_on(day) == egg.place_on(day) }
  }

  known = find_problems(season, before)
  for problem in find_problems(accepted, after) {
    expect known.any(
      it => it.span.covers(problem.span) and match (it.trouble, problem.trouble) {
        (:overflow(site, peak), :overflow(same, lower)) => site == same and lower <= peak
        else => it == problem
      }
    )
  }
}

// Four made-up seasons in one, with a dozen foster pairs to shuffle among.
fn large_season(seed: u32) -> Season {
  var season = made_up_season(seed)
  for part in 1..4 {
    other = made_up_season(seed +% u32(part))
    for id, pair in other.pairs { season.pairs[10 * part + id] = pair }
    for id, foster in other.fosters { season.fosters[10 * part + id] = foster }
    for id, journey in other.journeys {
      season.journeys[EggId { ..id, pair: 10 * part + id.pair }] = journey
    }
  }

  season
}

// A matching that isn't the largest, or that a nest has no room for, would panic.
test "a large season is matched in one go, whatever the timings and the date" (
  seed: u32,
  shortest: u8,
  spread: u8,
  wait: u8,
) {
  set_time_limit(120s)
  var season = large_season(seed)
  season.species = Species {
    ..season.species,
    shortest_incubation: 15 + shortest % 25,
    longest_incubation: 15 + shortest % 25 + spread % 12,
  }

  on = today + wait % 40
  proposal = propose(season, on)
  expect propose(proposal.accepted, on).moves.is_empty()

  season.days_ahead = 30 - season.days_ahead
  expect propose(season, on).moves.map((id, move) => (id, move.foster))
    == proposal.moves.map((id, move) => (id, move.foster))
}
