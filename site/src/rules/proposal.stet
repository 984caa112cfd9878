// A plan that fosters as many eggs as can be, for the keeper to accept or not.
import ./calendar_eggs { all_eggs }
import ./egg { Egg, EggId }
import ./journey { Journey }
import ./matching { match_fosters, no_matching_exceeds, ranked, takes_part, window_of }
import ./occupancy { Site, load, takes_room, time_in_pens }
import ./problems { Trouble, has_trouble, is_overfull }
import ./replanning { are_replanned, dates_follow_days_at_home }
import ./season { Season }
import ./suitability { has_room_from, is_ready_for, is_ready_throughout }

pub data Fostering { foster: Int, day: Int }

// `full` has the pairs that are ready for the egg.
pub data LeftOver { key egg: EggId, full: List<Int> }

pub data Proposal {
  // The earliest window comes first.
  moves: Map<EggId, Fostering>,
  left_over: List<LeftOver>,
  // The season once the moves have been made.
  accepted: Season,
}

// The egg takes part, and goes from an incubator to a pair that's sitting and will be ready. That's
// by the day its window opens, no earlier than the keeper asked, and not in the past.
spec fn is_allowed(season: Season, egg: Egg, move: Fostering) -> Bool {
  takes_part(season, egg)
    and is_ready_for(season, egg, move.foster, move.day)
    and egg.today <= move.day
    and egg.hatching_window() is some(window)
    and window.first - season.days_ahead <= move.day <= window.first
    and every day in move.day..=window.last { egg.place_on(day) is some(:incubator(_)) }
}

spec fn is_made(journey: Journey, egg: Egg, move: Fostering) -> Bool {
  every age: Size {
    journey.place_at(age)
      == if egg.laid + age >= move.day { :foster(move.foster) } else { egg.journey.place_at(age) }
  }
}

// `after` has these moves, each of which is allowed, and differs in no other way.
spec fn has_just(after: Season, moves: Map<EggId, Fostering>, season: Season, eggs: [Egg]) -> Bool {
  identical(after, Season { ..season, journeys: after.journeys })
    and (every id: EggId { moves.has(id) or after.journey(id) == season.journey(id) })
    and (every id, _ in moves {
      any egg in eggs { egg.id == id }
    })
    and every egg in eggs {
      if moves.get(egg.id) is some(move) {
        is_allowed(season, egg, move) and is_made(after.journey(egg.id), egg, move)
      }
    }
}

// Nowhere is fuller than it was, except for nests that are still within their room.
spec fn crowds_nothing(season: Season, after: [Egg], before: [Egg]) -> Bool {
  every site: Site {
    every day: Int {
      spec count = load(season, after, site, day)
      count <= load(season, before, site, day)
        or (site is :nest(id)
          and season.fosters.get(id) is some(foster)
          and (count <= foster.room or day > foster.began_sitting + foster.gives_up_after))
    }
  }
}

// The list has just the eggs that take part and have no move, each with the pairs that are ready.
spec fn are_left_over(
  list: [LeftOver],
  season: Season,
  eggs: [Egg],
  moves: Map<EggId, Fostering>,
) -> Bool {
  (every egg in eggs {
    moves.has(egg.id) or not takes_part(season, egg) or any left in list { left.egg == egg.id }
  })
    and every left in list {
      not moves.has(left.egg) and any egg in eggs {
        egg.id == left.egg and takes_part(season, egg) and are_ready_for(left.full, season, egg)
      }
    }
}

spec fn are_ready_for(fosters: [Int], season: Season, egg: Egg) -> Bool {
  every id: Int {
    fosters.has(id) == (season.fosters.get(id) is some(foster) and is_ready_throughout(foster, egg))
  }
}

pub fn propose(season: Season, today: Int) -> Proposal {
  spec before = all_eggs(season, today)
  claim has_just(result.accepted, result.moves, season, before)
  claim are_left_over(result.left_over, season, before, result.moves)
  claim no_matching_exceeds(season, before, before.count(egg => result.moves.has(egg.id)))
  claim if all_eggs(result.accepted, today) returns after {
    are_replanned(after, before, result.accepted) and crowds_nothing(season, after, before)
  }

  eggs = all_eggs(season, today)
  pairs = match_fosters(season, eggs)
  turns = List
    .filled_by(eggs.size, index => index)
    .filter(index => pairs.has(eggs[index].id))
    .sorted_by(index => window_of(eggs[index]).first)

  var moves = Map<EggId, Fostering>(), accepted = copy season, planned = copy eggs
  for done, index in turns {
    invariant has_just(accepted, moves, season, eggs)
    invariant are_replanned(planned, eggs, accepted)
    invariant crowds_nothing(season, planned, eggs)
    invariant every i, egg in eggs { moves.has(egg.id) == turns[..done].has(i) }

    egg = eggs[index]
    foster = pairs.get(egg.id) else panic("only a chosen egg has a turn")
    day = moving_day(season, planned, egg, foster) else panic("a chosen egg's nest has room")
    var journey = egg.journey
    journey.settle(:foster(foster), egg.age_on(day))

    // An egg has one turn, so it hasn't been moved yet.
    prove not turns[..done].has(index)
    prove planned[index] == egg
    proof one_move_crowds_nothing(season, planned, eggs, index, journey, Fostering { foster, day })
    planned[index] = Egg { ..egg, journey }
    accepted.journeys[egg.id] = journey
    moves[egg.id] = Fostering { foster, day }
  }

  prove every egg in eggs { moves.has(egg.id) == pairs.has(egg.id) }
  proof count_same(eggs, egg => moves.has(egg.id), egg => pairs.has(egg.id))
  proof dates_follow_days_at_home(season, accepted, today)

  Proposal { moves, left_over: left_over_from(season, eggs, moves), accepted }
}

// These three are worded from the calendar that the keeper sees after accepting. In the first, a
// place that's over its room on some day was at least as far over before.
pub proof fn accepting_causes_no_overflow(season: Season, today: Int, site: Site, day: Int) {
  claim if all_eggs(season, today) returns before
      and propose(season, today) returns proposal
      and all_eggs(proposal.accepted, today) returns after
      and is_overfull(proposal.accepted, after, site, day) {
    is_overfull(season, before, site, day)
      and load(proposal.accepted, after, site, day) <= load(season, before, site, day)
  }
}

// No egg goes cold, or may hatch too early for its fosters, unless it did before.
pub proof fn accepting_causes_no_trouble(season: Season, today: Int, trouble: Trouble, day: Int) {
  claim if all_eggs(season, today) returns before
      and propose(season, today) returns proposal
      and all_eggs(proposal.accepted, today) returns after {
    every i, egg in after {
      not has_trouble(proposal.accepted, egg, trouble, day)
        or has_trouble(season, before[i], trouble, day)
    }
  }
}

// The calendar has the same eggs, projected ones included, with the same dates and the same past.
pub proof fn accepting_changes_no_date(season: Season, today: Int, day: Int) {
  claim if all_eggs(season, today) returns before
      and propose(season, today) returns proposal
      and all_eggs(proposal.accepted, today) returns after {
    after.size == before.size and every i, egg in before {
      (after[i].id, after[i].laid, after[i].due) == (egg.id, egg.laid, egg.due)
        and (today <= day or after[i].place_on(day) == egg.place_on(day))
    }
  }
}

proof fn one_move_crowds_nothing(
  season: Season,
  planned: [Egg],
  eggs: [Egg],
  index: Size,
  journey: Journey,
  move: Fostering,
) {
  require index < planned.size and crowds_nothing(season, planned, eggs)
  require is_allowed(season, planned[index], move) and is_made(journey, planned[index], move)
  require has_room_from(season, planned, move.foster, move.day)

  spec (egg, fostered) = (planned[index], Egg { ..planned[index], journey })
  claim crowds_nothing(season, planned.with_item_at(index, fostered), eggs)

  // The only room that the egg newly takes is in its nest, from the day of the move.
  prove every site: Site {
    every day: Int {
      if takes_room(season, fostered, site, day) {
        takes_room(season, egg, site, day) or (site == :nest(move.foster) and move.day <= day)
      }
    }
  }
}

fn left_over_from(season: Season, eggs: [Egg], moves: Map<EggId, Fostering>) -> List<LeftOver> {
  claim are_left_over(result, season, eggs, moves)

  ranked(season, eggs)
    .filter(egg => not moves.has(egg.id))
    .map(egg => LeftOver { egg: egg.id, full: ready_fosters(season, egg) })
}

fn ready_fosters(season: Season, egg: Egg) -> List<Int> {
  claim are_ready_for(result, season, egg)

  window = window_of(egg)
  season.fosters.keys().filter(id => season.foster(id).readiness().covers(window))
}

// The first day on which the egg may go to this pair, or none if they can't take it. It looks back
// from the window, since a day that won't do rules out all those before it.
fn moving_day(season: Season, eggs: [Egg], egg: Egg, id: Int) -> Int? {
  proved require takes_part(season, egg)
  claim if result is some(day) {
    is_allowed(season, egg, Fostering { foster: id, day }) and has_room_from(season, eggs, id, day)
  }

  claim every day: Int {
    if is_allowed(season, egg, Fostering { foster: id, day })
        and has_room_from(season, eggs, id, day) {
      result is some(first) and first <= day
    }
  }

  (foster, window) = (season.foster(id), window_of(egg))
  if not foster.readiness().covers(window) { return none }
  earliest =
    max(max(window.first - season.days_ahead, foster.began_sitting), max(egg.laid, egg.today))

  var from = foster.sitting().last + 1
  while from > earliest {
    day = from - 1
    if day < window.first and egg.place_on(day) is not some(:incubator(_)) { break }
    if load(season, eggs, :nest(id), day) >= foster.room { break }
    from = day
  }

  if from <= window.first { from } else { none }
}

// The most chicks that the pens may hold on one day, from today on.
pub fn peak_in_pens(season: Season, today: Int) -> Int {
  spec all = all_eggs(season, today)
  claim every day: Int { day < today or load(season, all, :pens, day) <= result }
  claim any day: Int { today <= day and load(season, all, :pens, day) == result }

  eggs = all_eggs(season, today)
  last = eggs.filter_map(egg => time_in_pens(season, egg)?.last).max() else today

  var peak = 0
  for day in today..=max(today, last) {
    invariant every earlier in today..day { load(season, eggs, :pens, earlier) <= peak }

    peak = max(peak, load(season, eggs, :pens, day))
  }

  peak
}
