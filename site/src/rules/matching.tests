import ./calendar_eggs { all_eggs }
import ./fixtures { first_egg, made_up_season, one_pair_laying_again, second_egg, today }
import ./moves { moved }
import ./records { enter_outcome }
import ./season { LaidEgg, Laying, Pair }
import ./suitability { suggested_fosters }

fn entrants(season: Season, on: Int) -> List<EggId> {
  ranked(season, all_eggs(season, on)).map(egg => egg.id)
}

test "an egg takes part until it's late, or has an outcome" {
  var season = one_pair_laying_again()
  expect entrants(season, 132) == [first_egg, second_egg]
  expect entrants(season, 133) == [second_egg]
  enter_outcome(edit season, first_egg, :hatched(30), 130)
  enter_outcome(edit season, second_egg, :failed(28), 130)
  expect entrants(season, 130) == []
}

test "eggs whose windows are both open still rank by their first due dates" {
  var season = one_pair_laying_again()
  season.pairs[2] = Pair { name: "Birch", layings: [Laying { eggs: [LaidEgg { laid: 99 }] }] }
  older = EggId { ..first_egg, pair: 2 }
  season = moved(season, older, :settle(110, :incubator(1)), today)
  expect entrants(season, 131) == [older, first_egg, second_egg]
}

test "an egg has to be in incubators on all that's left of its window" {
  // The first egg is due on days 129 to 132.
  warmed = moved(one_pair_laying_again(), first_egg, :settle(120, :foster(1)), today)
  season = moved(warmed, first_egg, :settle(130, :incubator(2)), today)
  expect entrants(season, 129) == [second_egg]
  expect entrants(season, 130) == [first_egg, second_egg]
  expect entrants(moved(season, first_egg, :settle(132, :incubator(1)), 130), 130).has(first_egg)
  expect entrants(moved(season, first_egg, :settle(132, :parents), 130), 130) == [second_egg]
}

test "an egg that fosters only keep warm leaves its room to one whose window opens later" {
  // The second egg's window opens on day 131, when the projected egg has gone.
  var season = one_pair_laying_again()
  season.fosters.retain((id, _) => id == 1)
  if edit season.fosters.get(1) is some(foster) { foster.room = 2 }
  visitor = EggId { pair: 1, clutch: 1, number: 0 }
  season = moved(season, visitor, :settle(125, :foster(1)), today)
  season = moved(season, visitor, :settle(131, :parents), today)
  season.marks[second_egg] = :foster_first
  expect match_fosters(season, all_eggs(season, today)).keys() == [second_egg, first_egg]
}

// The rest of this file is a slow model of who gets a nest, and whose. It goes down the ranks and
// tries every suggestion, so it shares no search with the code that it checks.

fn is_entrant(season: Season, egg: Egg) -> Bool {
  if egg.outcome is not :developing or egg.is_late() { return false }
  (not egg.is_projected or egg.laid >= today)
    and season.marks.get(egg.id) != :hand_rear
    and egg.due.days().all(day => day < today or egg.place_on(day) is some(:incubator(_)))
}

pub fn opening(egg: Egg) -> Int { max(egg.due.first, today) }

// Whether each pair would be suggested for its egg, once all the eggs have been moved.
fn can_take(season: Season, plan: [(Egg, Int)]) -> Bool {
  var after = season
  for (egg, foster) in plan {
    after = moved(after, egg.id, :settle(opening(egg), :foster(foster)), today)
  }

  plan.all(((egg, foster)) => suggested_fosters(after, egg, opening(egg)).has(foster))
}

fn can_have_nests(season: Season, plan: List<(Egg, Int)>, rest: [Egg]) -> Bool {
  if not can_take(season, plan) { return false }
  egg = rest.first() else return true
  season.fosters.keys().any(foster => can_have_nests(season, plan + [(egg, foster)], rest[1..]))
}

pub fn slow_pairs(season: Season) -> List<(Egg, Int)> {
  eggs = all_eggs(season, today).filter(egg => is_entrant(season, egg))
  var chosen = List<Egg>()
  for is_first in [true, false] {
    for is_projected in [false, true] {
      for egg in eggs.sorted_by(it => it.due.first) {
        if (season.marks.get(egg.id) == :foster_first) != is_first { continue }
        if egg.is_projected != is_projected { continue }
        if can_have_nests(season, [], chosen + [egg]) { chosen.push(egg) }
      }
    }
  }

  var plan = List<(Egg, Int)>()
  fosters = season.fosters.keys().sorted_by(id => season.foster(id).sitting().last)
  for rank, egg in chosen {
    foster =
      fosters.first_where(id => can_have_nests(season, plan + [(egg, id)], chosen[rank + 1..]))
    plan.push((egg, foster else panic("a chosen egg has a nest")))
  }

  plan
}

test "the pairs are those that trying every suggestion gives" (seed: u32) {
  set_time_limit(120s)
  season = made_up_season(seed)
  expect match_fosters(season, all_eggs(season, today))
    == Map.of(slow_pairs(season), ((egg, foster)) => (egg.id, foster))
}
