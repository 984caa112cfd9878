// One visit to a full foster nest, to put one egg in and carry another away.
import ./egg { Egg, EggId }
import ./journey { Place }
import ./matching { fit }
import ./moves { Move, carries_out, moved }
import ./occupancy { load }
import ./projection { all_eggs, dates_follow_earlier_days, find_egg }
import ./season { Season }

// On `day`, `egg` goes to the pair `foster`, and `other` goes from their nest to `place`.
pub data Swap { egg: EggId, day: Int, foster: Int, other: EggId, place: Place }

// On the swap's day, these two eggs are on the calendar in the places that they're to exchange.
spec fn is_between(season: Season, swap: Swap, egg: Egg, other: Egg) -> Bool {
  find_egg(season, swap.egg, egg.today) == egg
    and find_egg(season, swap.other, egg.today) == other
    and egg.place_on(swap.day) == swap.place
    and other.place_on(swap.day) == :foster(swap.foster)
    and swap.place != :parents
    and swap.place != :foster(swap.foster)
}

// `after` has the egg with the same dates, the same places before `day`, and just this move made.
spec fn has_made(after: Season, egg: Egg, move: Move, day: Int) -> Bool {
  spec now = Egg { ..egg, journey: after.journey(egg.id) }
  (if find_egg(after, egg.id, egg.today) returns found { found == now })
    and carries_out(now.journey, egg, move)
    and every earlier: Int {
      day <= earlier or now.place_on(earlier) == egg.place_on(earlier)
    }
}

// The egg goes to the pair until it hatches. The other takes its place for the rest of its spell,
// so its later moves stay.
spec fn has_swapped(after: Season, swap: Swap, egg: Egg, other: Egg) -> Bool {
  has_made(after, egg, :settle(swap.day, :foster(swap.foster)), swap.day)
    and has_made(after, other, :cut(swap.day, swap.place), swap.day)
}

pub fn swapped(season: Season, swap: Swap, today: Int) -> Season {
  // No other egg's plan changes, and nor does anything else, such as a mark.
  claim identical(result, Season { ..season, journeys: result.journeys })
  claim every id: EggId {
    id == swap.egg or id == swap.other or result.journey(id) == season.journey(id)
  }

  claim if find_egg(season, swap.egg, today) returns some(egg)
      and find_egg(season, swap.other, today) returns some(other)
      and is_between(season, swap, egg, other) {
    has_swapped(result, swap, egg, other)
  }

  cleared = moved(season, swap.other, :cut(swap.day, swap.place), today)
  after = moved(cleared, swap.egg, :settle(swap.day, :foster(swap.foster)), today)
  proof if find_egg(season, swap.egg, today) returns some(egg)
      and find_egg(season, swap.other, today) returns some(other)
      and is_between(season, swap, egg, other) {
    dates_follow_earlier_days(season, cleared, swap.day, egg)
    prove find_egg(cleared, swap.egg, today) == egg
    swap_shifts_neither_egg(season, after, swap, egg, other)
  }

  after
}

// A swap can bring a projected clutch forward, but never one of its own two eggs.
proof fn swap_shifts_neither_egg(season: Season, after: Season, swap: Swap, egg: Egg, other: Egg) {
  require is_between(season, swap, egg, other)
  require identical(after, Season { ..season, journeys: after.journeys })
  require every id: EggId {
    id == egg.id or id == other.id or after.journey(id) == season.journey(id)
  }

  require carries_out(after.journey(egg.id), egg, :settle(swap.day, :foster(swap.foster)))
  require carries_out(after.journey(other.id), other, :cut(swap.day, swap.place))

  claim has_swapped(after, swap, egg, other)

  dates_follow_earlier_days(season, after, swap.day, egg)
  dates_follow_earlier_days(season, after, swap.day, other)
}

// The swaps that would get an egg into a full nest on `day`, in the calendar's order of pairs, and
// then of eggs.
pub fn suggested_swaps(season: Season, egg: Egg, day: Int) -> List<Swap> {
  place = egg.place_on(day) else return []
  if egg.is_late() or egg.outcome is not :developing or place == :parents { return [] }

  fostered = all_eggs(season, egg.today)
    .filter(other => other.outcome is :developing and other.place_on(day) is some(:foster(_)))

  season.fosters.keys().flat_map(foster => swaps_at(season, egg, day, place, foster, fostered))
}

fn swaps_at(
  season: Season,
  egg: Egg,
  day: Int,
  place: Place,
  foster: Int,
  fostered: [Egg],
) -> List<Swap> {
  in_nest = fostered.filter(other => other.place_on(day) == :foster(foster))
  if in_nest.is_empty() or place == :foster(foster) { return [] }
  if fit(season, egg, foster, season.foster(foster), day) is not :full_on(_) { return [] }

  in_nest.filter_map(other => {
    swap = Swap { egg: egg.id, day, foster, other: other.id, place }
    after = all_eggs(swapped(season, swap, egg.today), egg.today)
    if not suits(season, after, egg, foster, day) { return none }

    // To send the other egg to fosters is to suggest them, so they have to suit it too.
    if place is :foster(left) and not suits(season, after, other, left, day) { return none }
    swap
  })
}

// Whether a pair suits an egg that comes on `arrival`, beside the rest of `eggs`. `fit` can't say,
// since it counts the eggs as they'd be if this one stayed to hatch.
fn suits(season: Season, eggs: [Egg], egg: Egg, id: Int, arrival: Int) -> Bool {
  foster = season.foster(id)
  window = egg.hatching_window() else return false
  if egg.is_late() or not foster.readiness().covers(window) { return false }
  if arrival < foster.began_sitting { return false }

  others = eggs.filter(other => other.id != egg.id)
  for day in arrival..=foster.sitting().last {
    if load(season, others, :nest(id), day) >= foster.room { return false }
  }

  true
}
