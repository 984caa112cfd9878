// One visit to a full foster nest, to put one egg in and carry another away.
import ./calendar_eggs { all_eggs, find_egg }
import ./egg { Egg, EggId }
import ./journey { Place }
import ./moves { Move, carries_out, moved }
import ./occupancy { load, takes_room }
import ./problems { is_overfull }
import ./replanning { dates_follow_earlier_days }
import ./season { Season }
import ./suitability { fit, fit_among, is_ready_for, may_suggest, one_egg_adds_at_most_one, suits }

// On `day`, `egg` goes to the pair `foster`, and `other` goes from their nest to `place`.
pub data Swap { egg: EggId, day: Int, foster: Int, other: EggId, place: Place }

// On the swap's day, these two eggs are in the places that they're to exchange.
spec fn is_between(swap: Swap, egg: Egg, other: Egg) -> Bool {
  swap.egg == egg.id
    and swap.other == other.id
    and egg.place_on(swap.day) == swap.place
    and other.place_on(swap.day) == :foster(swap.foster)
    and swap.place != :parents
    and swap.place != :foster(swap.foster)
}

// `after` has the egg with the same dates, the same places before `day`, and just this move made.
spec fn has_made(after: Season, egg: Egg, move: Move, day: Int) -> Bool {
  spec now = Egg { ..egg, journey: after.journey(egg.id) }
  (if find_egg(after, egg.id, egg.today) returns found { found == now })
    and carries_out(now.journey, egg, move)
    and every earlier: Int {
      day <= earlier or now.place_on(earlier) == egg.place_on(earlier)
    }
}

// The egg goes to the pair until it hatches. The other takes its place for the rest of its spell,
// so its later moves stay.
spec fn has_swapped(after: Season, swap: Swap, egg: Egg, other: Egg) -> Bool {
  has_made(after, egg, :settle(swap.day, :foster(swap.foster)), swap.day)
    and has_made(after, other, :cut(swap.day, swap.place), swap.day)
}

pub fn swapped(season: Season, swap: Swap, today: Int) -> Season {
  // No other egg's plan changes, and nor does anything else, such as a mark.
  claim identical(result, Season { ..season, journeys: result.journeys })
  claim every id: EggId {
    id == swap.egg or id == swap.other or result.journey(id) == season.journey(id)
  }

  claim if find_egg(season, swap.egg, today) returns some(egg)
      and find_egg(season, swap.other, today) returns some(other)
      and is_between(swap, egg, other) {
    has_swapped(result, swap, egg, other)
  }

  cleared = moved(season, swap.other, :cut(swap.day, swap.place), today)
  after = moved(cleared, swap.egg, :settle(swap.day, :foster(swap.foster)), today)
  proof if find_egg(season, swap.egg, today) returns some(egg)
      and find_egg(season, swap.other, today) returns some(other)
      and is_between(swap, egg, other) {
    dates_follow_earlier_days(season, cleared, swap.day, egg)
    prove find_egg(cleared, swap.egg, today) == egg
    swap_shifts_neither_egg(season, after, swap, egg, other)
  }

  after
}

// A swap can bring a projected clutch forward, but never one of its own two eggs.
proof fn swap_shifts_neither_egg(season: Season, after: Season, swap: Swap, egg: Egg, other: Egg) {
  require find_egg(season, egg.id, egg.today) == egg
    and find_egg(season, other.id, egg.today) == other
  require is_between(swap, egg, other)
  require identical(after, Season { ..season, journeys: after.journeys })
  require every id: EggId {
    id == egg.id or id == other.id or after.journey(id) == season.journey(id)
  }

  require carries_out(after.journey(egg.id), egg, :settle(swap.day, :foster(swap.foster)))
  require carries_out(after.journey(other.id), other, :cut(swap.day, swap.place))

  claim has_swapped(after, swap, egg, other)

  dates_follow_earlier_days(season, after, swap.day, egg)
  dates_follow_earlier_days(season, after, swap.day, other)
}

// With the swap made, each pair that it gives an egg is ready for that egg, and has room.
spec fn leaves_both_suited(season: Season, swap: Swap, egg: Egg, other: Egg) -> Bool {
  spec after = eggs_after(season, swap, egg.today)
  suits(season, after.filter(it => it.id != egg.id), egg, swap.foster, swap.day)
    and if swap.place is :foster(left) {
      suits(season, after.filter(it => it.id != other.id), other, left, swap.day)
    }
}

// The pair is ready for the egg, and yet isn't suggested.
spec fn is_ready_but_full(season: Season, egg: Egg, id: Int, arrival: Int) -> Bool {
  is_ready_for(season, egg, id, arrival) and not may_suggest(season, egg, id, arrival)
}

spec fn may_swap(season: Season, swap: Swap, egg: Egg, day: Int, other: Egg) -> Bool {
  opaque
  swap.day == day
    and is_between(swap, egg, other)
    and egg.outcome is :developing
    and other.outcome is :developing
    and is_ready_but_full(season, egg, swap.foster, swap.day)
    and leaves_both_suited(season, swap, egg, other)
}

// The swaps that would get an egg into a full nest on `day`, in the calendar's order of pairs, and
// then of eggs.
pub fn suggested_swaps(season: Season, egg: Egg, day: Int) -> List<Swap> {
  spec eggs = all_eggs(season, egg.today)
  claim every swap: Swap {
    result.has(swap) == any other in eggs { may_swap(season, swap, egg, day, other) }
  }

  place = egg.place_on(day) else return []
  if egg.is_late() or egg.outcome is not :developing or place == :parents { return [] }

  fostered = all_eggs(season, egg.today)
    .filter(other => other.outcome is :developing and other.place_on(day) is some(:foster(_)))

  var found = List<Swap>()
  for foster, _ in season.fosters {
    invariant every swap: Swap {
      found.has(swap)
        == (not _rest.has(swap.foster)
          and any other in fostered { may_swap(season, swap, egg, day, other) })
    }

    found.append(swaps_at(season, egg, day, place, foster, fostered))
  }

  found
}

fn swaps_at(
  season: Season,
  egg: Egg,
  day: Int,
  place: Place,
  foster: Int,
  fostered: [Egg],
) -> List<Swap> {
  proved require not egg.is_late()
    and egg.outcome is :developing
    and egg.place_on(day) == place
    and place != :parents
  proved require every other in fostered { other.outcome is :developing }
  claim every swap: Swap {
    result.has(swap)
      == (swap.foster == foster
        and any other in fostered { may_swap(season, swap, egg, day, other) })
  }

  in_nest = fostered.filter(other => other.place_on(day) == :foster(foster))
  if in_nest.is_empty() or place == :foster(foster) { return [] }
  if fit(season, egg, foster, day) is not :full_on(_) { return [] }

  var found = List<Swap>()
  for done, other in in_nest {
    invariant every listed: Swap {
      found.has(listed) == any it in in_nest[..done] { may_swap(season, listed, egg, day, it) }
    }

    swap = Swap { egg: egg.id, day, foster, other: other.id, place }
    if suits_both(season, swap, egg, other) { found.push(swap) }
  }

  found
}

fn eggs_after(season: Season, swap: Swap, today: Int) -> List<Egg> {
  all_eggs(swapped(season, swap, today), today)
}

// `fit` can't say, since it counts the eggs as they'd be if one alone were moved.
fn suits_both(season: Season, swap: Swap, egg: Egg, other: Egg) -> Bool {
  claim result == leaves_both_suited(season, swap, egg, other)

  after = eggs_after(season, swap, egg.today)
  verdict = fit_among(season, egg, swap.foster, swap.day, () => all_but(after, egg))
  if verdict is not :suits { return false }

  // To send the other egg to fosters is to suggest them, so they have to suit it too.
  :foster(left) = swap.place else return true
  fit_among(season, other, left, swap.day, () => all_but(after, other)) is :suits
}

fn all_but(eggs: [Egg], egg: Egg) -> List<Egg> { eggs.filter(it => it.id != egg.id) }

// This is worded from the calendar that the keeper sees after a swap. Neither nest that gets an egg
// is over its room, from that day to the end of its sitting.
pub proof fn swap_overfills_no_nest(season: Season, egg: Egg, swap: Swap, id: Int, day: Int) {
  require (id == swap.foster or swap.place == :foster(id)) and swap.day <= day

  claim if suggested_swaps(season, egg, swap.day) returns suggested
      and suggested.has(swap)
      and swapped(season, swap, egg.today) returns after
      and all_eggs(after, egg.today) returns eggs {
    not is_overfull(after, eggs, :nest(id), day)
  }

  if suggested_swaps(season, egg, swap.day) returns suggested
      and suggested.has(swap)
      and swapped(season, swap, egg.today) returns after
      and all_eggs(after, egg.today) returns eggs {
    prove eggs_after(season, swap, egg.today) == eggs
    spec comer = if id == swap.foster { swap.egg } else { swap.other }
    prove any it in all_eggs(season, egg.today) { may_swap(season, swap, egg, swap.day, it) }
    prove season.fosters.get(id) is some(foster)
      and if day <= foster.began_sitting + foster.gives_up_after {
        load(season, eggs.filter(it => it.id != comer), :nest(id), day) < foster.room
      }

    one_egg_adds_at_most_one(eggs, comer, it => takes_room(season, it, :nest(id), day))
  }
}
