// One visit to a full foster nest, to put one egg in and carry another away.
import ./egg { Egg, EggId }
import ./journey { Place }
import ./matching { fit }
import ./moves { moved }
import ./occupancy { load }
import ./projection { all_eggs }
import ./season { Season }

// On `day`, `egg` goes to the pair `foster`, and `other` goes from their nest to `place`.
pub data Swap { egg: EggId, day: Int, foster: Int, other: EggId, place: Place }

pub fn swapped(season: Season, swap: Swap, today: Int) -> Season {
  cleared = moved(season, swap.other, :cut(swap.day, swap.place), today)
  moved(cleared, swap.egg, :settle(swap.day, :foster(swap.foster)), today)
}

// The swaps that would get an egg into a full nest on `day`, in the calendar's order of pairs, and
// then of eggs.
pub fn suggested_swaps(season: Season, egg: Egg, day: Int) -> List<Swap> {
  place = egg.place_on(day) else return []
  if egg.is_late() or egg.outcome is not :developing or place == :parents { return [] }

  fostered = all_eggs(season, egg.today)
    .filter(other => other.outcome is :developing and other.place_on(day) is some(:foster(_)))

  season.fosters.keys().flat_map(foster => swaps_at(season, egg, day, place, foster, fostered))
}

fn swaps_at(
  season: Season,
  egg: Egg,
  day: Int,
  place: Place,
  foster: Int,
  fostered: [Egg],
) -> List<Swap> {
  in_nest = fostered.filter(other => other.place_on(day) == :foster(foster))
  if in_nest.is_empty() or place == :foster(foster) { return [] }
  if fit(season, egg, foster, season.foster(foster), day) is not :full_on(_) { return [] }

  in_nest.filter_map(other => {
    swap = Swap { egg: egg.id, day, foster, other: other.id, place }
    after = all_eggs(swapped(season, swap, egg.today), egg.today)
    if not suits(season, after, egg, foster, day) { return none }

    // To send the other egg to fosters is to suggest them, so they have to suit it too.
    if place is :foster(left) and not suits(season, after, other, left, day) { return none }
    swap
  })
}

// Whether a pair suits an egg that comes on `arrival`, beside the rest of `eggs`. `fit` can't say,
// since it counts the eggs as they'd be if this one stayed to hatch.
fn suits(season: Season, eggs: [Egg], egg: Egg, id: Int, arrival: Int) -> Bool {
  foster = season.foster(id)
  window = egg.hatching_window() else return false
  if egg.is_late() or not foster.readiness().covers(window) { return false }
  if arrival < foster.began_sitting { return false }

  others = eggs.filter(other => other.id != egg.id)
  for day in arrival..=foster.sitting().last {
    if load(season, others, :nest(id), day) >= foster.room { return false }
  }

  true
}
