// Match fosters: which eggs get a foster nest when they're all matched at once, and whose.
import ./calendar_eggs { has_no_repeats }
import ./days { Span }
import ./egg { Egg, EggId }
import ./occupancy { load }
import ./season { Season }
import ./sharing { share_out }
import ./suitability { is_ready_throughout }

pub fn takes_part(season: Season, egg: Egg) -> Bool {
  claim result
    == (egg.outcome is :developing
      and egg.today <= (if egg.is_projected { egg.laid } else { egg.due.last })
      and season.marks.get(egg.id) != :hand_rear
      and every day in max(egg.due.first, egg.today)..=egg.due.last {
        egg.journey.place_at(day - egg.laid) is :incubator(_)
      })

  if egg.outcome is not :developing or egg.is_late() { return false }
  if egg.is_projected and egg.laid < egg.today { return false }
  if season.marks.get(egg.id) == :hand_rear { return false }
  window = egg.hatching_window() else return false
  for day in window.first..=window.last {
    if egg.place_on(day) is not some(:incubator(_)) { return false }
  }

  true
}

pub fn window_of(egg: Egg) -> Span {
  egg.hatching_window() else panic("an egg that has failed takes no part")
}

// The eggs that take part, highest first. The sort is stable, so ties keep the calendar's order.
pub fn ranked(season: Season, eggs: [Egg]) -> List<Egg> {
  eggs.filter(egg => takes_part(season, egg)).sorted_by(egg => {
    (season.marks.get(egg.id) != :foster_first, egg.is_projected, egg.due.first)
  })
}

// Each egg in `pairs` takes part, and its pair can take it: they're ready for its whole window, and
// from the day that opens, their nest has room for it, its plans and the others that they're given.
pub spec fn is_matching(season: Season, eggs: [Egg], pairs: Map<EggId, Int>) -> Bool {
  every egg in eggs {
    if pairs.get(egg.id) is some(id) {
      takes_part(season, egg)
        and season.fosters.get(id) is some(foster)
        and is_ready_throughout(foster, egg)
        and egg.hatching_window() is some(window)
        and every day in window.first..=foster.began_sitting + foster.gives_up_after {
          load(season, eggs, :nest(id), day) + eggs.count(it => has_come(it, pairs, id, day))
            <= foster.room
        }
    }
  }
}

spec fn has_come(egg: Egg, pairs: Map<EggId, Int>, foster: Int, day: Int) -> Bool {
  pairs.get(egg.id) == foster and egg.hatching_window() is some(window) and window.first <= day
}

pub spec fn no_matching_exceeds(season: Season, eggs: [Egg], most: Int) -> Bool {
  every pairs: Map<EggId, Int> {
    if is_matching(season, eggs, pairs) { eggs.count(egg => pairs.has(egg.id)) <= most }
  }
}

// The foster pair for each egg that gets one.
pub fn match_fosters(season: Season, eggs: [Egg]) -> Map<EggId, Int> {
  claim no_matching_exceeds(season, eggs, eggs.count(egg => result.has(egg.id)))
  claim if has_no_repeats(eggs) {
    every egg in eggs { not result.has(egg.id) or takes_part(season, egg) }
  }

  entrants = ranked(season, eggs)
  berths = season.fosters.keys()
    .flat_map(id => berths_under(season, eggs, id))
    .sorted_by(berth => berth.span.last)

  var pairs = Map<EggId, Int>(), contested = Set<EggId>()
  for rank, share in share_out(entrants.map(window_of), berths.map(berth => berth.span)) {
    if share.berth is some(berth) { pairs[entrants[rank].id] = berths[berth].foster }
    if share.is_contested { contested.add(entrants[rank].id) }
  }

  // The search isn't proved, so its answer is held against a limit that is.
  if eggs.count(egg => pairs.has(egg.id)) != most_fostered(season, eggs, contested) {
    panic("the matching isn't the largest")
  }

  pairs
}

// Whichever eggs are called contested, the best that can be done is to fill all the room that they
// could use, and to foster every other egg too.
fn most_fostered(season: Season, eggs: [Egg], contested: Set<EggId>) -> Int {
  claim no_matching_exceeds(season, eggs, result)

  fosters = season.fosters.keys()
  var most = eggs.count(egg => takes_part(season, egg) and not contested.has(egg.id))
  for done, id in fosters {
    invariant every pairs: Map<EggId, Int> {
      if is_matching(season, eggs, pairs) {
        eggs.count(egg => is_counted(egg, pairs, contested, fosters[..done])) <= most
      }
    }

    most += room_for(season, eggs, contested, id)
  }

  most
}

spec fn is_counted(
  egg: Egg,
  pairs: Map<EggId, Int>,
  contested: Set<EggId>,
  fosters: [Int],
) -> Bool {
  pairs.get(egg.id) is some(id) and (not contested.has(egg.id) or fosters.has(id))
}

// The most contested eggs that one pair could take. They'd all be there once the last one's window
// had opened.
fn room_for(season: Season, eggs: [Egg], contested: Set<EggId>, id: Int) -> Int {
  claim every pairs: Map<EggId, Int> {
    if is_matching(season, eggs, pairs) {
      eggs.count(egg => contested.has(egg.id) and pairs.get(egg.id) == id) <= result
    }
  }

  foster = season.foster(id)
  ready = foster.readiness()
  var latest: Int? = none
  for done, egg in eggs {
    invariant every other in eggs[..done] {
      if contested.has(other.id)
          and other.hatching_window() is some(window)
          and ready.covers(window) {
        latest is some(day) and window.first <= day
      }
    }

    if contested.has(egg.id) and egg.hatching_window() is some(window) and ready.covers(window) {
      latest = max(latest else window.first, window.first)
    }
  }

  days = Span { ..ready, first: latest else return 0 }.days()
  fullest = days.max_by(day => load(season, eggs, :nest(id), day)) else panic("a span has a day")

  // On that day, the nest has every contested egg that a matching gives it.
  prove every pairs: Map<EggId, Int> {
    if is_matching(season, eggs, pairs) {
      eggs.count(egg => contested.has(egg.id) and pairs.get(egg.id) == id)
        <= eggs.count(egg => has_come(egg, pairs, id, fullest))
    }
  }

  max(0, foster.room - load(season, eggs, :nest(id), fullest))
}

// Room for one more egg, on days when the pair is ready. The chick stays, so it has to last to the
// end of the sitting.
data Berth { foster: Int, span: Span }

// The one that opens last comes first, so that an egg leaves the others for those that need them.
fn berths_under(season: Season, eggs: [Egg], id: Int) -> List<Berth> {
  foster = season.foster(id)
  ready = foster.readiness()
  counts = ready.days().map(day => load(season, eggs, :nest(id), day))

  var berths = List<Berth>()
  for others in 0..foster.room {
    first = ready.first + (counts.find_last_where(count => count > others) else -1) + 1
    if first <= ready.last {
      berths.push(Berth { foster: id, span: Span { ..ready, first } })
    }
  }

  berths
}
