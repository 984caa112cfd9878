// Which foster pairs could hatch an egg.
import ./egg { Egg }
import ./foster { Foster }
import ./moves { moved }
import ./occupancy { load }
import ./projection { all_eggs }
import ./season { Season }

// Whether a pair suits an egg, or else the first reason that it doesn't.
pub type Fit =
  | suits
  | wont_hatch
  | not_ready_until(day: Int)
  | gives_up_after(day: Int)
  | not_sitting_until(day: Int)
  | full_on(day: Int)
  | late

// The pairs to suggest for an egg that would go to them on `arrival`, and stay to hatch.
pub fn suggested_fosters(season: Season, egg: Egg, arrival: Int) -> List<Int> {
  claim every id in result { season.fosters.has(id) }
  claim every id, foster in season.fosters {
    result.has(id) == may_suggest(season, egg, id, foster, arrival)
  }

  var found = List<Int>()
  for id, foster in season.fosters {
    invariant every other, pair in season.fosters {
      found.has(other) == (not _rest.has(other) and may_suggest(season, egg, other, pair, arrival))
    }

    if fit(season, egg, id, foster, arrival) is :suits { found.push(id) }
  }

  found
}

spec fn may_suggest(season: Season, egg: Egg, id: Int, foster: Foster, arrival: Int) -> Bool {
  not egg.is_late()
    and is_ready_throughout(foster, egg)
    and foster.began_sitting <= arrival
    and every day in arrival..=foster.began_sitting + foster.gives_up_after {
      load(season, other_eggs(season, egg, id, arrival), :nest(id), day) < foster.room
    }
}

// On no day that the chick may come has the pair sat too briefly, or too long.
spec fn is_ready_throughout(foster: Foster, egg: Egg) -> Bool {
  egg.hatching_window() is some(window) and every hatch in window.first..=window.last {
    foster.ready_after <= hatch - foster.began_sitting <= foster.gives_up_after
  }
}

pub fn fit(season: Season, egg: Egg, id: Int, foster: Foster, arrival: Int) -> Fit {
  claim (result is :suits) == may_suggest(season, egg, id, foster, arrival)

  window = egg.hatching_window() else return :wont_hatch
  ready = foster.readiness()
  if window.first < ready.first { return :not_ready_until(ready.first) }
  if window.last > ready.last { return :gives_up_after(ready.last) }
  if arrival < foster.began_sitting { return :not_sitting_until(foster.began_sitting) }

  // The chick stays, so it would also crowd out an egg that's planned to come after it.
  others = other_eggs(season, egg, id, arrival)
  for day in arrival..=ready.last {
    if load(season, others, :nest(id), day) >= foster.room { return :full_on(day) }
  }

  // This comes last, so that a keeper who chooses by hand still sees what else is wrong with a
  // pair.
  if egg.is_late() { :late } else { :suits }
}

// The other eggs as they'd be after the move, which may empty a nest and so shift projected ones.
fn other_eggs(season: Season, egg: Egg, foster: Int, arrival: Int) -> List<Egg> {
  after = moved(season, egg.id, :settle(arrival, :foster(foster)), egg.today)
  all_eggs(after, egg.today).filter(other => other.id != egg.id)
}
