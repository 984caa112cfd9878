// The brief's rule on which foster pairs suit an egg. Suggestions, swaps and Match fosters are all
// held to the spec functions here.
import ./calendar_eggs { all_eggs, find_egg, has_no_repeats }
import ./egg { Egg, EggId }
import ./foster { Foster }
import ./moves { moved, moving_changes_no_age }
import ./occupancy { load, takes_room }
import ./season { Season }

// Whether a pair suits an egg, or else the first reason that it doesn't.
pub type Fit =
  | suits
  | wont_hatch
  | not_ready_until(day: Int)
  | gives_up_after(day: Int)
  | not_sitting_until(day: Int)
  | full_on(day: Int)
  | late

// The pair `id` suits an egg that comes on `arrival`, when the season's other eggs are `others`.
pub spec fn suits(season: Season, others: [Egg], egg: Egg, id: Int, arrival: Int) -> Bool {
  is_ready_for(season, egg, id, arrival) and has_room_from(season, others, id, arrival)
}

// The egg isn't late, and the pair has begun to sit by `arrival` and is ready for its whole window.
pub spec fn is_ready_for(season: Season, egg: Egg, id: Int, arrival: Int) -> Bool {
  season.fosters.get(id) is some(foster)
    and not egg.is_late()
    and is_ready_throughout(foster, egg)
    and foster.began_sitting <= arrival
}

// On no day that the chick may come has the pair sat too briefly, or too long.
pub spec fn is_ready_throughout(foster: Foster, egg: Egg) -> Bool {
  egg.hatching_window() is some(window) and every hatch in window.first..=window.last {
    foster.ready_after <= hatch - foster.began_sitting <= foster.gives_up_after
  }
}

// The nest has room for one more beside `others`, from `arrival` to the end of the sitting.
pub spec fn has_room_from(season: Season, others: [Egg], id: Int, arrival: Int) -> Bool {
  season.fosters.get(id) is some(foster)
    and every day in arrival..=foster.began_sitting + foster.gives_up_after {
      load(season, others, :nest(id), day) < foster.room
    }
}

// The pair suits an egg that's to stay and hatch, with the other eggs as they'd be after that move.
pub spec fn may_suggest(season: Season, egg: Egg, id: Int, arrival: Int) -> Bool {
  suits(season, other_eggs(season, egg, id, arrival), egg, id, arrival)
}

// The pairs to suggest for an egg that would go to them on `arrival`, and stay to hatch.
pub fn suggested_fosters(season: Season, egg: Egg, arrival: Int) -> List<Int> {
  claim every id in result { season.fosters.has(id) }
  claim every id, _ in season.fosters { result.has(id) == may_suggest(season, egg, id, arrival) }

  var found = List<Int>()
  for id, _ in season.fosters {
    invariant every other, _ in season.fosters {
      found.has(other) == (not _rest.has(other) and may_suggest(season, egg, other, arrival))
    }

    if fit(season, egg, id, arrival) is :suits { found.push(id) }
  }

  found
}

// How a pair fits an egg that would go to them on `arrival`, and stay to hatch.
pub fn fit(season: Season, egg: Egg, id: Int, arrival: Int) -> Fit {
  claim (result is :suits) == may_suggest(season, egg, id, arrival)

  // The reason that's given is true, and so is its day.
  claim season.fosters.get(id) is some(foster) and match result {
    :suits => true
    :wont_hatch => egg.outcome is :failed(_)
    :not_ready_until(day) => day == foster.began_sitting + foster.ready_after
      and egg.hatching_window() is some(window)
      and window.first < day
    :gives_up_after(day) => day == foster.began_sitting + foster.gives_up_after
      and egg.hatching_window() is some(window)
      and day < window.last
    :not_sitting_until(day) => arrival < day and day == foster.began_sitting
    :full_on(day) => arrival <= day <= foster.began_sitting + foster.gives_up_after
      and load(season, other_eggs(season, egg, id, arrival), :nest(id), day) >= foster.room
    :late => egg.is_late()
  }

  fit_among(season, egg, id, arrival, () => other_eggs(season, egg, id, arrival))
}

// How a pair fits an egg, beside the eggs that `others` gives. Those are slow to work out, so
// they're only asked for once the pair is known to be ready.
pub fn fit_among(
  season: Season,
  egg: Egg,
  id: Int,
  arrival: Int,
  others: fn() -> List<Egg>,
) -> Fit {
  claim (result is :suits) == suits(season, others(), egg, id, arrival)

  foster = season.foster(id)
  window = egg.hatching_window() else return :wont_hatch
  ready = foster.readiness()
  if window.first < ready.first { return :not_ready_until(ready.first) }
  if window.last > ready.last { return :gives_up_after(ready.last) }
  if arrival < foster.began_sitting { return :not_sitting_until(foster.began_sitting) }

  // The chick stays, so it would also crowd out an egg that's planned to come after it.
  eggs = others()
  for day in arrival..=ready.last {
    if load(season, eggs, :nest(id), day) >= foster.room { return :full_on(day) }
  }

  // This comes last, so that a keeper who chooses by hand still sees what else is wrong with a
  // pair.
  if egg.is_late() { :late } else { :suits }
}

// The other eggs as they'd be after the move, which may empty a nest and so shift projected ones.
fn other_eggs(season: Season, egg: Egg, foster: Int, arrival: Int) -> List<Egg> {
  spec planned = moved(season, egg.id, :settle(arrival, :foster(foster)), egg.today)
  claim every id: EggId {
    if id != egg.id and find_egg(planned, id, egg.today) is some(other) { result.has(other) }
  }

  claim every other in result {
    other.id != egg.id and find_egg(planned, other.id, egg.today) == other
  }

  claim has_no_repeats(result)

  after = moved(season, egg.id, :settle(arrival, :foster(foster)), egg.today)
  all_eggs(after, egg.today).filter(other => other.id != egg.id)
}

// These two are worded from the calendar that the keeper sees after following a suggestion. In the
// first, the nest is never over its room, from the move to the end of the sitting.
pub proof fn suggestion_overfills_no_nest(
  season: Season,
  egg: Egg,
  id: Int,
  arrival: Int,
  day: Int,
) {
  claim if season.fosters.get(id) is some(foster)
      and suggested_fosters(season, egg, arrival) returns suggested
      and suggested.has(id)
      and arrival <= day <= foster.began_sitting + foster.gives_up_after
      and moved(season, egg.id, :settle(arrival, :foster(id)), egg.today) returns after
      and all_eggs(after, egg.today) returns eggs {
    eggs.count(it => takes_room(after, it, :nest(id), day)) <= foster.room
  }

  if moved(season, egg.id, :settle(arrival, :foster(id)), egg.today) returns after
      and all_eggs(after, egg.today) returns eggs
      and other_eggs(season, egg, id, arrival) returns others {
    prove others == eggs.filter(it => it.id != egg.id)
    one_egg_adds_at_most_one(eggs, egg.id, it => takes_room(season, it, :nest(id), day))
    count_same(
      eggs,
      it => takes_room(season, it, :nest(id), day),
      it => takes_room(after, it, :nest(id), day),
    )
    prove eggs.count(it => takes_room(after, it, :nest(id), day))
      <= load(season, others, :nest(id), day) + 1
  }
}

// From the move on, the egg is under that pair and they're sitting, and they're ready on any day
// that it may hatch.
pub proof fn suggestion_abandons_no_egg(season: Season, egg: Egg, id: Int, arrival: Int, day: Int) {
  require egg.laid <= arrival <= day <= egg.life().last

  claim if find_egg(season, egg.id, egg.today) == egg
      and season.fosters.get(id) is some(foster)
      and suggested_fosters(season, egg, arrival) returns suggested
      and suggested.has(id)
      and moved(season, egg.id, :settle(arrival, :foster(id)), egg.today) returns after {
    spec days_sat = day - foster.began_sitting
    find_egg(after, egg.id, egg.today) is some(fostered)
      and fostered.place_on(day) == :foster(id)
      and 0 <= days_sat <= foster.gives_up_after
      and fostered.hatching_window() is some(window)
      and (day < window.first or days_sat >= foster.ready_after)
  }

  moving_changes_no_age(season, egg.id, :settle(arrival, :foster(id)), egg.today, egg.id)
}

pub proof fn one_egg_adds_at_most_one(eggs: [Egg], id: EggId, counts: fn(Egg) -> Bool) {
  require has_no_repeats(eggs)
  claim eggs.count(counts)
    <= eggs.filter(it => it.id != id).count(counts) + Int(eggs.any(it => it.id == id))

  if eggs.size > 0 { one_egg_adds_at_most_one(eggs[..eggs.size - 1], id, counts) }
}
