// Changes to what the keeper has entered about birds, eggs and places.
import ./calendar_eggs { all_eggs, find_egg }
import ./corrections {
  correct_journeys, corrected_entries, keeps_its_ending, keeps_its_past, keeps_its_plan,
}
import ./days { Day }
import ./egg { EggId, Outcome }
import ./journey { Place }
import ./season { LaidEgg, Laying, Mark, Pair, Season, usual_days_ahead }
import ./soundness { Refusal }
import ./species { ClutchSize, Species, largest_clutch }

pub fn unused_id<T>(taken: Map<Int, T>) -> Int {
  claim not taken.has(result)

  var id = 1
  while taken.has(id) { id += 1 }
  id
}

spec fn has_clutch(season: Season, pair: Int, clutch: Size, days: [Day], size: ClutchSize) -> Bool {
  season.pairs.get(pair)?.layings is some(layings)
    and layings.get(clutch) is some(laying)
    and laying.eggs.size == days.size
    and laying.eggs.size + laying.awaited == size
    and every number, day in days { laying.eggs[number].laid == day }
}

// The egg is past the end of a clutch that has `size` eggs.
spec fn is_left_out(id: EggId, pair: Int, clutch: Size, size: ClutchSize) -> Bool {
  id.pair == pair and id.clutch == clutch and id.number >= size
}

// Enters the pair's next clutch, or corrects an earlier one. `days` has those laid so far.
pub fn enter_clutch(
  edit season: Season,
  pair: Int,
  clutch: Size,
  days: [Day],
  size: ClutchSize,
  today: Int,
) {
  require 1 <= days.size <= size

  // The clutch has the days and the size that were entered, and no other egg's entry changes.
  claim if succeeds { has_clutch(season, pair, clutch, days, size) }
  claim every id: EggId {
    (id.pair == pair and id.clutch == clutch) or season.entry(id) == (old season).entry(id)
  }

  claim every id: EggId { keeps_its_ending(old season, season, id) }
  claim every id: EggId { keeps_its_past(old season, season, id, today) }

  // An egg keeps its plan and its mark, unless the clutch no longer has that egg.
  claim every id: EggId {
    (succeeds and is_left_out(id, pair, clutch, size))
      or keeps_its_plan(old season, season, id, today)
  }

  claim every id: EggId {
    spec is_dropped = succeeds and is_left_out(id, pair, clutch, size)
    season.marks.get(id) == if is_dropped { none } else { (old season).marks.get(id) }
  }

  // A finished pair that lays another egg is no longer finished. Correcting a date leaves it so.
  spec is_another_egg = (old season).entry(EggId { pair, clutch, number: days.size - 1 }) is none
  claim every id: Int {
    season.is_finished(id)
      == ((old season).is_finished(id) and not (succeeds and id == pair and is_another_egg))
  }

  for number in days.size..largest_clutch {
    dropped = EggId { pair, clutch, number }
    if season.has_outcome(dropped) { fail Refusal.would_lose_outcome(dropped) }
  }

  edit birds = season.pairs.get(pair) else fail Refusal.gone
  if clutch > birds.layings.size { fail Refusal.gone }
  entered: List<LaidEgg> = birds.layings.get(clutch)?.eggs else []
  prove every number, before in entered { number < days.size or before.outcome is :developing }

  laying = Laying { eggs: corrected_entries(entered, days), awaited: size - days.size }
  put_laying(edit birds, clutch, laying)
  if days.size > entered.size { birds.is_finished = false }
  correct_journeys(edit season, pair, clutch, entered, days, today)
  forget_eggs(edit season, id => id.pair == pair and id.clutch == clutch and id.number >= size)
}

fn put_laying(edit birds: Pair, clutch: Size, take laying: Laying) {
  if clutch == birds.layings.size {
    birds.layings.push(laying)
  } else {
    birds.layings[clutch] = laying
  }
}

// Nobody has seen tomorrow, and no chick comes in under half the shortest incubation.
spec fn could_be_seen(laid: Day, outcome: Outcome, species: Species, today: Int) -> Bool {
  match outcome {
    :developing => true
    :failed(age) => laid + age <= today
    :hatched(age) => laid + age <= today and age >= species.shortest_incubation - age
  }
}

pub fn enter_outcome(edit season: Season, id: EggId, outcome: Outcome, today: Int) {
  claim succeeds
    == (old season.entry(id) is some(before)
      and could_be_seen(before.laid, outcome, season.species, today))
  claim if fails { identical(season, old season) }
  claim if succeeds and old season.entry(id) is some(before) {
    season.entry(id) == LaidEgg { ..before, outcome }
  }

  claim every other: EggId {
    other == id or season.entry(other) == (old season).entry(other)
  }

  claim identical(season, Season { ..old season, pairs: season.pairs })

  entry = season.entry(id) else fail Refusal.gone
  if outcome is (:hatched(age) | :failed(age)) and entry.laid + age > today {
    fail Refusal.outcome_after_today
  }

  if outcome is :hatched(age) and 2 * age < season.species.shortest_incubation {
    fail Refusal.too_young_to_hatch(age)
  }

  edit pair = season.pairs.get(id.pair) else fail Refusal.gone
  pair.layings[id.clutch].eggs[id.number].outcome = outcome
}

pub fn set_finished(edit season: Season, pair: Int, is_finished: Bool) {
  // Nothing else changes, so a pair that's no longer finished gets back all that was hidden.
  claim succeeds == (old season).pairs.has(pair)
  claim identical(season, Season { ..old season, pairs: season.pairs })
  claim every id: Int {
    season.pairs.get(id) == match (old season).pairs.get(id) {
      some(before) if id == pair => Pair { ..before, is_finished }
      else => (old season).pairs.get(id)
    }
  }

  // Every laid egg is on the calendar just as it was.
  claim every id: EggId {
    every today: Int {
      season.entry(id) is none or find_egg(season, id, today) == find_egg(old season, id, today)
    }
  }

  edit birds = season.pairs.get(pair) else fail Refusal.gone
  birds.is_finished = is_finished
}

pub fn mark_egg(edit season: Season, egg: EggId, mark: Mark?) {
  claim identical(season, Season { ..old season, marks: season.marks })
  claim every id: EggId {
    season.marks.get(id) == if id == egg { mark } else { (old season).marks.get(id) }
  }

  match mark {
    some(chosen) => season.marks[egg] = chosen
    none => season.marks.retain((id, _) => id != egg)
  }
}

spec fn is_untouched(id: EggId, after: Season, before: Season) -> Bool {
  after.entry(id) == before.entry(id)
    and after.journey(id) == before.journey(id)
    and after.marks.get(id) == before.marks.get(id)
}

spec fn is_forgotten(id: EggId, season: Season) -> Bool {
  season.entry(id) is none and not season.journeys.has(id) and not season.marks.has(id)
}

// Only the latest can be deleted, so that no egg is ever renumbered.
pub fn delete_clutch(edit season: Season, pair: Int, clutch: Size) {
  // It goes with its plans and marks, and with those for the clutches that were projected from it.
  claim every id: EggId {
    if succeeds and id.pair == pair and id.clutch >= clutch {
      is_forgotten(id, season)
    } else {
      is_untouched(id, season, old season)
    }
  }

  edit birds = season.pairs.get(pair) else fail Refusal.gone
  if clutch + 1 != birds.layings.size { fail Refusal.gone }
  birds.layings.truncate(clutch)
  forget_eggs(edit season, id => id.pair == pair and id.clutch >= clutch)
}

pub fn delete_pair(edit season: Season, pair: Int) {
  claim every id: EggId {
    if id.pair == pair { is_forgotten(id, season) } else { is_untouched(id, season, old season) }
  }

  season.pairs.retain((id, _) => id != pair)
  forget_eggs(edit season, id => id.pair == pair)
}

// Eggs that are deleted leave no plan or mark for later ones to inherit.
fn forget_eggs(edit season: Season, is_deleted: fn(EggId) -> Bool) {
  season.journeys.retain((id, _) => not is_deleted(id))
  season.marks.retain((id, _) => not is_deleted(id))
}

pub fn delete_place(edit season: Season, place: Place, today: Int) {
  // It's refused exactly when an egg on the calendar has a day there, and moves none of them.
  spec eggs = all_eggs(old season, today)
  claim fails == any egg in eggs {
    any day in egg.life().first..=egg.life().last { egg.place_on(day) == place }
  }

  claim every egg in eggs {
    every day in egg.life().first..=egg.life().last {
      egg.place_on(day) == season.journey(egg.id).place_at(day - egg.laid)
    }
  }

  // It makes up no move, even in a plan that's out of sight. An egg that was to go there stays
  // where it is, and on its other days it's where it was going to be.
  claim if succeeds {
    every id: EggId {
      spec (before, after) = ((old season).journey(id), season.journey(id))
      every age: Size {
        after.place_at(age)
          == if before.place_at(age) != place {
            before.place_at(age)
          } else if age > 0 {
            after.place_at(age - 1)
          } else {
            :parents
          }
      }
    }
  }

  // Just that place goes, and no plan is left naming it.
  claim if succeeds and place != :parents {
    (every other: Place {
      season.has_place(other) == (other != place and (old season).has_place(other))
    })
      and every _, journey in season.journeys {
        every age: Size { journey.place_at(age) != place }
      }
  }

  for egg in all_eggs(season, today) {
    prove every spell in egg.spells() {
      egg.life().has(spell.span.first) and egg.place_on(spell.span.first) == spell.value
    }

    if egg.spells().any(spell => spell.value == place) { fail Refusal.in_use(egg.id) }
    prove every day in egg.life().first..=egg.life().last { egg.place_on(day) != place }
  }

  // A plan that's out of sight, as for a clutch that's no longer projected, may still name it.
  for _, edit journey in season.journeys { journey.skip(place) }
  season.incubators.retain((id, _) => place != :incubator(id))
  season.fosters.retain((id, _) => place != :foster(id))
}

// A season with no eggs. Foster pairs are never kept, since each one stands for a single sitting.
pub fn next_season(last: Season, keeps_pairs: Bool) -> Season {
  claim every _, pair in result.pairs { not pair.is_finished }
  claim result.marks.is_empty()

  blank = Season { species: last.species, marks: Map(), days_ahead: usual_days_ahead }
  if not keeps_pairs { return blank }
  pairs =
    Map.of(last.pairs.keys(), id => (id, Pair { name: last.pair(id).name, is_finished: false }))
  Season { ..blank, pairs, incubators: copy last.incubators, pen_room: last.pen_room }
}
