// The eggs that are on the calendar, laid or projected: all of them in one list, or one by its id.
import ./clutch { Clutch }
import ./egg { Egg, EggId }
import ./projection { clutches, has_its_window, is_dated_by, is_placed }
import ./season { Season }

pub spec fn has_no_repeats(eggs: [Egg]) -> Bool {
  every later in 0..eggs.size {
    every earlier in 0..later { eggs[earlier].id != eggs[later].id }
  }
}

// A pair's eggs, in the calendar's order.
internal spec fn listed(season: Season, pair: Int, today: Int) -> [Egg] {
  clutches(season, pair, today).flat_map(clutch => clutch.eggs)
}

pub fn all_eggs(season: Season, today: Int) -> List<Egg> {
  // The counts are made from this list, so every laid egg counts for as long as it lies somewhere.
  claim every id: EggId {
    if season.entry(id) is not none {
      any egg in result {
        egg.id == id and is_placed(egg, season, today) and has_its_window(egg, season, today)
      }
    }
  }

  // The list has just the eggs that are on the calendar, laid or projected, and has each one once.
  claim every egg in result { find_egg(season, egg.id, today) == egg }
  claim every id: EggId {
    if find_egg(season, id, today) is some(egg) { result.has(egg) }
  }

  claim every pair, _ in season.pairs {
    every clutch in clutches(season, pair, today) {
      every egg in clutch.eggs { result.has(egg) }
    }
  }

  claim has_no_repeats(result)
  claim every pair in season.pairs.keys() { clutches(season, pair, today) returns _ }
  claim result == season.pairs.keys().flat_map(pair => listed(season, pair, today))

  pairs = season.pairs.keys()
  eggs = pairs.flat_map(pair => eggs_of(season, pair, today))
  proof joining_repeats_nothing(pairs, pair => eggs_of(season, pair, today))
  prove every pair, _ in season.pairs {
    every egg in eggs_of(season, pair, today) { eggs.has(egg) }
  }

  eggs
}

fn eggs_of(season: Season, pair: Int, today: Int) -> List<Egg> {
  claim has_no_repeats(result)
  claim every egg in result {
    egg.id.pair == pair and find_egg(season, egg.id, today) == egg
  }

  claim every id: EggId {
    if id.pair == pair and find_egg(season, id, today) is some(egg) { result.has(egg) }
  }

  claim every clutch in clutches(season, pair, today) {
    every egg in clutch.eggs { result.has(egg) }
  }

  found = clutches(season, pair, today)
  proof joining_repeats_nothing(found, clutch => clutch.eggs)
  found.flat_map(clutch => clutch.eggs)
}

// Joining groups of eggs repeats none, if no group does and no two groups share an egg.
proof fn joining_repeats_nothing<T: Exact>(groups: [T], eggs_in: fn(T) -> List<Egg>) {
  require every group in groups { has_no_repeats(eggs_in(group)) }
  require every later in 0..groups.size {
    every earlier in 0..later {
      every a in eggs_in(groups[earlier]) {
        every b in eggs_in(groups[later]) { a.id != b.id }
      }
    }
  }

  claim has_no_repeats(groups.flat_map(eggs_in))

  if groups.size > 0 { joining_repeats_nothing(groups[..groups.size - 1], eggs_in) }
}

pub fn find_clutch(season: Season, id: EggId, today: Int) -> Clutch? {
  clutches(season, id.pair, today).get(id.clutch)
}

pub fn find_egg(season: Season, id: EggId, today: Int) -> Egg? {
  // An entered egg's dates come from its entry and the species alone, wherever it has been moved.
  claim if season.entry(id) is some(entry) {
    result is some(egg) and is_dated_by(egg, entry, season.species)
  }

  // It's late exactly when those dates have passed with no hatch or failure entered.
  claim if season.entry(id) is some(entry) and result is some(egg) {
    egg.is_late() == (entry.outcome is :developing and egg.due.last < today)
  }

  claim if season.entry(id) is not none and result is some(egg) {
    is_placed(egg, season, today) and has_its_window(egg, season, today)
  }

  // Any egg, laid or projected, is the one that was asked for, and follows its own plan.
  claim if result is some(egg) {
    egg.id == id and egg.journey == season.journey(id) and egg.today == today
  }

  (try find_clutch(season, id, today)).eggs.get(id.number)
}
