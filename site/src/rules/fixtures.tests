// Seasons and helpers for the rules' tests. Their eggs hatch at 29 to 32 days, come 3 days apart,
// and are replaced 14 days after they're removed.
import random
import ./calendar_eggs { all_eggs, find_egg }
import ./egg { Egg, EggId }
import ./foster { Foster }
import ./journey { Place }
import ./moves { Move, moved }
import ./season { Incubator, LaidEgg, Laying, Mark, Pair, Season }
import ./species { whooping_crane }

// No egg is due yet on this day.
pub const today = 100

pub const first_egg = EggId { pair: 1, clutch: 0, number: 0 }
pub const second_egg = EggId { pair: 1, clutch: 0, number: 1 }
pub const next_clutchs_egg = EggId { pair: 1, clutch: 1, number: 0 }

pub fn egg_in(season: Season, id: EggId, on: Int = today) -> Egg {
  find_egg(season, id, on) else panic("no such egg")
}

// The day on which each of an egg's spells begins, and its place.
pub fn spell_starts(season: Season, id: EggId, on: Int = today) -> List<(Int, Place)> {
  egg_in(season, id, on: on).spells().map(spell => (spell.span.first, spell.value))
}

// The day on which each egg on the calendar was laid, or is expected.
pub fn laying_days(season: Season) -> List<Int> { all_eggs(season, today).map(egg => egg.laid) }

// One pair, whose two eggs were laid on days 100 and 102. Everywhere else has room for one, and
// both foster pairs sit from day 105 and are ready on days 125 to 140.
pub fn one_pair() -> Season {
  var season = Season { species: whooping_crane, pen_room: 1 }
  for id in 1..=2 {
    season.incubators[id] = Incubator { name: "Incubator {id}", room: 1 }
    season.fosters[id] = Foster {
      name: "Foster {id}",
      began_sitting: 105,
      ready_after: 20,
      gives_up_after: 35,
      room: 1,
    }
  }

  laying = Laying { eggs: [LaidEgg { laid: 100 }, LaidEgg { laid: 102 }] }
  season.pairs[1] = Pair { name: "Ash", layings: [laying] }
  season
}

type Choice = Int where 0 <= it <= 40
pub type StepKind = cut | settle | shift | take_away

const places: List<Place> = [:incubator(1), :foster(1), :foster(2), :incubator(2), :parents]

// A generated move. Its numbers are read so that it always names a real egg and one of its days.
pub data Step { kind: StepKind, egg: Choice, age: Choice, other: Choice }

pub fn Step.in_season(self, season: Season, on: Int = today) -> (EggId, Move) {
  eggs = all_eggs(season, on)
  egg = eggs[@egg % eggs.size]
  spells = egg.spells()
  (day, place) = (egg.life().nearest(egg.laid + @age), places[@other % places.size])
  move: Move = match @kind {
    :cut => :cut(day, place)
    :settle => :settle(day, place)
    :shift => :shift(spells[@other % spells.size].span.first, day)
    :take_away => :take_away(day, place)
  }

  (egg.id, move)
}

// The same pair, with its eggs in incubator 1 from day 110, so that more are due on 124 and 127.
pub fn one_pair_laying_again() -> Season {
  season = moved(one_pair(), first_egg, :settle(110, :incubator(1)), today)
  moved(season, second_egg, :settle(110, :incubator(1)), today)
}

// The same, once these moves have been made.
pub fn after_steps(steps: [Step]) -> Season {
  var season = one_pair_laying_again()
  for step in steps {
    (id, move) = step.in_season(season)
    season = moved(season, id, move, today)
  }

  season
}

// A crowded season around `today`, in which most eggs are in incubators. Some are late, marked, or
// kept warm under fosters for a while. Its ids aren't in the calendar's order.
pub fn made_up_season(seed: u32) -> Season {
  var rng = random.new(seed)
  var season = Season { species: whooping_crane, days_ahead: rng.below(31) }
  season.species.most_clutches = 2
  for id in 1..=2 {
    season.incubators[id] = Incubator { name: "Incubator {id}", room: 3 }
  }

  for id in [2, 3, 1] {
    season.fosters[id] = Foster {
      name: "Foster {id}",
      began_sitting: today - 24 + 8 * rng.below(5),
      ready_after: 12 + rng.below(12),
      gives_up_after: 36 + 8 * rng.below(2),
      room: 1 + rng.below(2),
    }

    laid = today - 34 + 2 * rng.below(19)
    season.pairs[id] = Pair {
      name: "Pair {id}",
      layings: [Laying { eggs: [LaidEgg { laid }], awaited: rng.below(3) }],
      is_finished: rng.below(4) == 0,
    }

    if edit season.pairs.get(id) is some(pair) and rng.below(4) > 0 {
      pair.layings[0].eggs.push(LaidEgg { laid: laid + 2 * rng.below(2) })
    }
  }

  // Removing the first clutches projects the second ones.
  for clutch in 0..2 {
    for egg in all_eggs(season, today).filter(it => it.id.clutch == clutch) {
      if rng.below(8) == 0 { continue }
      season = moved(season, egg.id, :settle(egg.laid + rng.below(8), :incubator(1)), today)
      if rng.below(3) == 0 {
        from = egg.laid + 12 + rng.below(18)
        season = moved(season, egg.id, :settle(from, :foster(1 + rng.below(3))), today)
        season = moved(season, egg.id, :settle(from + 1 + rng.below(9), :incubator(2)), today)
      }

      if Mark.all.get(rng.below(8)) is some(mark) { season.marks[egg.id] = mark }
    }
  }

  season
}
