// A small season for the rules' tests. Its eggs hatch at 29 to 32 days, come 3 days apart, and are
// replaced 14 days after they're removed.
import ./egg { EggId }
import ./foster { Foster }
import ./journey { Place }
import ./moves { Move, moved }
import ./projection { all_eggs }
import ./season { Incubator, LaidEgg, Laying, Pair, Season }
import ./species { whooping_crane }

// No egg is due yet on this day.
pub const today = 100

pub const first_egg = EggId { pair: 1, clutch: 0, number: 0 }
pub const second_egg = EggId { pair: 1, clutch: 0, number: 1 }
pub const next_clutchs_egg = EggId { pair: 1, clutch: 1, number: 0 }

// One pair, whose two eggs were laid on days 100 and 102. Everywhere else has room for one, and
// both foster pairs sit from day 105 and are ready on days 125 to 140.
pub fn one_pair() -> Season {
  var season = Season { species: whooping_crane, pen_room: 1 }
  for id in 1..=2 {
    season.incubators[id] = Incubator { name: "Incubator {id}", room: 1 }
    season.fosters[id] = Foster {
      name: "Foster {id}",
      began_sitting: 105,
      ready_after: 20,
      gives_up_after: 35,
      room: 1,
    }
  }

  laying = Laying { eggs: [LaidEgg { laid: 100 }, LaidEgg { laid: 102 }] }
  season.pairs[1] = Pair { name: "Ash", layings: [laying] }
  season
}

type Choice = Int where 0 <= it <= 40
pub type StepKind = cut | settle | shift | take_away

const places: List<Place> = [:incubator(1), :foster(1), :foster(2), :incubator(2), :parents]

// A generated move. Its numbers are read so that it always names a real egg and one of its days.
pub data Step { kind: StepKind, egg: Choice, age: Choice, other: Choice }

pub fn Step.in_season(self, season: Season, on: Int = today) -> (EggId, Move) {
  eggs = all_eggs(season, on)
  egg = eggs[@egg % eggs.size]
  spells = egg.spells()
  (day, place) = (egg.life().nearest(egg.laid + @age), places[@other % places.size])
  move: Move = match @kind {
    :cut => :cut(day, place)
    :settle => :settle(day, place)
    :shift => :shift(spells[@other % spells.size].span.first, day)
    :take_away => :take_away(day, place)
  }

  (egg.id, move)
}

// The same pair, with its eggs in incubator 1 from day 110, so that more are due on 124 and 127.
pub fn one_pair_laying_again() -> Season {
  season = moved(one_pair(), first_egg, :settle(110, :incubator(1)), today)
  moved(season, second_egg, :settle(110, :incubator(1)), today)
}
