// A small season for the rules' tests. Its eggs hatch at 29 to 32 days, come 3 days apart, and are
// replaced 14 days after they're removed.
import ./egg { EggId }
import ./season { LaidEgg, Laying, Pair, Season }
import ./species { whooping_crane }

pub const first_egg = EggId { pair: 1, clutch: 0, number: 0 }
pub const second_egg = EggId { pair: 1, clutch: 0, number: 1 }
pub const next_clutchs_egg = EggId { pair: 1, clutch: 1, number: 0 }

// One pair, whose two eggs were laid on days 100 and 102.
pub fn one_pair() -> Season {
  var season = Season { species: whooping_crane }
  laying = Laying { eggs: [LaidEgg { laid: 100 }, LaidEgg { laid: 102 }] }
  season.pairs[1] = Pair { name: "Ash", layings: [laying] }
  season
}
