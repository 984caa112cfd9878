// A made-up season for the first visit. Its dates are set around today, and it has two problems
// left to solve.
import ./egg { EggId, Outcome }
import ./foster { Foster }
import ./journey { Place }
import ./moves { moved }
import ./season { Incubator, LaidEgg, Laying, Pair, Season }
import ./species { whooping_crane }

// Each has its name, and the day that it began to sit. All the days here count from today.
const fosters: List<(Text, Int)> = [
  ("Reed", -30), ("Sedge", -20), ("Tule", -15), ("Bulrush", -8), ("Cattail", -2),
]

// Each has the egg's pair, clutch and number, and then the day that it moves and where to.
const plan: List<(Int, Size, Size, Int, Place)> = [
  (1, 0, 0, -24, :incubator(1)),
  (1, 0, 0, -13, :foster(1)),
  (1, 0, 1, -24, :incubator(1)),
  (1, 1, 0, 1, :incubator(1)),
  (1, 1, 1, 1, :incubator(1)),
  (1, 1, 1, 15, :foster(5)),
  (2, 0, 0, -12, :incubator(1)),
  (2, 0, 0, 4, :foster(2)),
  (2, 0, 1, -12, :incubator(1)),
  (3, 0, 0, -3, :incubator(2)),
  (3, 0, 1, -3, :incubator(2)),
]

pub fn example_season(today: Int) -> Season {
  var season = Season { species: whooping_crane, is_example: true, pen_room: 3 }
  season.incubators[1] = Incubator { name: "Incubator A", room: 3 }
  season.incubators[2] = Incubator { name: "Incubator B", room: 2 }
  season.pairs[1] = Pair {
    name: "Juniper",
    layings: [two_eggs(today - 34, :hatched(30)), two_eggs(today - 9)],
  }

  season.pairs[2] = Pair { name: "Willow", layings: [two_eggs(today - 22)] }
  season.pairs[3] = Pair { name: "Sorrel", layings: [two_eggs(today - 15)] }
  for index, (name, began) in fosters {
    season.fosters[index + 1] = Foster {
      name,
      began_sitting: today + began,
      ready_after: 21,
      gives_up_after: 36,
      room: 1,
    }
  }

  for (pair, clutch, number, day, place) in plan {
    season = moved(season, EggId { pair, clutch, number }, :settle(today + day, place), today)
  }

  season
}

fn two_eggs(first: Int, outcome: Outcome = :developing) -> Laying {
  Laying { eggs: [LaidEgg { laid: first, outcome }, LaidEgg { laid: first + 3, outcome }] }
}
