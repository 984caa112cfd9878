// Eggs that are expected and never come, on every part of the page.
import test_tabs { css }
import ./driver { day, layings, open_season, select }
import ./rules/egg { EggId }
import ./rules/journey { Journey }
import ./rules/season { Incubator, LaidEgg, Laying, Pair, Season }
import ./rules/species { whooping_crane }

with test_tabs

// Ash laid one egg of two, which went to the incubator the next day, and then a second clutch.
fn with_an_egg_that_never_came() -> Season {
  var season = Season { species: whooping_crane }
  season.incubators[1] = Incubator { name: "Incubator A", room: 3 }
  season.pairs[1] = Pair {
    name: "Ash",
    layings: [
      Laying { eggs: [LaidEgg { laid: day("2027-02-04") }], awaited: 1 },
      Laying { eggs: [LaidEgg { laid: day("2027-02-21") }, LaidEgg { laid: day("2027-02-24") }] },
    ],
  }

  season.journeys[EggId { pair: 1, clutch: 0, number: 0 }] = Journey {
    days: [:parents],
    afterward: :incubator(1),
  }

  season
}

test "an egg that never came is off the calendar while a later clutch is entered" {
  tab = open_season(with_an_egg_that_never_came())
  select(tab, "Ash 2a", 8)
  tab.click("Remove the clutch on Mar 1")
  tab.click("To Incubator A")
  expect layings(tab, "Ash")
    == ["laid Feb 4", "laid Feb 21", "laid Feb 24", "expected Mar 15", "expected Mar 18"]
  tab.click("Close")
  expect tab.texts(css(".totals dd")) == ["3", "2", "0", "0"]

  select(tab, "Ash 2a", 0)
  tab.click("Laying dates")
  tab.click("Delete")
  expect layings(tab, "Ash") == ["laid Feb 4", "expected Feb 7"]
}
