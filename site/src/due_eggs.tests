// Eggs that are still unhatched after their first due date, on every part of the page.
import test_tabs { BrowserTab, css, wait }
import ./driver { day, drawn, foster_pair, lane, layings, move_to, open_season, select, site }
import ./rules/egg { EggId }
import ./rules/journey { Journey, Place }
import ./rules/season { Incubator, LaidEgg, Laying, Pair, Season }
import ./rules/species { whooping_crane }

with test_tabs

// Ash's only egg is under its parents, and has been due since yesterday.
fn with_an_egg_due() -> Season {
  var season = Season { species: whooping_crane }
  season.incubators[1] = Incubator { name: "Incubator A", room: 1 }
  laying = Laying { eggs: [LaidEgg { laid: day("2027-01-30") }] }
  season.pairs[1] = Pair { name: "Ash", layings: [laying] }
  season
}

test "an egg that's taken on its second due date projects the next clutch" {
  tab = open_season(with_an_egg_due())
  select(tab, "Ash 1a", 30)
  move_to(tab, "Incubator A")
  expect layings(tab, "Ash") == ["laid Jan 30", "expected Mar 15", "expected Mar 18"]
  expect tab.is_visible("laid Jan 30 · due Feb 28 – Mar 3")
  expect drawn(tab, "{lane("Ash 1a")} .window") == ["Mar 1 – Mar 3"]
  expect drawn(tab, "{site("Rearing pens")} .load") == ["Mar 1 – Mar 23"]
}

test "an egg that's to be taken tomorrow may still hatch under its parents today" {
  tab = open_season(with_an_egg_due())
  select(tab, "Ash 1a", 31)
  move_to(tab, "Incubator A")
  expect layings(tab, "Ash") == ["laid Jan 30"]
}

test "a foster pair has to be ready for a due egg from today, and no earlier" {
  var season = with_an_egg_due()
  season.fosters[1] = foster_pair("Reed", "2027-02-08")
  season.fosters[2] = foster_pair("Sedge", "2027-02-09")
  tab = open_season(season)
  select(tab, "Ash 1a", 30)
  move_to(tab, "Incubator A")
  expect tab.texts(css(".suggestions li")) == ["Reed ready Mar 1 – Mar 16"]
  tab.click("1 pair that doesn’t suit")
  expect tab.texts(css(".unsuitable li")) == ["Sedge not ready until Mar 2"]
}

test "a due egg's past days leave no chick in a nest, and no warning" {
  var season = with_an_egg_due()
  season.fosters[1] = foster_pair("Reed", "2027-02-08")
  season.journeys[EggId { pair: 1, clutch: 0, number: 0 }] = Journey {
    days: List.filled(25, Place.parents) + List.filled(5, Place.foster(1)),
    afterward: :incubator(1),
  }

  tab = open_season(season)
  expect tab.texts(css(".problems p")) == []
  expect drawn(tab, "{site("Reed")} .held") == ["Feb 24 – Feb 28"]
}

fn diary(tab: BrowserTab) -> List<Text> { tab.texts(css(".diary :is(h3, li, .note)")) }

test "the diary has a due egg under today, until its hatch is entered" {
  tab = open_season(with_an_egg_due())
  tab.click("Diary")
  expect diary(tab) == ["Monday, Mar 1", "Ash 1a may hatch, and should by Mar 3"]
  wait(48h)
  expect diary(tab) == ["Wednesday, Mar 3", "Ash 1a may hatch, and should by Mar 3"]
  wait(24h)
  expect diary(tab) == ["Thursday, Mar 4", "Ash 1a is overdue"]

  tab.click("Show past days")
  expect diary(tab)[2..] == [
    "Sunday, Feb 28",
    "Ash 1a may hatch, and should by Mar 3",
    "Thursday, Mar 4",
    "Ash 1a is overdue",
  ]

  tab.click(css(".diary .is-today button"))
  tab.click("Hatched or failed")
  tab.click("Save")
  expect diary(tab)[2..] == ["Thursday, Mar 4", "Ash 1a hatched at 33 days old"]
}
