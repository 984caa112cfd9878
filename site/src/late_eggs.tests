// Eggs that are still unhatched after their due dates, on every part of the page.
import json
import test_tabs { BrowserTab, css, wait }
import time { Date }
import ./driver { drawn, lane, move_to, open_page, select, site }
import ./rules/days { Day }
import ./rules/egg { EggId }
import ./rules/journey { Journey, Place }
import ./rules/season { Incubator, LaidEgg, Laying, Pair, Season }
import ./rules/species { Species, whooping_crane }

with test_tabs

fn day(date: Str) -> Day {
  Date.parse(date)?.day_number() else panic("that isn't a date")
}

fn pair_laying_on(name: Str, date: Str) -> Pair {
  Pair { name, layings: [Laying { eggs: [LaidEgg { laid: day(date) }] }] }
}

// Ash 1a was due on February 24 to 27, and has been in `place` since February 5. Birch 1a is under
// its parents, and isn't due yet.
fn with_ash_in(place: Place) -> Season {
  var season = Season { species: Species { ..whooping_crane, clutch_size: 1 }, pen_room: 4 }
  season.incubators[1] = Incubator { name: "Incubator A", room: 1 }
  season.incubators[2] = Incubator { name: "Incubator B", room: 1 }
  season.pairs[1] = pair_laying_on("Ash", "2027-01-26")
  season.pairs[2] = pair_laying_on("Birch", "2027-02-19")
  season.journeys[EggId { pair: 1, clutch: 0, number: 0 }] = Journey {
    days: List.filled(10, :parents),
    afterward: place,
  }

  season
}

fn open_season(season: Season) -> BrowserTab {
  tab = open_page()
  tab.store(:unsent, "season", json.encode(season))
  tab
}

fn problems(tab: BrowserTab) -> List<Text> { tab.texts(css(".problems :is(b, p, button)")) }

fn destinations(tab: BrowserTab) -> List<Text> { tab.texts(css("[aria-label=Move] .destination")) }

const ash_is_overdue: List<Text> = [
  "Feb 24 – Feb 27",
  "The egg is overdue. Enter whether it hatched or failed.",
  "Ash 1a",
]

test "a late egg keeps its place through today, and its chick needs no pen before then" {
  tab = open_season(with_ash_in(:incubator(1)))
  expect drawn(tab, "{lane("Ash 1a")} .spell") == ["Jan 26 – Feb 4", "Feb 5 – Mar 1"]
  expect tab.texts(css("{lane("Ash 1a")} .spell")) == ["Parents", "Incubator A"]
  expect drawn(tab, "{lane("Ash 1a")} .window") == ["Mar 1"]
  expect drawn(tab, "{site("Incubator A")} .load") == ["Feb 5 – Mar 1"]
  expect drawn(tab, "{site("Rearing pens")} .load") == ["Mar 1 – Mar 21"]
  expect tab.texts(css(".load")) == ["1", "1"]
  expect problems(tab) == ash_is_overdue
  select(tab, "Ash 1a", 0)
  expect tab.is_visible("laid Jan 26 · due Feb 24 – Feb 27")
}

test "a late egg fills its incubator, for a day more each day" {
  tab = open_season(with_ash_in(:incubator(1)))
  select(tab, "Birch 1a", 10)
  expect destinations(tab) == ["Incubator A overflows on Mar 1", "Incubator B has room"]
  move_to(tab, "Incubator A")
  tab.click("Close")
  crowd: List<Text> = ["Incubator A may hold 2 eggs, with room for 1.", "Ash 1a", "Birch 1a"]
  expect problems(tab) == ash_is_overdue + ["Mar 1"] + crowd
  wait(24h)
  expect problems(tab) == ash_is_overdue + ["Mar 1 – Mar 2"] + crowd
}
