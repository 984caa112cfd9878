// Eggs that are expected and never come, on every part of the page.
import test_tabs { BrowserTab, css, wait }
import ./driver {
  change_field, chosen_day, day, example, layings, move_to, open_laying_dates, open_page,
  open_season, problems, select, skip_to,
}
import ./rules/egg { EggId }
import ./rules/journey { Journey }
import ./rules/season { Incubator, LaidEgg, Laying, Pair, Season }
import ./rules/species { whooping_crane }

with test_tabs

// Ash laid one egg of two, which went to the incubator the next day, and then a second clutch.
fn with_an_egg_that_never_came() -> Season {
  var season = Season { species: whooping_crane }
  season.incubators[1] = Incubator { name: "Incubator A", room: 3 }
  season.pairs[1] = Pair {
    name: "Ash",
    layings: [
      Laying { eggs: [LaidEgg { laid: day("2027-02-04") }], awaited: 1 },
      Laying { eggs: [LaidEgg { laid: day("2027-02-21") }, LaidEgg { laid: day("2027-02-24") }] },
    ],
  }

  season.journeys[EggId { pair: 1, clutch: 0, number: 0 }] = Journey {
    days: [:parents],
    afterward: :incubator(1),
  }

  season
}

test "an egg that never came is off the calendar while a later clutch is entered" {
  tab = open_season(with_an_egg_that_never_came())
  select(tab, "Ash 2a", 8)
  tab.click("Remove the clutch on Mar 1")
  tab.click("To Incubator A")
  expect layings(tab, "Ash")
    == ["laid Feb 4", "laid Feb 21", "laid Feb 24", "expected Mar 15", "expected Mar 18"]
  tab.click("Close")
  expect tab.texts(css(".totals dd")) == ["3", "2", "0", "0"]

  open_laying_dates(tab, "Ash 2a")
  tab.click("Delete")
  expect layings(tab, "Ash") == ["laid Feb 4", "expected Feb 7"]
}

const not_laid = "The egg was expected. Enter its laying, or mark the pair as finished."

// The day and the egg of each problem that's worded as `words`.
fn listed_as(tab: BrowserTab, words: Str) -> List<Text> {
  var found = List<Text>()
  for index, text in tab.texts(css(".problems p")) {
    if text == words {
      found.push(tab.texts(css(".problems li:nth-of-type({index + 1}) :is(b, button)")).join(": "))
    }
  }

  found
}

test "a projected egg needs attention from the day after it was expected" {
  tab = open_page()
  wait(48h)
  expect listed_as(tab, not_laid) == []
  wait(24h)
  expect listed_as(tab, not_laid) == ["Mar 3: Willow 2a"]
  expect layings(tab, "Willow")[2..] == ["expected Mar 3", "expected Mar 6"]
  expect tab.texts(css(".totals dd")) == ["8", "6", "2", "0"]
}

const still_awaited =
  "The egg was expected. Enter its laying, make the clutch smaller, or mark the pair as finished."

test "only an entered clutch's awaited egg says that the clutch can be made smaller" {
  set_time_limit(120s)
  tab = open_page()
  tab.click("Enter Willow’s next clutch")
  tab.click("Save")
  wait(24h * 12)
  expect listed_as(tab, still_awaited) == ["Mar 4: Willow 2b"]
  expect listed_as(tab, not_laid) == ["Mar 12: Sorrel 2a"]

  tab.click(css(".problems button", text: "Willow 2b"))
  tab.click("It’s been laid")
  tab.type("Eggs in the full clutch", "1")
  tab.click("Save")
  expect listed_as(tab, still_awaited) == []
  expect layings(tab, "Willow")[2..] == ["laid Mar 1"]
}

test "a projected egg is never called overdue, or asked for a hatch" {
  skip_to("2027-04-30")
  tab = open_season(example())
  expect listed_as(tab, "The egg is overdue. Enter whether it hatched or failed.") == [
    "Mar 8 – Mar 11: Willow 1a",
    "Mar 11 – Mar 14: Willow 1b",
    "Mar 15 – Mar 18: Sorrel 1a",
    "Mar 18 – Mar 21: Sorrel 1b",
    "Mar 21 – Mar 24: Juniper 2a",
    "Mar 24 – Mar 27: Juniper 2b",
  ]
  expect listed_as(tab, not_laid) == [
    "Mar 3: Willow 2a",
    "Mar 6: Willow 2b",
    "Mar 12: Sorrel 2a",
    "Mar 15: Sorrel 2b",
    "Mar 16: Juniper 3a",
    "Mar 19: Juniper 3b",
  ]

  tab.click("Hatching")
  expect tab.texts(css("tbody td:nth-child(5)"))
    == List.filled(6, Text("Overdue")) + List.filled(6, Text("Not laid"))
}

const incubator_b_overflows = "Incubator B may hold 3 eggs, with room for 2."

fn switch_finished(tab: BrowserTab, pair: Str) {
  tab.click("Edit {pair}")
  tab.click("Finished laying for this season")
  tab.click("Save")
}

fn is_finished(tab: BrowserTab, pair: Str) -> Bool {
  tab.texts(css("[aria-label={pair}] .hint")) == ["Finished laying"]
}

test "a finished pair's projected eggs give up their room, and come back with their plans" {
  tab = open_page()
  select(tab, "Willow 2a", 5)
  move_to(tab, "Incubator B")
  tab.click("Close")
  before = problems(tab)
  expect before.has(incubator_b_overflows)

  switch_finished(tab, "Willow")
  expect is_finished(tab, "Willow") and not is_finished(tab, "Sorrel")
  expect layings(tab, "Willow") == ["laid Feb 7", "laid Feb 10"]
  expect tab.texts(css(".totals dd")) == ["8", "4", "2", "0"]
  expect not problems(tab).has(incubator_b_overflows)

  switch_finished(tab, "Willow")
  expect not is_finished(tab, "Willow")
  expect layings(tab, "Willow")[2..] == ["expected Mar 3", "expected Mar 6"]
  expect problems(tab) == before
  select(tab, "Willow 2a", 5)
  expect chosen_day(tab) == ["Monday, Mar 8", "5 days old · Incubator B"]
}

test "a pair is no longer finished once another laid egg is entered" {
  tab = open_page()
  switch_finished(tab, "Willow")
  tab.click("Enter Willow’s next clutch")
  tab.click("Save")
  expect not is_finished(tab, "Willow")
  expect layings(tab, "Willow")[2..] == ["laid Mar 1", "expected Mar 4"]
}

test "a pair can be set as finished from the egg that needs attention, and that's saved and undone" {
  tab = open_page()
  wait(72h)
  tab.click(css(".problems button", text: "Willow 2a"))
  tab.click("Mark the pair as finished")
  expect is_finished(tab, "Willow") and listed_as(tab, not_laid) == []
  tab.click("Undo")
  expect not is_finished(tab, "Willow")
  tab.click("Redo")
  tab.reload()
  expect is_finished(tab, "Willow")
  select(tab, "Willow 1a", 0)
  expect tab.is_visible("No clutch follows, as Willow has finished laying.")
}

test "a finished pair stays so when it's renamed, but not in a new season" {
  tab = open_page()
  switch_finished(tab, "Willow")
  change_field(tab, "Willow", "Name", "Osier")
  expect is_finished(tab, "Osier")
  tab.click("Start your own season")
  tab.click("Keep the breeding pairs, incubators and pens")
  tab.click("Start the season")
  expect tab.texts(css("[aria-label=Osier] .hint")) == ["Press + when the first egg is laid."]
}

test "on a phone, “Finished laying” stays beside the pair's name as the days scroll" {
  tab = open_page()
  switch_finished(tab, "Willow")
  tab.resize(390, 800)
  tab.reload()
  wait(100ms)
  (name, hint) = (
    tab.bounding_box(css("[aria-label=Willow] header .lane-name")),
    tab.bounding_box(css(".finished")),
  )
  expect name.x + name.width <= hint.x and hint.x + hint.width <= 390.0
}
