// Eggs that are still unhatched after their due dates, on every part of the page.
import test_tabs { css, wait }
import ./driver {
  chosen_day, day, destinations, drawn, foster_pair, lane, layings, listed_spells, move_to,
  open_outcome, open_season, point_at_day, problems, select, site, skip_to,
}
import ./rules/calendar_eggs { all_eggs }
import ./rules/days { Run, Span }
import ./rules/egg { EggId }
import ./rules/foster { Foster }
import ./rules/journey { Journey, Place }
import ./rules/occupancy { loads }
import ./rules/season { Incubator, LaidEgg, Laying, Pair, Season }
import ./rules/species { Species, whooping_crane }

with test_tabs

fn pair_laying_on(name: Str, date: Str) -> Pair {
  Pair { name, layings: [Laying { eggs: [LaidEgg { laid: day(date) }] }] }
}

// Ash 1a was due on February 24 to 27, and has been in `place` since February 5. Birch 1a is under
// its parents, and isn't due yet.
fn with_ash_in(place: Place) -> Season {
  var season = Season { species: Species { ..whooping_crane, clutch_size: 1 }, pen_room: 4 }
  season.incubators[1] = Incubator { name: "Incubator A", room: 1 }
  season.incubators[2] = Incubator { name: "Incubator B", room: 1 }
  season.pairs[1] = pair_laying_on("Ash", "2027-01-26")
  season.pairs[2] = pair_laying_on("Birch", "2027-02-19")
  season.journeys[EggId { pair: 1, clutch: 0, number: 0 }] = Journey {
    days: List.filled(10, :parents),
    afterward: place,
  }

  season
}

// Taking Ash 1a projected another egg, which hasn't been entered.
const ash_is_overdue: List<Text> = [
  "Feb 19",
  "The egg was expected. Enter its laying, or mark the pair as finished.",
  "Ash 2a",
  "Feb 24 – Feb 27",
  "The egg is overdue. Enter whether it hatched or failed.",
  "Ash 1a",
]

test "a late egg keeps its place through today, and its chick needs no pen before then" {
  tab = open_season(with_ash_in(:incubator(1)))
  expect drawn(tab, "{lane("Ash 1a")} .spell") == ["Jan 26 – Feb 4", "Feb 5 – Mar 1"]
  expect tab.texts(css("{lane("Ash 1a")} .spell")) == ["Parents", "Incubator A"]
  expect drawn(tab, "{lane("Ash 1a")} .window") == ["Mar 1"]
  expect drawn(tab, "{site("Incubator A")} .load") == ["Feb 5 – Mar 1"]
  expect drawn(tab, "{site("Rearing pens")} .load") == ["Mar 1 – Mar 21"]
  expect tab.texts(css(".load")) == ["1", "1"]
  expect problems(tab) == ash_is_overdue
  select(tab, "Ash 1a", 0)
  expect tab.is_visible("laid Jan 26 · due Feb 24 – Feb 27")
}

test "a late egg fills its incubator, for a day more each day" {
  tab = open_season(with_ash_in(:incubator(1)))
  select(tab, "Birch 1a", 10)
  expect destinations(tab) == ["Incubator A overflows on Mar 1", "Incubator B has room"]
  move_to(tab, "Incubator A")
  tab.click("Close")
  crowd: List<Text> = ["Incubator A may hold 2 eggs, with room for 1.", "Ash 1a", "Birch 1a"]
  expect problems(tab) == ash_is_overdue + ["Mar 1"] + crowd
  wait(24h)
  expect problems(tab) == ash_is_overdue + ["Mar 1 – Mar 2"] + crowd
}

test "a late egg is told that another's incubator is full" {
  tab = open_season(with_ash_in(:incubator(1)))
  select(tab, "Birch 1a", 10)
  move_to(tab, "Incubator B")
  select(tab, "Ash 1a", 34)
  expect destinations(tab) == ["Parents", "Incubator B overflows on Mar 1"]
}

test "a late egg can be moved today, and stays in its new place" {
  tab = open_season(with_ash_in(:incubator(1)))
  select(tab, "Ash 1a", 34)
  move_to(tab, "Incubator B")
  expect drawn(tab, "{site("Incubator A")} .load") == ["Feb 5 – Feb 28"]
  expect drawn(tab, "{site("Incubator B")} .load") == ["Mar 1"]
  tab.click("Diary")
  expect tab.texts(css(".diary .is-today :is(h3, li)")) == [
    "Monday, Mar 1",
    "Ash 1a moves from Incubator A to Incubator B at 34 days old",
    "Ash 1a is overdue",
  ]
}

test "a move on a late day is saved, and its spell grows overnight" {
  tab = open_season(with_ash_in(:incubator(1)))
  select(tab, "Ash 1a", 34)
  move_to(tab, "Incubator B")
  tab.reload()
  select(tab, "Ash 1a", 0)
  wait(24h)
  expect listed_spells(tab) == ["Jan 26 – Feb 4 10 d", "Feb 5 – Feb 28 24 d", "Mar 1 – Mar 2 2 d"]
  expect tab.texts(css(".load")) == ["1", "1", "1"]
}

test "a cut can be dragged through the late days, as far as today" {
  tab = open_season(with_ash_in(:incubator(1)))
  point_at_day(tab, "Ash 1a", -24.0)
  tab.pointer_down()
  point_at_day(tab, "Ash 1a", -1.0)
  expect drawn(tab, "{lane("Ash 1a")} .spell") == ["Jan 26 – Feb 27", "Feb 28 – Mar 1"]
  point_at_day(tab, "Ash 1a", 5.0)
  tab.pointer_up()
  expect drawn(tab, "{lane("Ash 1a")} .spell") == ["Jan 26 – Feb 28", "Mar 1"]
}

test "a late egg goes cold once its fosters stop sitting" {
  var season = with_ash_in(:foster(1))
  season.fosters[1] = foster_pair("Reed", "2027-01-24", gives_up_after: 35)
  expect problems(open_season(season))
    == ash_is_overdue + ["Mar 1", "Reed won’t be sitting, so the egg would go cold.", "Ash 1a"]
}

test "no foster is suggested for a late egg on any day, but one can be chosen by hand" {
  var season = with_ash_in(:incubator(1))
  season.fosters[1] = foster_pair("Reed", "2027-01-24", gives_up_after: 35)
  season.fosters[2] = foster_pair("Sedge", "2027-02-01")
  tab = open_season(season)
  select(tab, "Ash 1a", 0)
  for age in 0..=34 {
    tab.type("Age in days", "{age}")
    expect tab.count(css(".suggestions li, .foster-lane.suggested")) == 0
  }

  tab.click("2 pairs that don’t suit")
  expect tab.texts(css(".unsuitable li"))
    == ["Reed stops sitting after Feb 28", "Sedge the egg is overdue"]
  move_to(tab, "Sedge")
  expect drawn(tab, "{lane("Ash 1a")} .spell") == ["Jan 26 – Feb 4", "Feb 5 – Feb 28", "Mar 1"]
  expect drawn(tab, "{site("Sedge")} .held") == ["Mar 1 – Mar 9"]
  expect drawn(tab, "{site("Rearing pens")} .load") == []
}

test "the hatching list has a late egg only where it lies today, and opens it on today" {
  var season = with_ash_in(:incubator(1))
  season.fosters[1] = foster_pair("Sedge", "2027-02-01")
  tab = open_season(season)
  select(tab, "Ash 1a", 33)
  move_to(tab, "Incubator B")
  tab.click("Hatching")
  expect tab.texts(css("tbody tr:first-of-type td"))
    == ["Ash 1a", "laid Jan 26", "Feb 24 – Feb 27", "Incubator B", "Overdue", "No mark"]
  tab.click(css("td button", text: "Ash 1a"))
  expect chosen_day(tab) == ["Monday, Mar 1", "34 days old · Incubator B"]
}

test "a pair lays again only after its late egg is taken" {
  tab = open_season(with_ash_in(:parents))
  expect layings(tab, "Ash") == ["laid Jan 26"]
  select(tab, "Ash 1a", 34)
  move_to(tab, "Incubator A")
  expect layings(tab, "Ash") == ["laid Jan 26", "expected Mar 15"]

  tab.click("Undo")
  tab.click("Remove the clutch on Mar 1")
  tab.click("To Incubator B")
  expect layings(tab, "Ash") == ["laid Jan 26", "expected Mar 15"]
}

test "entering a late egg's hatch ends its bar that day, and frees its incubator" {
  tab = open_season(with_ash_in(:incubator(1)))
  open_outcome(tab, "Ash 1a")
  expect tab.value("Day") == "2027-03-01"
  tab.type("Day", "2027-02-26")
  tab.click("Save")
  expect drawn(tab, "{lane("Ash 1a")} .spell") == ["Jan 26 – Feb 4", "Feb 5 – Feb 26"]
  expect drawn(tab, "{site("Rearing pens")} .load") == ["Feb 26 – Mar 18"]
  expect tab.texts(css("{site("Rearing pens")} .load")) == ["1"]
  select(tab, "Birch 1a", 10)
  expect destinations(tab) == ["Incubator A has room", "Incubator B has room"]
}

test "an incubator can't be deleted from under a late egg" {
  tab = open_season(with_ash_in(:incubator(1)))
  select(tab, "Ash 1a", 34)
  move_to(tab, "Incubator B")
  tab.click("Edit Incubator B")
  tab.click("Delete")
  expect tab.is_visible("Ash 1a has a spell here. Move it first.")
}

test "a foster pair can't be deleted from under a late egg" {
  var season = with_ash_in(:incubator(1))
  season.fosters[1] = foster_pair("Sedge", "2027-02-01")
  tab = open_season(season)
  select(tab, "Ash 1a", 34)
  tab.click("1 pair that doesn’t suit")
  move_to(tab, "Sedge")
  tab.click("Edit Sedge")
  tab.click("Delete")
  expect tab.is_visible("Ash 1a has a spell here. Move it first.")
}

test "the calendar grows to hold a late egg's count, and its chick's" {
  skip_to("2027-05-01")
  tab = open_season(with_ash_in(:incubator(1)))
  expect tab.attribute(css("{site("Incubator A")} .load"), "data-tip") == "1 of 1, Feb 5 – May 1"
  expect tab.attribute(css("{site("Rearing pens")} .load"), "data-tip") == "1 of 4, May 1 – May 21"
}

// A page's clock can't be set back, so this asks the rules.
test "on its last due date, an egg isn't late" {
  season = with_ash_in(:incubator(1))
  eggs = all_eggs(season, day("2027-02-27"))
  expect not eggs[0].is_late() and eggs[0].life().last == day("2027-02-27")
  year = Span { first: day("2027-01-01"), last: day("2027-12-31") }
  expect loads(season, eggs, :pens, year).filter(run => run.value > 0)
    == [Run { span: Span { first: day("2027-02-27"), last: day("2027-03-19") }, value: 1 }]
}

test "by December, a late egg's bar has stopped at 150 days old" {
  skip_to("2027-12-01")
  tab = open_season(with_ash_in(:incubator(1)))
  select(tab, "Ash 1a", 0)
  expect listed_spells(tab) == ["Jan 26 – Feb 4 10 d", "Feb 5 – Jun 25 141 d"]
}

// Ash 1a is to go to `place` at 33 days old, which is a day past its due dates, as if the timings
// had been shortened since. It's 30 days old today, and in `meanwhile`.
fn with_a_move_out_of_sight(meanwhile: Place, place: Place) -> Season {
  var season = with_ash_in(meanwhile)
  season.pairs[1] = pair_laying_on("Ash", "2027-01-30")
  season.fosters[1] = foster_pair("Sedge", "2027-02-01")
  edit journey = season.journeys.get_or_insert(EggId { pair: 1, clutch: 0, number: 0 }, Journey {})
  journey.settle(place, 33)
  season
}

test "an egg that was to go to a deleted place stays where it is, if it turns out late" {
  tab = open_season(with_a_move_out_of_sight(:incubator(1), :foster(1)))
  tab.click("Edit Sedge")
  tab.click("Delete")
  wait(72h)
  select(tab, "Ash 1a", 33)
  expect chosen_day(tab) == ["Thursday, Mar 4", "33 days old · Incubator A"]
  expect layings(tab, "Ash") == ["laid Jan 30", "expected Feb 23"]
}

test "an egg that's fostered until it hatches stays there, even if its bar looked so already" {
  tab = open_season(with_a_move_out_of_sight(:foster(1), :incubator(2)))
  select(tab, "Ash 1a", 30)
  expect tab.is_visible("Foster it from Mar 1 until it hatches")
  move_to(tab, "Sedge")
  wait(72h)
  select(tab, "Ash 1a", 33)
  expect chosen_day(tab) == ["Thursday, Mar 4", "33 days old · Sedge"]
}
