import test_tabs { css }
import ../driver {
  alert, example, listed_spells, open_outcome, open_page, open_season, save_outcome, select,
  skip_to,
}

with test_tabs

test "a failed egg gives up its room in the incubator and the pens" {
  tab = open_page()
  save_outcome(tab, "Willow 1b", "It failed", "2027-03-01")
  expect tab.is_visible("laid Feb 10 · failed Mar 1")
  tab.click("Close")
  expect tab.texts(css(".totals dd")) == ["8", "6", "2", "1"]
  expect tab.count(css(".problems li")) == 0
}

test "an egg that hatches late keeps its last place until then" {
  skip_to("2027-03-20")
  tab = open_season(example())
  save_outcome(tab, "Sorrel 1a", "It hatched", "2027-03-20")
  expect listed_spells(tab) == ["Feb 14 – Feb 25 12 d", "Feb 26 – Mar 20 23 d"]
}

test "an egg can't hatch before it's laid" {
  tab = open_page()
  save_outcome(tab, "Sorrel 1a", "It hatched", "2027-02-13")
  expect tab.is_visible("Enter a day up to 150 days after it was laid Feb 14.")
}

test "an outcome after today is refused, and so is a hatch at under half the incubation" {
  in_future = "A hatch or failure can’t be entered for a day after today."
  too_young = "An egg can’t hatch at 14 days old, which is less than half the shortest incubation."
  tab = open_page()
  for (outcome, date, reason) in [
    ("It hatched", "2027-02-28", too_young),
    ("It hatched", "2027-03-02", in_future),
    ("It failed", "2027-03-02", in_future),
  ] {
    save_outcome(tab, "Sorrel 1a", outcome, date)
    expect alert(tab) == reason
    tab.click("Cancel")
    expect tab.is_disabled("Undo")
  }

  save_outcome(tab, "Sorrel 1a", "It hatched", "2027-03-01")
  expect tab.is_visible("laid Feb 14 · hatched Mar 1")
  save_outcome(tab, "Sorrel 1a", "It failed", "2027-02-20")
  expect tab.is_visible("laid Feb 14 · failed Feb 20")
}

test "a season that already has an impossible hatch opens, and the hatch can be taken back" {
  var season = example()
  if edit season.pairs.get(3) is some(sorrel) {
    sorrel.layings[0].eggs[0].outcome = :hatched(6)
    sorrel.layings[0].eggs[1].outcome = :hatched(30)
  }

  tab = open_season(season)
  select(tab, "Sorrel 1a", 0)
  expect tab.is_visible("laid Feb 14 · hatched Feb 20")
  select(tab, "Sorrel 1b", 0)
  expect tab.is_visible("laid Feb 17 · hatched Mar 19")
  tab.click("Hatched or failed")
  tab.click("It’s still an egg")
  expect tab.is_visible("laid Feb 17 · due Mar 18 – Mar 21")
}

test "an egg is overdue once its whole window has passed with no outcome" {
  tab = open_page()
  for egg in ["Juniper 1a", "Juniper 1b"] {
    open_outcome(tab, egg)
    tab.click("It’s still an egg")
  }

  tab.click("Close")
  expect tab.texts(css(".problems b")) == ["Feb 24 – Feb 27", "Mar 2 – Mar 4", "Mar 18 – Apr 3"]
  expect tab.texts(css(".problems p"))[0]
    == "The egg is overdue. Enter whether it hatched or failed."
}
