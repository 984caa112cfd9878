import test_tabs { BrowserTab, css }
import ../driver { open_page, select }

with test_tabs

fn enter(tab: BrowserTab, egg: Str, outcome: Str, day: Str) {
  select(tab, egg, 0)
  tab.click("Hatched or failed")
  tab.type("Outcome", outcome)
  tab.type("Day", day)
  tab.click("Save")
}

test "a failed egg gives up its room in the incubator and the pens" {
  tab = open_page()
  enter(tab, "Willow 1b", "It failed", "2027-03-01")
  expect tab.is_visible("laid Feb 10 · failed Mar 1")
  tab.click("Close")
  expect tab.texts(css(".totals dd")) == ["8", "6", "2", "1"]
  expect tab.count(css(".problems li")) == 0
}

test "an egg that hatches late keeps its last place until then" {
  tab = open_page()
  enter(tab, "Sorrel 1a", "It hatched", "2027-03-20")
  expect tab.texts(css(".spells li > span")) == ["Feb 14 – Feb 25 12 d", "Feb 26 – Mar 20 23 d"]
}

test "an egg can't hatch before it's laid" {
  tab = open_page()
  enter(tab, "Sorrel 1a", "It hatched", "2027-02-13")
  expect tab.is_visible("Enter a day up to 150 days after it was laid Feb 14.")
}

test "an egg is overdue once its whole window has passed with no outcome" {
  tab = open_page()
  for egg in ["Juniper 1a", "Juniper 1b"] {
    select(tab, egg, 0)
    tab.click("Hatched or failed")
    tab.click("It’s still an egg")
  }

  tab.click("Close")
  expect tab.texts(css(".problems b")) == ["Feb 24 – Feb 27", "Mar 2 – Mar 4", "Mar 18 – Apr 3"]
  expect tab.texts(css(".problems p"))[0]
    == "The egg is overdue. Enter whether it hatched or failed."
}
