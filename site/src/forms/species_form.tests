import test_tabs { css }
import ../driver { alert, lane, layings, listed_spells, move_to, open_page, places, select }

with test_tabs

test "new timings move the windows and the projections, but no laying date or move" {
  tab = open_page()
  tab.click("Timings")
  tab.type("Shortest incubation, in days", "27")
  tab.type("Longest incubation, in days", "34")
  tab.type("Days from removal to laying", "20")
  tab.click("Save")
  select(tab, "Sorrel 1b", 16)
  expect tab.is_visible("laid Feb 17 · due Mar 16 – Mar 23")
  expect listed_spells(tab) == ["Feb 17 – Feb 25 9 d", "Feb 26 – Mar 23 26 d"]
  expect tab.texts(css("{lane("Sorrel 2a")} small")) == ["expected Mar 18"]
  expect tab.texts(css(".suggestions b")) == ["Bulrush"]
}

test "an incubation that ends before it begins is refused, and a preset replaces it" {
  tab = open_page()
  tab.click("Timings")
  tab.type("Shortest incubation, in days", "40")
  tab.click("Save")
  expect tab.has_text(css("dialog"), "The shortest incubation can’t be more than the longest.")
  tab.type("Start from rough figures for", "California condor")
  expect tab.value("Shortest incubation, in days") == "54"
  tab.click("Save")
  expect tab.texts(css(".overview h2")) == ["California condor"]
}

test "the species has to have a name" {
  tab = open_page()
  tab.click("Timings")
  tab.type("Species", "")
  tab.click("Save")
  expect alert(tab) == "Enter the species’ name." and tab.is_disabled("Undo")
}

test "no clutch is projected to begin after laying ends" {
  tab = open_page()
  tab.click("Timings")
  tab.type("No clutch begins after (optional)", "2027-03-11")
  tab.click("Save")
  expect tab.texts(css(".egg-lane.projected small")) == ["expected Mar 3", "expected Mar 6"]
  select(tab, "Sorrel 1a", 0)
  expect tab.is_visible("The nest is emptied too late in the season for another clutch.")
}

test "a new season can keep the pairs and the hatchery, without last year's eggs" {
  tab = open_page()
  tab.click("Season")
  tab.click("Start a new season")
  tab.click("Keep the breeding pairs, incubators and pens")
  tab.click("Start the season")
  expect tab.texts(css(".lane-name b"))
    == ["Juniper", "Willow", "Sorrel", "Incubator A", "Incubator B", "Rearing pens"]
  tab.click("Enter Juniper’s next clutch")
  tab.click("Save")
  expect places(tab, "Juniper 1a") == ["Parents"]
}

test "a season is planned from nothing" {
  tab = open_page()
  tab.click("Start your own season")
  tab.type("Start from rough figures for", "California condor")
  tab.click("Start the season")
  expect tab.texts(css(".totals dd")) == ["0", "0", "0", "0"]
  expect not tab.is_visible("Start your own season")
  for (button, name) in [("Add a breeding pair", "Topa"), ("Add an incubator", "Cabinet")] {
    tab.click(button)
    tab.type("Name", name)
    tab.click("Save")
  }

  tab.click("Enter Topa’s next clutch")
  tab.click("Save")
  select(tab, "Topa 1a", 10)
  move_to(tab, "Cabinet")
  expect layings(tab, "Topa") == ["laid Mar 1", "expected Apr 10"]
}

test "a new season's diary is empty, and its first foster pair is guessed from its species" {
  tab = open_page()
  tab.click("Start your own season")
  tab.type("Start from rough figures for", "California condor")
  tab.click("Start the season")
  tab.click("Diary")
  expect tab.is_visible("Nothing is coming up.")

  tab.click("Add")
  tab.click("A foster pair")
  expect tab.value("Began sitting") == "2027-03-01"
  expect tab.value("Ready for a chick from day") == "41"
  expect tab.value("Stops sitting after day") == "71"
  expect tab.value("Eggs the nest holds") == "1"
}
