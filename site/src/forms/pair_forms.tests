import test_tabs { css }
import ../driver {
  alert, change_field, layings, listed_spells, move_to, open_laying_dates, open_outcome, open_page,
  select, stored_season,
}

with test_tabs

test "a new pair's first egg is today's, and the rest of the clutch is projected" {
  tab = open_page()
  tab.click("Add")
  tab.click("A breeding pair")
  tab.type("Name", "Alder")
  tab.click("Save")
  tab.click("Enter Alder’s next clutch")
  tab.type("Eggs in the full clutch", "3")
  tab.click("Save")
  expect layings(tab, "Alder") == ["laid Mar 1", "expected Mar 4", "expected Mar 7"]
}

test "a projected egg keeps its plan when it's laid a day early" {
  tab = open_page()
  select(tab, "Willow 2a", 7)
  move_to(tab, "Incubator B")
  tab.click("It’s been laid")
  tab.type("Egg 2a was laid", "2027-03-02")
  tab.click("Save")
  expect layings(tab, "Willow")[2..] == ["laid Mar 2", "expected Mar 5"]
  expect listed_spells(tab) == ["Mar 2 – Mar 8 7 d", "Mar 9 – Apr 3 26 d"]
}

test "a clutch's dates have to start with its first egg, and be in order" {
  tab = open_page()
  tab.click("Enter Willow’s next clutch")
  for (first, second, message) in [
    ("", "", "Enter the day that the first egg was laid."),
    ("", "2027-03-04", "Only the last eggs can be left blank."),
    ("2027-03-05", "2027-03-04", "in the order that they were laid"),
    ("2027-02-09", "", "in the order that they were laid"),
    ("2029-03-01", "", "Is the year right?"),
  ] {
    tab.type("Egg 2a was laid", first)
    tab.type("Egg 2b was laid", second)
    tab.click("Save")
    expect alert(tab).contains(message)
  }

  tab.type("Egg 2a was laid", "2027-03-01")
  tab.type("Egg 2b was laid", "1927-03-04")
  tab.click("Save")
  tab.click("Cancel")
  expect tab.is_disabled("Undo")
}

test "an egg that has hatched can't be blanked or left out of its clutch, and is named" {
  tab = open_page()
  for (field, text, egg) in [
    ("Egg 1b was laid", "", "Juniper 1b"),
    ("Eggs in the full clutch", "1", "Juniper 1b"),
    ("Egg 1a was laid", "", "Juniper 1a"),
  ] {
    open_laying_dates(tab, "Juniper 1b")
    tab.type(field, text)
    tab.click("Save")
    expect alert(tab)
      == "{egg} has a hatch or failure entered, which would be lost. Take that back first."
    tab.click("Cancel")
    expect tab.is_visible("laid Jan 29 · hatched Feb 28") and tab.is_disabled("Undo")
  }
}

test "an egg with no outcome can be blanked, and a clutch with a failed egg can be deleted" {
  tab = open_page()
  open_outcome(tab, "Willow 1a")
  tab.type("Outcome", "It failed")
  tab.click("Save")
  tab.click("Laying dates")
  tab.type("Egg 1b was laid", "")
  tab.click("Save")
  expect layings(tab, "Willow")[..2] == ["laid Feb 7", "expected Feb 10"]

  tab.click("Laying dates")
  tab.type("Egg 1a was laid", "")
  tab.click("Save")
  expect alert(tab).contains("Willow 1a has a hatch or failure entered")
  tab.click("Delete")
  expect layings(tab, "Willow") == []
}

test "only a pair's latest clutch can be deleted, and it's then projected again" {
  tab = open_page()
  open_laying_dates(tab, "Juniper 1a")
  expect not tab.is_visible("Delete")
  tab.click("Cancel")
  open_laying_dates(tab, "Juniper 2a")
  tab.click("Delete")
  expect layings(tab, "Juniper")[2..] == ["expected Feb 19", "expected Feb 22"]
}

test "a renamed pair keeps its eggs, and a deleted one takes its selected egg with it" {
  tab = open_page()
  select(tab, "Willow 1a", 0)
  change_field(tab, "Willow", "Name", "Osier")
  expect tab.texts(css(".inspector h2")) == ["Osier 1a"]
  tab.click("Edit Osier")
  tab.click("Delete")
  expect tab.texts(css(".totals dd")) == ["6", "4", "2", "0"]
  tab.click("Undo")
  expect layings(tab, "Osier").size == 4
}

test "a breeding pair can't have another pair's name, but can have a place's" {
  tab = open_page()
  change_field(tab, "Willow", "Name", "sorrel")
  expect alert(tab) == "The name “Sorrel” is already in use." and tab.is_disabled("Undo")
  tab.type("Name", "Tule")
  tab.click("Save")
  expect stored_season(tab).pair(2).name == "Tule"
}

test "a clutch has to have a number of eggs" {
  tab = open_page()
  open_laying_dates(tab, "Willow 1a")
  tab.type("Eggs in the full clutch", "")
  tab.click("Save")
  expect alert(tab) == "Enter how many eggs the clutch will have." and tab.is_disabled("Undo")
}
