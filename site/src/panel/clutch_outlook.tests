import test_tabs { css }
import ../driver { lane, layings, move_to, open_page, places, select }

with test_tabs

test "removing a clutch projects the next, and one undo takes it all back" {
  tab = open_page()
  select(tab, "Willow 2a", 7)
  expect tab.is_visible("Willow lays again only if every egg leaves the nest before it can hatch.")
  tab.click("Remove the clutch on Mar 10")
  tab.click("To Incubator B")
  expect places(tab, "Willow 2b") == ["Parents", "Incubator B"]
  expect tab.is_visible("With the nest emptied, Willow should lay again on Mar 24.")
  expect layings(tab, "Willow")[4..] == ["expected Mar 24", "expected Mar 27"]
  expect not tab.is_visible("Remove the clutch on Mar 10")

  tab.click("Undo")
  expect places(tab, "Willow 2a") + places(tab, "Willow 2b") == ["Parents", "Parents"]
  expect tab.count(css("[aria-label=Willow] .egg-lane")) == 4
}

test "a species' last clutch has none after it" {
  tab = open_page()
  select(tab, "Juniper 3a", 5)
  tab.click("Remove the clutch on Mar 21")
  tab.click("To Incubator B")
  expect tab.is_visible("No clutch follows, as this species lays 3 at most.")
  expect tab.count(css("[aria-label=Juniper] .egg-lane")) == 6
}

test "a clutch that was really followed by another gives the real date" {
  tab = open_page()
  select(tab, "Juniper 1a", 5)
  expect tab.is_visible("Juniper laid again on Feb 20.")
}

test "a pair that's given back an older egg doesn't lay again while it has it" {
  tab = open_page()
  tab.click("Enter Willow’s next clutch")
  tab.type("Eggs in the full clutch", "1")
  tab.click("Save")
  select(tab, "Willow 2a", 5)
  move_to(tab, "Incubator B")
  expect tab.is_visible("With the nest emptied, Willow should lay again on Mar 20.")

  // On March 6, as 2a is taken, they get 1b to hatch.
  select(tab, "Willow 1b", 24)
  move_to(tab, "Parents")
  select(tab, "Willow 2a", 5)
  expect layings(tab, "Willow") == ["laid Feb 7", "laid Feb 10", "laid Mar 1"]
  expect tab.is_visible("Willow lays again only if every egg leaves the nest before it can hatch.")

  // They have it only until March 9.
  select(tab, "Willow 1b", 27)
  move_to(tab, "Incubator A")
  select(tab, "Willow 2a", 5)
  expect tab.is_visible("With the nest emptied, Willow should lay again on Mar 23.")
  expect tab.texts(css("{lane("Willow 3a")} small")) == ["expected Mar 23"]
}
