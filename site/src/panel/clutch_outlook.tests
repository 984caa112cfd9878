import test_tabs { css }
import ../driver { open_page, places, select }

with test_tabs

test "removing a clutch projects the next, and one undo takes it all back" {
  tab = open_page()
  select(tab, "Willow 2a", 7)
  expect tab.is_visible("Willow lays again only if every egg leaves the nest before it can hatch.")
  tab.click("Remove the clutch on Mar 10")
  tab.click("To Incubator B")
  expect places(tab, "Willow 2b") == ["Parents", "Incubator B"]
  expect tab.is_visible("With the nest emptied, Willow should lay again on Mar 24.")
  expect tab.texts(css("[aria-label=Willow] .egg-lane small"))[4..]
    == ["expected Mar 24", "expected Mar 27"]
  expect not tab.is_visible("Remove the clutch on Mar 10")

  tab.click("Undo")
  expect places(tab, "Willow 2a") + places(tab, "Willow 2b") == ["Parents", "Parents"]
  expect tab.count(css("[aria-label=Willow] .egg-lane")) == 4
}

test "a species' last clutch has none after it" {
  tab = open_page()
  select(tab, "Juniper 3a", 5)
  tab.click("Remove the clutch on Mar 21")
  tab.click("To Incubator B")
  expect tab.is_visible("No clutch follows, as this species lays 3 at most.")
  expect tab.count(css("[aria-label=Juniper] .egg-lane")) == 6
}

test "a clutch that was really followed by another gives the real date" {
  tab = open_page()
  select(tab, "Juniper 1a", 5)
  expect tab.is_visible("Juniper laid again on Feb 20.")
}
