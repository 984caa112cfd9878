import test_tabs { css }
import ../driver { move_to, open_page, select }

with test_tabs

test "the diary runs from today, unless the past is asked for" {
  tab = open_page()
  tab.click("Diary")
  expect tab.texts(css(".diary :is(h3, li)"))[..11] == [
    "Tuesday, Mar 2",
    "Juniper 2a moves from Parents to Incubator A at 10 days old",
    "Juniper 2b moves from Parents to Incubator A at 7 days old",
    "Wednesday, Mar 3",
    "Willow 2a should be laid",
    "Friday, Mar 5",
    "Willow 1a moves from Incubator A to Sedge at 26 days old",
    "Saturday, Mar 6",
    "Willow 2b should be laid",
    "Monday, Mar 8",
    "Willow 1a may hatch, and should by Mar 11",
  ]

  tab.click("Show past days")
  expect tab.texts(css(".diary :is(h3, li)"))[..2] == ["Tuesday, Jan 26", "Juniper 1a is laid"]
  expect tab.texts(css(".diary li")).has("Juniper 1b hatched at 30 days old")
}

test "the next moves include today's, and an egg that's taken as it's laid" {
  tab = open_page()
  select(tab, "Willow 2a", 0)
  move_to(tab, "Incubator B")
  select(tab, "Sorrel 1b", 12)
  move_to(tab, "Tule")
  tab.click("Close")
  expect tab.texts(css(".next-moves li")) == [
    "Mar 1 Sorrel 1b to Tule",
    "Mar 2 Juniper 2a to Incubator A",
    "Mar 2 Juniper 2b to Incubator A",
    "Mar 3 Willow 2a to Incubator B",
  ]
  expect tab.is_visible("The diary has 2 more.")
}
