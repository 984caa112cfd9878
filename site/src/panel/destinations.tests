import test_tabs { css }
import ../driver { chosen_day, destinations, listed_spells, move_to, open_page, places, select }

with test_tabs

test "a move cuts the bar on the chosen day, and keeps the later move" {
  tab = open_page()
  select(tab, "Juniper 2b", 12)
  expect tab.is_visible("Move it for Mar 7 – Mar 15")
  move_to(tab, "Incubator B")
  expect places(tab, "Juniper 2b") == ["Parents", "Incubator A", "Incubator B", "Cattail"]
  expect listed_spells(tab)
    == ["Feb 23 – Mar 1 7 d", "Mar 2 – Mar 6 5 d", "Mar 7 – Mar 15 9 d", "Mar 16 – Mar 27 12 d"]
}

test "an incubator says whether the move would overflow it" {
  tab = open_page()
  select(tab, "Sorrel 1b", 15)
  expect destinations(tab) == ["Parents", "Incubator A overflows on Mar 4"]
  select(tab, "Sorrel 1b", 26)
  expect destinations(tab) == ["Parents", "Incubator A has room"]
}

test "an incubator that has room on the day of the move says when it would overflow later" {
  tab = open_page()
  select(tab, "Sorrel 1b", 12)
  expect destinations(tab) == ["Parents", "Incubator A overflows on Mar 2"]
}

test "fosters are suggested or given a reason, and a nest that's been filled is no longer suggested" {
  tab = open_page()
  select(tab, "Sorrel 1b", 20)
  expect tab.texts(css(".suggestions li"))
    == ["Tule ready Mar 7 – Mar 22", "Bulrush ready Mar 14 – Mar 29"]
  tab.click("3 pairs that don’t suit")
  expect tab.texts(css(".unsuitable li")) == [
    "Reed stops sitting after Mar 7",
    "Sedge stops sitting after Mar 17",
    "Cattail not ready until Mar 20",
  ]

  move_to(tab, "Tule")
  expect places(tab, "Sorrel 1b") == ["Parents", "Incubator B", "Tule"]
  select(tab, "Sorrel 1a", 20)
  expect tab.texts(css(".suggestions b")) == ["Bulrush"]
  expect tab.texts(css(".unsuitable li")).has("Tule nest is full on Mar 9")
}

test "a pair that isn't sitting yet doesn't suit, and one that won't be ready is told that first" {
  tab = open_page()
  select(tab, "Sorrel 1b", 3)
  expect chosen_day(tab)[0] == "Saturday, Feb 20"
  expect tab.texts(css(".suggestions b")) == ["Tule"]
  tab.click("4 pairs that don’t suit")
  expect tab.texts(css(".unsuitable li"))[2..]
    == ["Bulrush not sitting until Feb 21", "Cattail not ready until Mar 20"]
}

test "an egg that has hatched is suggested no fosters, and can be moved to any place" {
  tab = open_page()
  select(tab, "Sorrel 1b", 1)
  expect tab.count(css("[aria-label=Foster]")) == 1
  select(tab, "Juniper 1b", 20)
  expect tab.count(css("[aria-label=Foster], .foster-lane.suggested")) == 0
  expect tab.is_visible("Move it for Feb 18 – Feb 28")
  expect destinations(tab)
    == ["Parents", "Incubator B overflows on Feb 26", "Reed", "Sedge", "Tule", "Bulrush", "Cattail"]
}

test "fostering replaces the later moves, and pressing it twice is one step to undo" {
  tab = open_page()
  select(tab, "Juniper 2b", 12)
  move_to(tab, "Bulrush")
  tab.click("A day later")
  move_to(tab, "Bulrush")
  expect places(tab, "Juniper 2b") == ["Parents", "Incubator A", "Bulrush"]
  tab.click("Undo")
  expect places(tab, "Juniper 2b") == ["Parents", "Incubator A", "Cattail"]
  expect tab.is_disabled("Undo")
  tab.click("Redo")
  expect places(tab, "Juniper 2b") == ["Parents", "Incubator A", "Bulrush"]
}

test "a spell that's given its neighbor's place joins it" {
  tab = open_page()
  select(tab, "Juniper 2b", 0)
  tab.type("Place from Mar 2", "Cattail")
  expect places(tab, "Juniper 2b") == ["Parents", "Cattail"]
}

test "giving a spell another place keeps the spells after it" {
  tab = open_page()
  select(tab, "Juniper 2b", 0)
  tab.type("Place from Mar 2", "Incubator B")
  expect places(tab, "Juniper 2b") == ["Parents", "Incubator B", "Cattail"]
}

test "a double click makes one move, though another place comes under the pointer" {
  tab = open_page()
  select(tab, "Sorrel 1b", 20)
  tab.double_click(css("[aria-label=Move] .destination:first-of-type"))
  expect places(tab, "Sorrel 1b") == ["Parents", "Incubator B", "Parents"]
}
