import test_tabs { css }
import ../driver { drawn, lane, move_to, open_page, select, skip_to }

with test_tabs

test "the overview counts the eggs, and lists each overflow with its eggs" {
  tab = open_page()
  expect tab.texts(css(".totals dd")) == ["8", "6", "2", "0"]
  expect tab.texts(css(".problems b")) == ["Mar 2 – Mar 4", "Mar 18 – Apr 3"]
  expect tab.texts(css(".problems p")) == [
    "Incubator A may hold 4 eggs, with room for 3.",
    "Rearing pens may hold 4 chicks, with room for 3.",
  ]
  expect tab.texts(css(".problems li:first-child button"))
    == ["Juniper 2a", "Juniper 2b", "Willow 1a", "Willow 1b"]
}

// README.md gives these steps. The dates cross a new month, a new year and a leap day.
test "both of the example's problems can be solved from their buttons, on any date" {
  skip_to(each("2027-03-01", "2027-10-30", "2027-12-31", "2028-02-29"))
  tab = open_page()
  expect tab.texts(css(".problems p")) == [
    "Incubator A may hold 4 eggs, with room for 3.",
    "Rearing pens may hold 4 chicks, with room for 3.",
  ]

  for (egg, suggested, foster, problems_left) in [
    ("Willow 1a", "Sedge, Tule", "Sedge", 1),
    ("Sorrel 1b", "Tule, Bulrush", "Bulrush", 0),
  ] {
    expect not tab.is_visible(css(".all-clear"))
    tab.click(css(".problems button", text: egg))
    expect tab.texts(css(".suggestions b")).join(", ") == suggested
    move_to(tab, foster)
    tab.click("Close")
    expect tab.count(css(".problems li")) == problems_left
  }

  expect tab.texts(css(".all-clear"))
    == ["Nothing overflows, and every foster pair in the plan will be ready."]
  expect tab.is_visible(css(".all-clear"))
}

test "an unsuitable foster can be chosen, and is then a problem" {
  tab = open_page()
  select(tab, "Sorrel 1b", 8)
  tab.click("3 pairs that don’t suit")
  move_to(tab, "Cattail")
  tab.click("Close")
  expect tab.texts(css(".problems p")) == [
    "Cattail won’t be sitting, so the egg would go cold.",
    "Incubator A may hold 4 eggs, with room for 3.",
    "Cattail’s nest may hold 2 eggs or chicks, with room for 1.",
    "The egg may hatch before Cattail is ready for a chick.",
  ]
  expect drawn(tab, ".held.over") == ["Mar 16 – Apr 4"]
  expect drawn(tab, "{lane("Sorrel 1b")} .trouble")
    == ["Feb 25 – Feb 26", "Mar 16 – Apr 4", "Mar 18 – Mar 19"]
}

test "an egg is underlined only for the days of an overflow that it's part of" {
  tab = open_page()
  expect drawn(tab, "{lane("Juniper 1b")} .trouble") == ["Mar 18 – Mar 20"]
  expect drawn(tab, "{lane("Juniper 2a")} .trouble") == ["Mar 2 – Mar 4", "Mar 21 – Apr 3"]
}

test "an overflow that rises and falls is one problem, with its highest count" {
  tab = open_page()
  select(tab, "Sorrel 1b", 14)
  move_to(tab, "Incubator A")
  tab.click("Close")
  expect tab.texts(css(".problems li:first-child > :is(b, p)"))
    == ["Mar 2 – Mar 14", "Incubator A may hold 5 eggs, with room for 3."]
}
