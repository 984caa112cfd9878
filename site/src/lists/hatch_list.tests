import test_tabs { BrowserTab, css }
import ../driver {
  add_foster, correct_laying, day, listed_spells, move_to, open_page, open_season, select,
}
import ../rules/season { LaidEgg, Laying, Pair, Season }
import ../rules/species { whooping_crane }

with test_tabs

fn fosters_in_row(tab: BrowserTab, row: Int) -> List<Text> {
  tab.texts(css("tbody tr:nth-of-type({row}) .ready-fosters > *"))
}

test "unhatched eggs are listed as they fall due, with the fosters that suit each" {
  tab = open_page()
  tab.click("Hatching")
  names = tab.texts(css("tbody td:nth-child(1)"))
  expect names.size == 12
  expect names[..6]
    == ["Willow 1a", "Willow 1b", "Sorrel 1a", "Sorrel 1b", "Juniper 2a", "Juniper 2b"]
  expect tab.texts(css("tbody td:nth-child(3)"))[..2] == ["Mar 8 – Mar 11", "Mar 11 – Mar 14"]
  expect tab.texts(css("tbody td:nth-child(4)"))[..3] == ["Sedge", "Incubator A", "Incubator B"]
  expect List.filled_by(7, row => fosters_in_row(tab, row + 1).join(", ")) == [
    "Sedge, Tule", "Tule", "Tule, Bulrush", "Tule, Bulrush", "Bulrush", "Bulrush, Cattail", "None",
  ]
}

test "a foster that's given an egg has it for the whole window, and is offered for no other" {
  tab = open_page()
  tab.click("Hatching")
  tab.click("Give Willow 1b to Tule")
  expect tab.count(css(".ready-fosters button", text: "Tule")) == 1
  tab.click(css("td button", text: "Willow 1b"))
  expect listed_spells(tab).last() == "Mar 11 – Mar 14 4 d"
}

test "giving an egg to a foster replaces a move that was planned inside its window" {
  tab = open_page()
  select(tab, "Willow 1b", 31)
  move_to(tab, "Incubator B")
  tab.click("Hatching")
  tab.click("Give Willow 1b to Tule")
  expect tab.texts(css("tbody tr:nth-of-type(2) td:nth-child(4) .chip")) == ["Tule"]
}

test "a nest that's full on just the first day of the window isn't offered" {
  // Willow 1b is due from March 11, which is when Sorrel 1b is 22 days old.
  for (leaves_at, offered) in [(22, "Tule"), (23, "None")] {
    tab = open_page()
    select(tab, "Sorrel 1b", 20)
    move_to(tab, "Tule")
    select(tab, "Sorrel 1b", leaves_at)
    move_to(tab, "Incubator B")
    tab.click("Hatching")
    expect fosters_in_row(tab, 2) == [offered]
    tab.close()
  }
}

// Makes Willow 1a older, so that its window has opened by today, and adds a foster that suits it.
fn with_willow_laid_on(day: Str) -> BrowserTab {
  tab = open_page()
  correct_laying(tab, "Willow 1a", day)
  add_foster(tab, "Iris", day)
  tab.click("Hatching")
  tab
}

test "an egg whose window opened yesterday moves today, and can hatch only in its new place" {
  tab = with_willow_laid_on("2027-01-30")
  tab.click("Give Willow 1a to Iris")
  expect listed_spells(tab).last() == "Mar 1 – Mar 3 3 d"
  expect tab.texts(css("tbody tr:first-of-type td:nth-child(4) .chip")) == ["Iris"]
}

test "an egg can still be fostered on its last due date" {
  tab = with_willow_laid_on("2027-01-28")
  expect fosters_in_row(tab, 1) == ["Iris"]
}

test "an overdue egg is offered no move in the past" {
  tab = with_willow_laid_on("2027-01-27")
  expect tab.texts(css("tbody tr:first-of-type td:nth-child(5)")) == ["Overdue"]
}

// Each pair has one egg, and they're laid a day apart from February 1, 2027.
fn with_eggs(count: Size) -> Season {
  var season = Season { species: whooping_crane }
  for id in 1..=count {
    laying = Laying { eggs: [LaidEgg { laid: day("2027-01-31") + id }] }
    season.pairs[id] = Pair { name: "Pair {id}", layings: [laying] }
  }

  season
}

test "the later pages can still be reached once a hatch has made the list shorter" {
  tab = open_season(with_eggs(26))
  tab.click("Hatching")
  tab.type("Rows per page", "10")
  tab.click(css("td button", text: "Pair 1 1a"))
  tab.click("Hatched or failed")
  tab.click("Save")
  tab.click(css(".hatch-list nav button", text: "3"))
  expect tab.texts(css("tbody td:nth-child(1)"))
    == ["Pair 22 1a", "Pair 23 1a", "Pair 24 1a", "Pair 25 1a", "Pair 26 1a"]
}

test "a mark is saved, and can be changed, taken off and undone" {
  tab = open_page()
  tab.click("Hatching")
  tab.type("Mark for Willow 1b", "Foster first")
  tab.type("Mark for Willow 2a", "Foster first")
  tab.type("Mark for Willow 2a", "Hand-rear")
  tab.type("Mark for Willow 1b", "No mark")
  expect tab.value("Mark for Willow 1b") == ""
  tab.click("Undo")
  expect tab.value("Mark for Willow 1b") == "foster_first"
  tab.reload()
  tab.click("Hatching")
  expect tab.value("Mark for Willow 1b") == "foster_first"
  expect tab.value("Mark for Willow 2a") == "hand_rear"
  expect tab.count(css(".marked")) == 2
}

test "a hand-rear egg can still be fostered by hand" {
  tab = open_page()
  tab.click("Hatching")
  tab.type("Mark for Willow 1b", "Hand-rear")
  tab.click("Give Willow 1b to Tule")
  expect tab.texts(css("tbody tr:nth-of-type(2) td:nth-child(4) .chip")) == ["Tule"]
  expect tab.value("Mark for Willow 1b") == "hand_rear"
}
