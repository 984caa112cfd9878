// Swaps, on the page.
import test_tabs { BrowserTab, css }
import ./driver {
  change_field, drag_cut, example, move_to, open_page, open_season, places, problems, select,
  spell_tips, stored_season,
}

with test_tabs

// The days of February on which the example's eggs were laid.
table laid_on(egg: Str) -> Int {
  "Willow 1a"  => 7
  "Willow 1b"  => 10
  "Sorrel 1a"  => 14
  "Sorrel 1b"  => 17
  "Juniper 2a" => 20
  else         => panic("that egg isn't in these tests")
}

fn select_in_march(tab: BrowserTab, egg: Str, date: Int) {
  select(tab, egg, 28 - laid_on(egg) + date)
}

fn put(tab: BrowserTab, egg: Str, date: Int, place: Str) {
  select_in_march(tab, egg, date)
  move_to(tab, place)
}

fn swaps(tab: BrowserTab) -> List<Text> { tab.texts(css(".swaps li")) }

fn swap_with(tab: BrowserTab, egg: Str) { tab.click(css(".swaps button", showing: egg)) }

// An egg's spells after its first, which is under its parents.
fn plan(tab: BrowserTab, egg: Str) -> List<Text> { spell_tips(tab, egg)[1..] }

test "a swap follows the pairs that suit, makes two moves, and is one step to undo" {
  tab = open_page()
  select_in_march(tab, "Willow 1b", 6)
  expect tab.texts(css("[aria-label=Foster] > ul > li"))
    == ["Tule ready Mar 7 – Mar 22", "Swap at Sedge with Willow 1a, which would go to Incubator A"]

  swap_with(tab, "Willow 1a")
  expect plan(tab, "Willow 1b") == ["Incubator A, Feb 17 – Mar 5", "Sedge, Mar 6 – Mar 14"]
  expect plan(tab, "Willow 1a")
    == ["Incubator A, Feb 17 – Mar 4", "Sedge, Mar 5", "Incubator A, Mar 6 – Mar 11"]
  expect tab.texts(css(".inspector :is(h2, output b)")) == ["Willow 1b", "Saturday, Mar 6"]
  expect swaps(tab) == []

  tab.click("Diary")
  entries = tab.texts(css(".diary :is(h3, li)"))
  start = entries.find("Saturday, Mar 6") else panic("the diary has no such day")
  expect entries[start + 1..start + 3] == [
    "Willow 1a moves from Sedge to Incubator A at 27 days old",
    "Willow 1b moves from Incubator A to Sedge at 24 days old",
  ]

  tab.click("Undo")
  expect stored_season(tab) == example()
  expect tab.is_disabled("Undo")
}

test "there's no swap before the other egg comes, and one on that day joins its spells" {
  tab = open_page()
  select_in_march(tab, "Willow 1b", 4)
  expect swaps(tab) == []
  tab.click("A day later")
  swap_with(tab, "Willow 1a")
  expect plan(tab, "Willow 1a") == ["Incubator A, Feb 17 – Mar 11"]
}

test "a swap is saved, and a mark neither stops it nor leaves its egg" {
  tab = open_page()
  for step in ["Hatching", "Match fosters", "Accept"] { tab.click(step) }
  tab.type("Mark for Sorrel 1a", "Foster first")
  tab.click("Calendar")
  select_in_march(tab, "Sorrel 1b", 15)
  expect swaps(tab) == ["Swap at Bulrush with Sorrel 1a, which would go to Incubator B"]
  swap_with(tab, "Sorrel 1a")
  tab.reload()
  expect plan(tab, "Sorrel 1b")[1..] == ["Bulrush, Mar 15 – Mar 21"]
  expect plan(tab, "Sorrel 1a")[1..] == ["Bulrush, Mar 12 – Mar 14", "Incubator B, Mar 15 – Mar 18"]
  tab.click("Hatching")
  expect tab.value("Mark for Sorrel 1a") == "foster_first"
}

test "a nest that holds two has a swap with each" {
  tab = open_page()
  change_field(tab, "Bulrush", "Eggs the nest holds", "2")
  for egg in ["Sorrel 1b", "Sorrel 1a"] { put(tab, egg, 12, "Bulrush") }
  select_in_march(tab, "Juniper 2a", 14)
  expect swaps(tab) == [
    "Swap at Bulrush with Sorrel 1a, which would go to Incubator A",
    "Swap at Bulrush with Sorrel 1b, which would go to Incubator A",
  ]

  swap_with(tab, "Sorrel 1b")
  expect plan(tab, "Sorrel 1b")[1..] == ["Bulrush, Mar 12 – Mar 13", "Incubator A, Mar 14 – Mar 21"]
  expect plan(tab, "Sorrel 1a")[1..] == ["Bulrush, Mar 12 – Mar 18"]
}

test "a swap keeps the other egg's later move" {
  tab = open_page()
  select_in_march(tab, "Juniper 2a", 2)
  tab.type("Place from Mar 2", "Tule")
  put(tab, "Juniper 2a", 10, "Incubator A")
  select_in_march(tab, "Sorrel 1a", 5)
  swap_with(tab, "Juniper 2a")
  expect plan(tab, "Sorrel 1a")[1..] == ["Tule, Mar 5 – Mar 18"]
  expect plan(tab, "Juniper 2a")
    == ["Tule, Mar 2 – Mar 4", "Incubator B, Mar 5 – Mar 9", "Incubator A, Mar 10 – Mar 24"]
  tab.click("Close")
  expect problems(tab) == [] and tab.count(css(".all-clear")) == 1
}

fn with_sorrel_fostered() -> BrowserTab {
  tab = open_page()
  put(tab, "Sorrel 1a", 12, "Tule")
  put(tab, "Sorrel 1b", 12, "Bulrush")
  select_in_march(tab, "Sorrel 1a", 13)
  tab
}

test "a swap between two fostered eggs gives each the other's nest" {
  tab = with_sorrel_fostered()
  expect swaps(tab) == ["Swap at Bulrush with Sorrel 1b, which would go to Tule"]
  swap_with(tab, "Sorrel 1b")
  expect plan(tab, "Sorrel 1a")[1..] == ["Tule, Mar 12", "Bulrush, Mar 13 – Mar 18"]
  expect plan(tab, "Sorrel 1b")[1..] == ["Bulrush, Mar 12", "Tule, Mar 13 – Mar 21"]
}

test "there's no swap for an egg that's under its parents" {
  tab = open_page()
  select_in_march(tab, "Juniper 2a", 16)
  expect swaps(tab) == ["Swap at Cattail with Juniper 2b, which would go to Incubator A"]
  tab.type("Place from Mar 2", "Parents")
  put(tab, "Juniper 2a", 18, "Incubator A")
  select_in_march(tab, "Juniper 2a", 16)
  expect swaps(tab) == []
}

test "a swap needs the pair to be ready from the first day of the egg's window" {
  tab = open_page()
  change_field(tab, "Sedge", "Ready for a chick from day", "30")
  select_in_march(tab, "Willow 1b", 6)
  expect swaps(tab) == ["Swap at Sedge with Willow 1a, which would go to Incubator A"]

  change_field(tab, "Sedge", "Ready for a chick from day", "31")
  expect swaps(tab) == []
  tab.click("4 pairs that don’t suit")
  expect tab.texts(css(".unsuitable li")).has("Sedge not ready until Mar 12")
}

test "a double click makes one swap, though the swap back comes under the pointer" {
  tab = with_sorrel_fostered()
  tab.double_click(css(".swaps button"))
  expect plan(tab, "Sorrel 1a")[1..] == ["Tule, Mar 12", "Bulrush, Mar 13 – Mar 18"]
}

test "no swap sends the other egg to fosters who'd leave before it hatches" {
  // Juniper 2a is due until March 24, and Tule stops sitting after the 22nd.
  tab = open_page()
  put(tab, "Juniper 2a", 12, "Bulrush")
  select_in_march(tab, "Sorrel 1a", 13)
  expect swaps(tab) == ["Swap at Bulrush with Juniper 2a, which would go to Incubator B"]
  move_to(tab, "Tule")
  expect swaps(tab) == []
}

test "a full pair can still be chosen without its swap" {
  tab = open_page()
  select_in_march(tab, "Willow 1b", 6)
  tab.click("4 pairs that don’t suit")
  tab.click("Sedge nest is full on Mar 6")
  for egg in ["Willow 1a", "Willow 1b"] { expect places(tab, egg).last() == "Sedge" }
}

test "a swap's moves are dragged like any other, each by itself" {
  tab = open_page()
  select_in_march(tab, "Willow 1b", 6)
  swap_with(tab, "Willow 1a")
  drag_cut(tab, "Willow 1b", 5.0, 8.0)
  expect plan(tab, "Willow 1b").last() == "Sedge, Mar 9 – Mar 14"
  expect plan(tab, "Willow 1a").last() == "Incubator A, Mar 6 – Mar 11"
}

test "a swap follows another tab, and keeps that tab's work" {
  (one, other) = (open_page(), open_page())
  select_in_march(one, "Willow 1b", 6)
  put(other, "Willow 1b", 6, "Incubator B")
  expect swaps(one) == ["Swap at Sedge with Willow 1a, which would go to Incubator B"]
  swap_with(one, "Willow 1a")
  expect plan(other, "Willow 1a")[1..] == ["Sedge, Mar 5", "Incubator B, Mar 6 – Mar 11"]
}

test "a swap with long names fits a phone" {
  var season = example()
  if edit season.fosters.get(2) is some(foster) { foster.name = "Sedge".repeat(8) }
  if edit season.incubators.get(1) is some(incubator) { incubator.name = "Incubator".repeat(4) }
  tab = open_season(season)
  tab.resize(390, 800)
  select_in_march(tab, "Willow 1b", 6)
  expect not tab.overflows_horizontally(css(".swaps button"))
  expect not tab.overflows_horizontally(css(".inspector"))
}
