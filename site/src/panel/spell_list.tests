import test_tabs { BrowserTab, css, wait }
import ../driver {
  day, example, march_1, open_page, open_season, places, select, spell_tips, store_season,
  stored_season,
}
import ../rules/egg { EggId }
import ../rules/journey { Place }
import ../rules/moves { moved }

with test_tabs

test "stepping past the next spell's place leaves that spell alone" {
  tab = open_page()
  select(tab, "Willow 1a", 0)
  tab.focus("Place from Feb 7")
  for key in ["down", "down", "tab"] { tab.press(key) }
  expect spell_tips(tab, "Willow 1a")
    == ["Incubator B, Feb 7 – Feb 16", "Incubator A, Feb 17 – Mar 4", "Sedge, Mar 5 – Mar 11"]
  expect tab.is_focused("Place from Feb 17")
}

const willow_1a = EggId { pair: 2, clutch: 0, number: 0 }

// Each of its spells has the list's name, and the first and last of its ages.
const spells: List<(Text, Int, Int)> = [
  ("Place from Feb 7", 0, 9), ("Place from Feb 17", 10, 25), ("Place from Mar 5", 26, 32),
]

fn saved_places(tab: BrowserTab) -> List<Place> {
  journey = stored_season(tab).journey(willow_1a)
  List.filled_by(33, age => journey.place_at(age))
}

type Ending = enter | tab_on | tab_back | click_away

// Each walk passes through other places, and ends on this position in the list. Between them they
// cross both neighbors of every spell, and come back to each spell's own place.
const walks: List<(Text, Int)> = [
  ("home down down", 2),
  ("home down down down down up up up up", 0),
  ("end up up up", 4),
  ("home down down down down home i", 1),
]

test "whichever keys step to a place, just that spell changes, in one step to undo" {
  set_time_limit(120s)
  ending = each(Ending.all)
  tab = open_season(example())
  select(tab, "Willow 1a", 0)
  before = saved_places(tab)
  for (list, first, last) in spells {
    for (keys, position) in walks {
      tab.focus(list)
      for key in keys.split(' ') { tab.press(key) }
      match ending {
        :enter => tab.press("enter")
        :tab_on => tab.press("tab")
        :tab_back => tab.press("shift+tab")
        :click_away => tab.click(css(".inspector h2"))
      }

      place = example().places()[position]
      expected = List.filled_by(33, age => if first <= age <= last { place } else { before[age] })
      expect saved_places(tab) == expected
      if expected != before { tab.click("Undo") }
      expect saved_places(tab) == before and tab.is_disabled("Undo")
    }
  }
}

// Measuring anything moves a test to Chromium, whose own lists and focus are the ones that matter.
fn use_chromium(tab: BrowserTab) { _ = tab.bounding_box(css(".spells")) }

fn stepped_to_incubator_a() -> BrowserTab {
  tab = open_page()
  select(tab, "Willow 1a", 0)
  tab.press_in("Place from Feb 7", "down")
  tab
}

test "a place that's picked after a step is saved at once, for just that spell" {
  tab = stepped_to_incubator_a()
  tab.type("Place from Feb 7", "Tule")
  expect places(tab, "Willow 1a") == ["Tule", "Incubator A", "Sedge"]
}

test "a place that's picked from a list that a key opened is saved at once" {
  tab = open_page()
  select(tab, "Willow 1a", 0)
  tab.focus("Place from Feb 7")
  tab.key_down("shift")
  wait(500ms)
  tab.type("Place from Feb 7", "Tule")
  expect places(tab, "Willow 1a") == ["Tule", "Incubator A", "Sedge"]
}

test "Tab goes on to the next list that's left, when a step joins two spells" {
  tab = stepped_to_incubator_a()
  use_chromium(tab)
  tab.press("tab")
  expect places(tab, "Willow 1a") == ["Incubator A", "Sedge"]
  expect tab.is_focused("Place from Mar 5")
}

test "Escape or the undo key takes back a step, and nothing else" {
  tab = stepped_to_incubator_a()
  tab.press("enter")
  tab.press("down")
  tab.press(each("escape", "ctrl+z"))
  expect tab.value("Place from Feb 7") == "1"
  tab.press("tab")
  expect places(tab, "Willow 1a") == ["Incubator A", "Sedge"]
}

test "a step is saved for its own egg when another is selected" {
  tab = stepped_to_incubator_a()
  select(tab, "Willow 1b", 0)
  expect places(tab, "Willow 1a") == ["Incubator A", "Sedge"]
  expect places(tab, "Willow 1b") == ["Parents", "Incubator A"]
}

test "a step is dropped when another tab changes the season" {
  tab = stepped_to_incubator_a()
  changed = moved(example(), willow_1a, :shift(day("2027-02-17"), day("2027-02-20")), march_1)
  store_season(tab, changed)
  tab.press("tab")
  expect places(tab, "Willow 1a") == ["Parents", "Incubator A", "Sedge"] and tab.is_disabled("Undo")
}

test "a place that's picked from the open list with the keys is saved at once" {
  tab = open_page()
  select(tab, "Willow 1a", 0)
  use_chromium(tab)
  tab.focus("Place from Feb 7")
  for key in [each("space", "alt+down", "enter"), "down", "down", "enter"] { tab.press(key) }
  expect places(tab, "Willow 1a") == ["Incubator B", "Incubator A", "Sedge"]
}
