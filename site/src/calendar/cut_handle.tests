import test_tabs { BrowserTab, css, open_blank_tab }
import ../driver {
  drawn, example, lane, march_1, open_page, point_at_day, select, site, spell_tips, store_season,
}
import ../rules/egg { EggId }
import ../rules/moves { moved }

with test_tabs

const removal = "Day that Juniper 2a goes to Incubator A"

fn day_of(tab: BrowserTab, handle: Str) -> Text? { tab.attribute(handle, "aria-valuetext") }

// Picks up Juniper 2a's move on March 2, and holds it this many days after today.
fn hold_removal_at(tab: BrowserTab, days: F64) {
  point_at_day(tab, "Juniper 2a", 1.0)
  tab.pointer_down()
  point_at_day(tab, "Juniper 2a", 2.0)
  point_at_day(tab, "Juniper 2a", days)
}

test "the next clutch and the overflow follow a drag, which is one step to undo" {
  tab = open_page()
  hold_removal_at(tab, 3.7)
  expect day_of(tab, removal) == "Mar 5"
  expect tab.texts(css("{lane("Juniper 3a")} small")) == ["expected Mar 19"]
  expect drawn(tab, "{site("Incubator A")} .over") == []
  expect tab.texts(css(".problems b")) == ["Mar 18 – Apr 3"]

  tab.pointer_up()
  expect drawn(tab, "{lane("Juniper 2a")} .spell") == ["Feb 20 – Mar 4", "Mar 5 – Mar 24"]
  expect drawn(tab, "{lane("Juniper 2a")} .window") == ["Mar 21 – Mar 24"]
  tab.press("ctrl+z")
  expect day_of(tab, removal) == "Mar 2" and tab.is_disabled("Undo")
}

test "a cut can't be dragged off its bar" {
  tab = open_page()
  hold_removal_at(tab, -30.0)
  tab.pointer_up()
  expect drawn(tab, "{lane("Juniper 2a")} .spell") == ["Feb 20", "Feb 21 – Mar 24"]
}

test "Escape puts a dragged cut back, and letting go then does nothing" {
  tab = open_page()
  hold_removal_at(tab, 6.0)
  tab.press("escape")
  point_at_day(tab, "Juniper 2a", 8.0)
  tab.pointer_up()
  expect day_of(tab, removal) == "Mar 2" and tab.is_disabled("Undo")
}

test "a touch that the browser cancels changes nothing" {
  tab = open_blank_tab()
  tab.add_touch_screen()
  tab.resize(1440, 1000)
  tab.visit("/")
  tab.finger_down(removal, 6.0, 10.0)
  tab.finger_move(removal, 60.0, 10.0)
  expect day_of(tab, removal) != "Mar 2"
  tab.cancel_touch()
  expect day_of(tab, removal) == "Mar 2" and tab.is_disabled("Undo")
}

test "the arrows move a cut that has the focus, and otherwise the chosen day" {
  tab = open_page()
  tab.click(css("{lane("Juniper 2a")} button"))
  tab.press("right")
  tab.press("right")
  tab.press_in(removal, "left")
  tab.press("left")
  expect day_of(tab, removal) == "Feb 28"
  expect tab.texts(css(".flag.chosen")) == ["Mar 3"]
  tab.press("escape")
  expect tab.count(css(".flag.chosen")) == 0
}

test "a click on a cut selects its day, and moves nothing" {
  tab = open_page()
  tab.click(removal)
  expect tab.texts(css(".flag.chosen")) == ["Mar 2"] and tab.is_disabled("Undo")
}

test "a click near the edge of a cut moves nothing, though the hand slips by a pixel" {
  tab = open_page()
  tab.point_at(removal, 1.0, 10.0)
  tab.pointer_down()
  tab.point_at(removal, 1.0, 11.0)
  tab.pointer_up()
  expect day_of(tab, removal) == "Mar 2" and tab.is_disabled("Undo")
  expect tab.texts(css(".flag.chosen")) == ["Mar 2"]
}

test "a cut moves by as many days as the pointer does, wherever it's picked up" {
  set_time_limit(120s)
  for is_finger in [false, true] {
    tab = open_blank_tab()
    if is_finger { tab.add_touch_screen() }
    tab.resize(1440, 1000)
    tab.visit("/")
    track = css("{lane("Juniper 2a")} .track")
    day_width = tab.bounding_box(css("#today")).width
    grip = tab.bounding_box(removal)
    for across in [0.1, 0.3, 0.5, 0.7, 0.9] {
      start = grip.x - tab.bounding_box(track).x + across * grip.width
      if is_finger {
        tab.finger_down(removal, across * grip.width, 10.0)
      } else {
        tab.point_at(track, start, 10.0)
        tab.pointer_down()
      }

      for (days, date) in [(2.6, "Mar 5"), (-0.3, "Mar 2"), (-0.7, "Mar 1"), (0.3, "Mar 2")] {
        x = start + days * day_width
        if is_finger { tab.finger_move(track, x, 10.0) } else { tab.point_at(track, x, 10.0) }
        expect day_of(tab, removal) == date
      }

      if is_finger { tab.finger_up() } else { tab.pointer_up() }
      expect tab.is_disabled("Undo")
    }

    tab.close()
  }
}

fn open_touch_screen(width: Int) -> BrowserTab {
  tab = open_blank_tab()
  tab.add_touch_screen()
  tab.resize(width, 800)
  tab.visit("/")
  tab
}

// How far along an egg's track a day begins, in pixels.
fn dawn_of(tab: BrowserTab, egg: Str, days_from_today: F64) -> F64 {
  today = tab.bounding_box(css("#today"))
  today.x - tab.bounding_box(css("{lane(egg)} .track")).x + days_from_today * today.width
}

test "a finger takes the cut at the start of a one-day spell" {
  tab = open_touch_screen(390)
  select(tab, "Willow 1b", 24)
  tab.click(css(".swaps button"))
  track = css("{lane("Willow 1a")} .track")
  tab.finger_down(track, dawn_of(tab, "Willow 1a", 4.0), 10.0)
  tab.finger_move(track, dawn_of(tab, "Willow 1a", 1.0), 10.0)
  tab.finger_up()
  expect spell_tips(tab, "Willow 1a")[2..]
    == ["Sedge, Mar 2 – Mar 5", "Incubator A, Mar 6 – Mar 11"]
}

test "a cut that's held still doesn't follow a second finger" {
  tab = open_touch_screen(1180)
  track = css("{lane("Willow 1b")} .track")
  tab.finger_down(track, dawn_of(tab, "Willow 1b", -12.0), 10.0)
  tab.finger_down(track, dawn_of(tab, "Willow 1b", 0.0), 10.0, finger: 2)
  tab.finger_move(track, dawn_of(tab, "Willow 1b", 3.0), 10.0, finger: 2)
  tab.finger_up(finger: 2)
  tab.finger_up()
  expect spell_tips(tab, "Willow 1b")
    == ["Parents, Feb 10 – Feb 16", "Incubator A, Feb 17 – Mar 14"]
  expect tab.is_disabled("Undo")
}

// The days after today on which Willow 1a moves in `crowd_cuts`. Most of their grips overlap.
const crowded_cuts: List<Int> = [-12, 4, 5, 7]

fn crowd_cuts(tab: BrowserTab) {
  egg = EggId { pair: 2, clutch: 0, number: 0 }
  season = moved(example(), egg, :settle(march_1 + 5, :incubator(1)), march_1)
  store_season(tab, moved(season, egg, :settle(march_1 + 7, :incubator(2)), march_1))
}

fn cut_days(tab: BrowserTab) -> List<Int> {
  cuts = "{lane("Willow 1a")} .cut"
  List.filled_by(tab.count(css(cuts)), i => {
    age = tab.attribute(css("{cuts}:nth-child({i + 1} of .cut)"), "aria-valuenow")?.to_int()
    (age else panic("a cut has no age")) - 22
  })
}

test "wherever a drag begins among crowded cuts, it moves the nearest and no other" {
  set_time_limit(120s)
  is_finger = each(false, true)
  tab = if is_finger { open_touch_screen(390) } else { open_blank_tab() }
  if not is_finger {
    tab.resize(820, 800)
    tab.visit("/")
  }

  crowd_cuts(tab)
  track = css("{lane("Willow 1a")} .track")

  // Each has where it begins, which cut is nearest, and where that ends up 3 days left and right.
  for (start, nearest, left, right) in [
    (3.5, 1, 1, 4), (4.0, 1, 1, 4), (4.35, 1, 1, 4), (4.65, 2, 5, 6), (5.0, 2, 5, 6),
    (5.5, 2, 5, 6), (6.5, 3, 6, 10), (7.5, 3, 6, 10),
  ] {
    for (days, end) in [(-3.0, left), (3.0, right)] {
      (from, to) = (dawn_of(tab, "Willow 1a", start), dawn_of(tab, "Willow 1a", start + days))
      if is_finger {
        tab.finger_down(track, from, 10.0)
        tab.finger_move(track, to, 10.0)
        tab.finger_up()
      } else {
        tab.point_at(track, from, 10.0)
        tab.pointer_down()
        tab.point_at(track, to, 10.0)
        tab.pointer_up()
      }

      var expected = crowded_cuts
      expected[nearest] = end
      expect cut_days(tab) == expected
      crowd_cuts(tab)
    }
  }
}

test "wherever a second finger goes, and whichever lifts first, only the first one's drag counts" {
  set_time_limit(120s)
  tab = open_touch_screen(1180)
  track = css("{lane("Willow 1a")} .track")

  // It lands on the same bar, on the held cut, on its neighbor, and on another egg's bar and cut.
  for (egg, start) in [
    ("Willow 1a", -2.0), ("Willow 1a", -10.0), ("Willow 1a", 4.0), ("Willow 1b", -2.0),
    ("Willow 1b", -12.0),
  ] {
    for lifts_first in [true, false] {
      crowd_cuts(tab)
      other_track = css("{lane(egg)} .track")
      tab.finger_down(track, dawn_of(tab, "Willow 1a", -12.0), 10.0)
      tab.finger_move(track, dawn_of(tab, "Willow 1a", -10.0), 10.0)
      tab.finger_down(other_track, dawn_of(tab, egg, start), 10.0, finger: 2)
      tab.finger_move(other_track, dawn_of(tab, egg, start - 3.0), 10.0, finger: 2)
      expect cut_days(tab) == [-10, 4, 5, 7]

      if lifts_first { tab.finger_up(finger: 2) }
      tab.finger_move(track, dawn_of(tab, "Willow 1a", -8.0), 10.0)
      tab.finger_up()
      if not lifts_first {
        tab.finger_move(other_track, dawn_of(tab, egg, start - 5.0), 10.0, finger: 2)
        tab.finger_up(finger: 2)
      }

      expect cut_days(tab) == [-8, 4, 5, 7]
      expect spell_tips(tab, "Willow 1b")[0] == "Parents, Feb 10 – Feb 16"
      tab.press("ctrl+z")
      expect cut_days(tab) == crowded_cuts and tab.is_disabled("Undo")
    }
  }
}

test "a click among crowded cuts selects the nearest one's day, and the arrows then move that one" {
  tab = open_blank_tab()
  tab.resize(820, 800)
  tab.visit("/")
  crowd_cuts(tab)
  point_at_day(tab, "Willow 1a", 4.35)
  tab.pointer_down()
  tab.pointer_up()
  expect tab.texts(css(".flag.chosen")) == ["Mar 5"]
  tab.press("left")
  expect cut_days(tab) == [-12, 3, 5, 7]
}

test "a cut that's held when the calendar is left goes back, and the next finger can take one" {
  tab = open_touch_screen(1180)
  tab.finger_down(removal, 12.0, 10.0)
  tab.finger_move(removal, 60.0, 10.0)
  tab.press_in("Calendar", "right")
  tab.press("enter")
  expect tab.count(css(".calendar")) == 0
  tab.finger_up()
  tab.click("Calendar")
  expect day_of(tab, removal) == "Mar 2"

  tab.finger_down(removal, 12.0, 10.0)
  tab.finger_move(css("{lane("Juniper 2a")} .track"), dawn_of(tab, "Juniper 2a", 3.0), 10.0)
  tab.finger_up()
  expect day_of(tab, removal) == "Mar 4"
}
