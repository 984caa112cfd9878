import test_tabs { BrowserTab, css, open_blank_tab, wait }
import ../driver { chosen_day, lane, move_to, open_page, places, select, store_text }

with test_tabs

fn foster(tab: BrowserTab, egg: Str, pair: Str) {
  select(tab, egg, 20)
  move_to(tab, pair)
}

test "a move is still there after a reload" {
  tab = open_page()
  foster(tab, "Sorrel 1b", "Tule")
  tab.reload()
  expect places(tab, "Sorrel 1b") == ["Parents", "Incubator B", "Tule"]
}

test "two tabs build on each other's moves, and neither can undo the other's" {
  (one, other) = (open_page(), open_page())
  select(other, "Sorrel 1a", 20)
  foster(one, "Sorrel 1b", "Tule")
  expect other.texts(css(".suggestions b")) == ["Bulrush"]
  move_to(other, "Bulrush")
  expect places(one, "Sorrel 1a").last() == "Bulrush" and places(one, "Sorrel 1b").last() == "Tule"
  expect one.is_disabled("Undo")
}

test "the page says so when it can't save, and keeps the change on the screen" {
  tab = open_page()
  tab.set_storage_full(true)
  foster(tab, "Sorrel 1b", "Tule")
  expect tab.is_visible("This browser couldn’t save your changes.")
  expect places(tab, "Sorrel 1b").last() == "Tule"
}

test "the page says so when what was saved can't be read" {
  tab = open_page()
  store_text(tab, "[1, 2")
  tab.reload()
  expect tab.is_visible("The season that was saved here can’t be read, so this is the example.")
}

test "today moves on overnight, and the eggs don't" {
  tab = open_page()
  wait(24h)
  tab.click(css("{lane("Sorrel 1b")} button"))
  expect chosen_day(tab) == ["Tuesday, Mar 2", "13 days old · Incubator B"]
}

test "today is the keeper's own date, and turns at their midnight" {
  // It's 09:00 on March 1 in UTC, and an hour before midnight in Hawaii.
  tab = open_blank_tab()
  tab.set_time_zone("Pacific/Honolulu")
  tab.visit("/")
  for date in ["Sunday, Feb 28", "Monday, Mar 1"] {
    tab.click(css("{lane("Sorrel 1b")} button"))
    expect chosen_day(tab)[0] == date
    wait(62m)
  }
}
