import test_tabs { css, open_blank_tab, wait }
import ./driver { open_page, select }

with test_tabs

test "on a phone, the calendar opens at today and nothing runs off the side" {
  set_time_limit(120s)
  tab = open_blank_tab()
  tab.resize(390, 800)
  tab.visit("/")
  wait(100ms)
  expect 130.0 < tab.bounding_box(css("#today")).x < 390.0
  select(tab, "Sorrel 1b", 12)
  wait(100ms)
  expect tab.bounding_box(css("#chosen-day")).overlaps(tab.bounding_box(css(".calendar-frame")))
  for title in ["Calendar", "Hatching", "Diary"] {
    tab.click(title)
    expect not tab.overflows_horizontally(css("html"))
  }
}

test "random clicking and typing never breaks the page" {
  set_time_limit(120s)
  open_page().run_random_steps(150)
}
