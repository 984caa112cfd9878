import test_tabs { css }
import ../driver { chosen_day, drawn, open_page, point_at_day, select }

with test_tabs

test "a click on a bar selects that egg, on the day under the pointer" {
  tab = open_page()
  point_at_day(tab, "Sorrel 1b", 4.8)
  expect tab.texts(css(".flag.pointed")) == ["Mar 5"]
  tab.pointer_down()
  tab.pointer_up()
  expect tab.texts(css(".inspector hgroup > *"))
    == ["Sorrel 1b", "laid Feb 17 · due Mar 18 – Mar 21"]
  expect chosen_day(tab) == ["Friday, Mar 5", "16 days old · Incubator B"]
  expect drawn(tab, ".calendar > .guides .chosen") == ["Mar 5"]
  expect drawn(tab, ".calendar > .guides .band") == ["Mar 18 – Mar 21"]
}

test "the chosen day stays inside the egg's life" {
  tab = open_page()
  select(tab, "Sorrel 1b", 0)
  tab.click("A day earlier")
  tab.click("A day later")
  expect chosen_day(tab) == ["Thursday, Feb 18", "1 day old · Parents"]
  tab.click("Close")
  expect tab.count(css(".day-picker")) == 0
}

test "the calendar lights up the fosters that suit the selected egg" {
  tab = open_page()
  select(tab, "Sorrel 1b", 16)
  expect tab.texts(css(".foster-lane.suggested b")) == ["Tule", "Bulrush"]

  // Bulrush only began to sit on February 21.
  select(tab, "Sorrel 1b", 3)
  expect tab.texts(css(".foster-lane.suggested b")) == ["Tule"]
}
