import test_tabs { BrowserTab, css, open_tab }
import ../driver { move_to, open_page, places, select }

with test_tabs

fn open_file(tab: BrowserTab, contents: [u8]) {
  tab.add_file("season.json", "application/json", contents)
  tab.type(css("input[type=file]"), "season.json")
}

test "a downloaded season opens in another browser" {
  tab = open_page()
  select(tab, "Sorrel 1b", 20)
  move_to(tab, "Tule")
  tab.click("Season")
  tab.click("Download this season")
  other = open_tab("/", browser: "other")
  open_file(other, tab.downloads()[0].body)
  expect places(other, "Sorrel 1b") == ["Parents", "Incubator B", "Tule"]
}

test "a file that isn't a season changes nothing" {
  tab = open_page()
  open_file(tab, "[]")
  expect tab.is_visible("That file isn’t a season that this page can read.")
  expect tab.is_disabled("Undo")
}

test "work is replaced only after a yes" {
  tab = open_page()
  select(tab, "Sorrel 1b", 20)
  move_to(tab, "Tule")
  for (answer, last_place) in [("Cancel", "Tule"), ("Replace it", "Incubator B")] {
    tab.click("Season")
    tab.click("Open the example")
    tab.click(answer)
    expect places(tab, "Sorrel 1b").last() == last_place
  }
}
