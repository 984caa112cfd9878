// Dates that may have the wrong year, on the page. The numbered cases are the owner's.
import test_tabs { BrowserTab, css }
import ./driver { open_page, select, site, skip_to }

with test_tabs

fn objection(tab: BrowserTab) -> Text { tab.texts(css("dialog .alert")).join(" ") }

fn add_rush(tab: BrowserTab, began: Str) {
  tab.click("Add a foster pair")
  tab.type("Name", "Rush")
  tab.type("Began sitting", began)
  tab.click("Save")
}

test "case 5: a date that's over 180 days from today is asked about" {
  tab = open_page()
  add_rush(tab, "2026-03-01")
  expect objection(tab)
    == "Mar 1, 2026 (Rush’s sitting) is more than 180 days from today. Is that right? If so, press Save again."
  expect tab.is_disabled("Undo")

  tab.type("Began sitting", "2026-09-01")
  tab.click("Save")
  expect objection(tab).starts_with("Sep 1, 2026 (Rush’s sitting) is more than 180 days")
  expect tab.is_disabled("Undo")

  tab.type("Began sitting", "2026-09-02")
  tab.click("Save")
  expect tab.texts(css("{site("Rush")} .ready")) == ["Sep 23 – Oct 8"]
}

test "case 6: dates that are over a year apart are named, with whose they are" {
  earlier = open_page()
  add_rush(earlier, "2026-03-01")
  earlier.click("Save")
  expect earlier.count(css(site("Rush"))) == 1
  earlier.close()

  skip_to("2027-03-03")
  tab = open_page()
  select(tab, "Willow 2a", 0)
  tab.click("It’s been laid")
  for _ in 0..2 {
    tab.click("Save")
    expect objection(tab)
      == "A season’s dates have to be within a year of each other. The earliest is Mar 1, 2026 (Rush’s sitting), and the latest is Mar 3, 2027 (Willow 2a’s laying). Is the year right?"
  }
}
