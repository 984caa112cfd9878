// Dates that may have the wrong year, on the page.
import test_tabs { BrowserTab, css }
import ./driver {
  add_foster, alert, change_field, day, example, foster_pair, march_1, open_laying_dates, open_page,
  open_season, select, site, skip_to, stored_season, stored_text,
}
import ./rules/season { LaidEgg, Laying, Pair, Season }
import ./rules/species { whooping_crane }

with test_tabs

test "a date that's over 180 days from today is asked about" {
  tab = open_page()
  add_foster(tab, "Rush", "2026-03-01")
  expect alert(tab)
    == "Mar 1, 2026 (Rush’s sitting) is more than 180 days from today. Is that right? If so, press Save again."
  expect tab.is_disabled("Undo")

  tab.type("Began sitting", "2026-09-01")
  tab.click("Save")
  expect alert(tab).starts_with("Sep 1, 2026 (Rush’s sitting) is more than 180 days")
  expect tab.is_disabled("Undo")

  tab.type("Began sitting", "2026-09-02")
  tab.click("Save")
  expect tab.texts(css("{site("Rush")} .ready")) == ["Sep 23 – Oct 8"]
}

test "dates that are over a year apart are named, with whose they are" {
  earlier = open_page()
  add_foster(earlier, "Rush", "2026-03-01")
  earlier.click("Save")
  expect earlier.count(css(site("Rush"))) == 1
  earlier.close()

  skip_to("2027-03-03")
  tab = open_page()
  select(tab, "Willow 2a", 0)
  tab.click("It’s been laid")
  for _ in 0..2 {
    tab.click("Save")
    expect alert(tab)
      == "A season’s dates have to be within a year of each other. The earliest is Mar 1, 2026 (Rush’s sitting), and the latest is Mar 3, 2027 (Willow 2a’s laying). Is the year right?"
  }
}

// Every date is today's, so one that's up to a year away breaks no other rule.
fn begun_today() -> Season {
  var season = Season { species: whooping_crane }
  season.pairs[1] = Pair { name: "Ash", layings: [Laying { eggs: [LaidEgg { laid: march_1 }] }] }
  season.pairs[2] = Pair { name: "Birch" }
  season.fosters[1] = foster_pair("Tule", "2027-03-01")
  season
}

// Each way to enter or change one of a season's dates.
table Way          | field: Str                          | accept: Str {
  new_laying       | "Egg 1a was laid"                   | "Save"
  corrected_laying | "Egg 1a was laid"                   | "Save"
  new_sitting      | "Began sitting"                     | "Save"
  changed_sitting  | "Began sitting"                     | "Save"
  last_day         | "No clutch begins after (optional)" | "Save"
  new_season       | "No clutch begins after (optional)" | "Start the season"
}

fn open_form(tab: BrowserTab, way: Way) {
  match way {
    :new_laying => tab.click("Enter Birch’s next clutch")
    :corrected_laying => open_laying_dates(tab, "Ash 1a")
    :new_sitting => {
      tab.click("Add a foster pair")
      tab.type("Name", "Rush")
    }
    :changed_sitting => tab.click("Edit Tule")
    :last_day => tab.click("Timings")
    :new_season => {
      tab.click("Season")
      tab.click("Start a new season")
    }
  }
}

test "no form stores a date that's over 180 days away until it has asked, and none asks of a nearer" {
  way = each(Way.all)
  (date, shown) = each(
    ("2026-03-01", "Mar 1, 2026"),
    ("2026-09-01", "Sep 1, 2026"),
    ("2026-09-02", ""),
    ("2027-08-28", ""),
    ("2027-08-29", "Aug 29, 2027"),
    ("2028-03-01", "Mar 1, 2028"),
  )

  tab = open_season(begun_today())
  before = stored_text(tab)
  open_form(tab, way)
  tab.type(way.field, date)
  tab.click(way.accept)
  if not shown.is_empty() {
    expect alert(tab).starts_with(shown) and stored_text(tab) == before
    tab.click(way.accept)
  }

  expect tab.count(css("dialog.entry")) == 0
  expect (stored_text(tab) else "").contains(":{day(date)}")
}

test "a far date is asked about each time that it's entered, but not when it's left as it was" {
  tab = open_season(begun_today())
  for button in ["Cancel", "Save"] {
    add_foster(tab, "Rush", "2026-03-01")
    expect alert(tab).starts_with("Mar 1, 2026")
    tab.click(button)
  }

  change_field(tab, "Rush", "Eggs the nest holds", "2")
  expect tab.texts(css("{site("Rush")} small")) == ["holds 2"]
}

test "a clutch's far dates are all shown, and are asked about again if any date changes" {
  tab = open_season(begun_today())
  tab.click("Enter Birch’s next clutch")
  tab.type("Egg 1a was laid", "2026-03-01")
  tab.type("Egg 1b was laid", "2026-03-04")
  tab.click("Save")
  expect alert(tab).starts_with(
    "Mar 1, 2026 (Birch 1a’s laying) and Mar 4, 2026 (Birch 1b’s laying) are more than 180 days"
  )

  for date in ["2027-02-27", "2027-02-28"] {
    tab.type("Egg 1b was laid", date)
    tab.click("Save")
    expect alert(tab).starts_with("Mar 1, 2026 (Birch 1a’s laying) is more than 180 days")
  }

  expect tab.is_disabled("Undo")
}

test "a name that's in use is refused before a date is asked about" {
  tab = open_season(begun_today())
  open_form(tab, :new_sitting)
  tab.type("Name", "Tule")
  tab.type("Began sitting", "2026-03-01")
  tab.click("Save")
  expect alert(tab) == "The name “Tule” is already in use."
  tab.type("Name", "Rush")
  tab.click("Save")
  expect alert(tab).starts_with("Mar 1, 2026") and tab.is_disabled("Undo")
}

test "a new season asks about the last season's own last day, and keeps the selection till then" {
  tab = open_season(Season { ..begun_today(), laying_ends: day("2026-05-31") })
  select(tab, "Ash 1a", 0)
  open_form(tab, :new_season)
  tab.type("No clutch begins after (optional)", "2026-05-31")
  tab.click("Start the season")
  expect alert(tab)
    == "May 31, 2026 (the last day to begin a clutch) is more than 180 days from today. Is that right? If so, press Start the season again."
  tab.click("Cancel")
  expect tab.texts(css(".inspector h2")) == ["Ash 1a"]
}

test "a new season that's confirmed lets go of the selected egg, and is one step to undo" {
  tab = open_page()
  select(tab, "Willow 1a", 0)
  open_form(tab, :new_season)
  tab.click("Keep the breeding pairs, incubators and pens")
  tab.type("No clutch begins after (optional)", "2027-09-30")
  tab.click("Start the season")
  expect alert(tab).starts_with("Sep 30, 2027 (the last day to begin a clutch) is more than 180")
  expect tab.is_disabled("Undo") and tab.count(css(".inspector")) == 1

  tab.click("Start the season")
  expect tab.texts(css(".totals dd")) == ["0", "0", "0", "0"]
  expect stored_season(tab).laying_ends == day("2027-09-30") and tab.is_visible("Edit Willow")
  tab.click("Undo")
  expect stored_season(tab) == example() and tab.is_disabled("Undo")
  expect tab.count(css(".inspector")) == 0
}
