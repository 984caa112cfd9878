// Correcting a laying date, on the page.
import test_tabs { css }
import ./driver {
  alert, chosen_day, correct_laying, day, layings, open_page, problems, save_outcome, select,
  skip_to, spell_tips, stored_season, stored_text,
}

with test_tabs

test "a chick stays in the nest where it hatched when its laying is corrected" {
  earlier = open_page()
  earlier.click("Hatching")
  earlier.click("Give Willow 1b to Tule")
  earlier.close()
  skip_to("2027-03-12")
  tab = open_page()
  save_outcome(tab, "Willow 1b", "It hatched", "2027-03-11")
  before = stored_text(tab)

  correct_laying(tab, "Willow 1b", "2027-02-11")
  expect spell_tips(tab, "Willow 1b")
    == ["Parents, Feb 11 – Feb 16", "Incubator A, Feb 17 – Mar 10", "Tule, Mar 11"]
  expect layings(tab, "Willow")[2] == "expected Mar 3"
  select(tab, "Sorrel 1a", 26)
  expect chosen_day(tab)[0] == "Friday, Mar 12"
  expect tab.texts(css(".suggestions b")) == ["Bulrush"]
  tab.click("Close")
  expect not problems(tab).any(line => line.contains("Rearing pens"))

  tab.click("Undo")
  expect stored_text(tab) == before
}

test "a correction leaves a move that was made on its date, and shifts a later one" {
  tab = open_page()
  correct_laying(tab, "Willow 1a", "2027-02-09")
  expect spell_tips(tab, "Willow 1a")
    == ["Parents, Feb 9 – Feb 16", "Incubator A, Feb 17 – Mar 6", "Sedge, Mar 7 – Mar 13"]

  correct_laying(tab, "Sorrel 1b", "2027-02-27")
  expect spell_tips(tab, "Sorrel 1b") == ["Incubator B, Feb 27 – Mar 31"]
}

test "a correction never shifts a move that's still to be made to before tomorrow" {
  tab = open_page()
  correct_laying(tab, "Juniper 2b", "2027-02-21")
  expect spell_tips(tab, "Juniper 2b")
    == ["Parents, Feb 21 – Mar 1", "Incubator A, Mar 2 – Mar 13", "Cattail, Mar 14 – Mar 25"]
  tab.click("Close")
  expect tab.texts(css(".next-moves li")).has("Mar 2 Juniper 2b to Incubator A")
}

test "a correction can leave a hatch at 150 days old, but no older" {
  tab = open_page()
  correct_laying(tab, "Juniper 1a", "2026-09-27")
  expect alert(tab) == "That doesn’t fit the day on which the egg hatched or failed."
  expect tab.is_disabled("Undo")

  tab.type("Egg 1a was laid", "2026-09-28")
  tab.click("Save")
  expect stored_season(tab).pair(1).laying_days()[0] == day("2026-09-28")
  expect spell_tips(tab, "Juniper 1a")
    == ["Parents, Sep 28 – Feb 4", "Incubator A, Feb 5 – Feb 15", "Reed, Feb 16 – Feb 25"]
}

test "the days that an earlier laying adds are under the parents, though it was taken as it was laid" {
  tab = open_page()
  select(tab, "Sorrel 1a", 0)
  tab.type("Place from Feb 14", "Incubator B")
  expect spell_tips(tab, "Sorrel 1a") == ["Incubator B, Feb 14 – Mar 18"]
  correct_laying(tab, "Sorrel 1a", "2027-02-12")
  expect spell_tips(tab, "Sorrel 1a")
    == ["Parents, Feb 12 – Feb 13", "Incubator B, Feb 14 – Mar 16"]
}
