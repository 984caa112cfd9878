// Forms that are left open while another tab changes the season.
import test_tabs { css }
import ../driver { open_page, select }

with test_tabs

const refusal = "This has been changed in another tab."

test "a form that was left open doesn't replace the clutch that another tab entered" {
  (one, other) = (open_page(), open_page())
  one.click("Enter Willow’s next clutch")
  other.click("Enter Willow’s next clutch")
  other.type("Egg 2a was laid", "2027-02-26")
  other.type("Egg 2b was laid", "2027-02-28")
  other.click("Save")
  one.click("Save")
  expect other.texts(css("[aria-label=Willow] .egg-lane small"))[2..]
    == ["laid Feb 26", "laid Feb 28"]
  expect one.has_text(css("dialog .alert"), refusal)
}

test "a hatch is entered on the day that was typed, though another tab mends the laying date" {
  (one, other) = (open_page(), open_page())
  select(one, "Willow 1a", 0)
  one.click("Hatched or failed")
  select(other, "Willow 1a", 0)
  other.click("Laying dates")
  other.type("Egg 1a was laid", "2027-02-01")
  other.click("Save")
  one.click("Save")
  expect other.texts(css(".inspector hgroup p")) == ["laid Feb 1 · due Mar 2 – Mar 5"]
  expect one.has_text(css("dialog .alert"), refusal)

  one.click("Cancel")
  one.click("Hatched or failed")
  one.click("Save")
  expect other.texts(css(".inspector hgroup p")) == ["laid Feb 1 · hatched Mar 1"]
}

test "a form for a deleted pair doesn't delete the pair that was added in its place" {
  (one, other) = (open_page(), open_page())
  one.click("Edit Willow")
  other.click("Edit Willow")
  other.click("Delete")
  other.click("Add")
  other.click("A breeding pair")
  other.type("Name", "Alder")
  other.click("Save")
  one.click("Delete")
  expect other.is_visible("Edit Alder")
  expect one.has_text(css("dialog .alert"), refusal)
}
