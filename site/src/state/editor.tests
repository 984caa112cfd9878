// Forms that are left open while another tab changes the season.
import test_tabs { css }
import ../driver {
  alert, correct_laying, example, layings, march_1, open_outcome, open_page, select, store_season,
  stored_season,
}
import ../rules/egg { EggId }
import ../rules/records { delete_pair, delete_place, enter_clutch, enter_outcome, set_finished }

with test_tabs

const refusal = "This has been changed in another tab."

test "a form that was left open doesn't replace the clutch that another tab entered" {
  (one, other) = (open_page(), open_page())
  one.click("Enter Willow’s next clutch")
  other.click("Enter Willow’s next clutch")
  other.type("Egg 2a was laid", "2027-02-26")
  other.type("Egg 2b was laid", "2027-02-28")
  other.click("Save")
  one.click("Save")
  expect layings(other, "Willow")[2..] == ["laid Feb 26", "laid Feb 28"]
  expect alert(one).contains(refusal)
}

test "a hatch is entered on the day that was typed, though another tab mends the laying date" {
  (one, other) = (open_page(), open_page())
  open_outcome(one, "Willow 1a")
  correct_laying(other, "Willow 1a", "2027-02-01")
  one.click("Save")
  expect other.texts(css(".inspector hgroup p")) == ["laid Feb 1 · due Mar 2 – Mar 5"]
  expect alert(one).contains(refusal)

  one.click("Cancel")
  one.click("Hatched or failed")
  one.click("Save")
  expect other.texts(css(".inspector hgroup p")) == ["laid Feb 1 · hatched Mar 1"]
}

test "a form for a deleted pair doesn't delete the pair that was added in its place" {
  (one, other) = (open_page(), open_page())
  one.click("Edit Willow")
  other.click("Edit Willow")
  other.click("Delete")
  other.click("Add")
  other.click("A breeding pair")
  other.type("Name", "Alder")
  other.click("Save")
  one.click("Delete")
  expect other.is_visible("Edit Alder")
  expect alert(one).contains(refusal)
}

// Each form that shows what's saved, and the button that opens it while Juniper 1b is selected.
table Record | button: Str {
  pair       | "Edit Juniper"
  clutch     | "Laying dates"
  outcome    | "Hatched or failed"
  foster     | "Edit Tule"
  incubator  | "Edit Incubator A"
  pens       | "Edit Rearing pens"
  species    | "Timings"
}

type Change =
  | rename_pair
  | delete_pair
  | finish_pair
  | mend_laying_date
  | mend_hatch
  | enter_later_hatch
  | widen_nest
  | delete_foster
  | delete_other_foster
  | widen_incubator
  | widen_pens
  | mend_timings
  | end_laying

table touches(change: Change, record: Record) -> Bool {
  :rename_pair or :delete_pair     | :pair or :clutch or :outcome => true
  :mend_laying_date or :mend_hatch | :clutch or :outcome          => true
  :finish_pair                     | :pair                        => true
  :widen_nest or :delete_foster    | :foster                      => true
  :widen_incubator                 | :incubator                   => true
  :widen_pens                      | :pens                        => true
  :mend_timings or :end_laying     | :species                     => true
  _                                | _                            => false
}

fn example_after(change: Change) -> Season {
  var season = example()
  match change {
    :rename_pair => if edit season.pairs.get(1) is some(pair) { pair.name = "Osier" }
    :delete_pair => delete_pair(edit season, 1)
    :finish_pair => set_finished(edit season, 1, true)
    :mend_laying_date => enter_clutch(edit season, 1, 0, [march_1 - 34, march_1 - 32], 2, march_1)
    :mend_hatch =>
      enter_outcome(edit season, EggId { pair: 1, clutch: 0, number: 1 }, :failed(20), march_1)
    :enter_later_hatch => enter_outcome(
      edit season,
      EggId { pair: 1, clutch: 1, number: 1 },
      :hatched(30),
      march_1 + 24,
    )
    :widen_nest => if edit season.fosters.get(3) is some(foster) { foster.room = 2 }
    :delete_foster => delete_place(edit season, :foster(3), march_1)
    :delete_other_foster => delete_place(edit season, :foster(4), march_1)
    :widen_incubator => if edit season.incubators.get(1) is some(incubator) { incubator.room = 9 }
    :widen_pens => season.pen_room = 9
    :mend_timings => season.species.days_in_pen = 9
    :end_laying => season.laying_ends = march_1 + 30
  }

  season
}

test "no form undoes another tab's change, and each is refused only if its own record changed" {
  set_time_limit(120s)
  tab = open_page()
  for record in Record.all {
    for change in Change.all {
      store_season(tab, example())
      select(tab, "Juniper 1b", 0)
      tab.click(record.button)
      store_season(tab, example_after(change))
      tab.click("Save")
      expect stored_season(tab) == example_after(change)
      expect tab.has_text(css("body"), refusal) == touches(change, record)
      if tab.is_visible("Cancel") { tab.click("Cancel") }
    }
  }
}
