// Helpers for the page tests.
import json
import test_tabs { BrowserTab, css, open_blank_tab, wait }
import time { Date, month_names }
import ./rules/days { Day }
import ./rules/example { example_season }
import ./rules/foster { Foster }
import ./rules/season { Season }
import ./rules/soundness { read_season }
import ./rules/species { Days }

pub fn day(date: Str) -> Day {
  Date.parse(date)?.day_number() else panic("that isn't a date")
}

// The day on which every test's clock starts.
pub const march_1 = day("2027-03-01")

// The season that a first visit shows on that day.
pub fn example() -> Season { example_season(march_1) }

// A pair like the example's, which is ready from day 21 of its sitting, and holds one.
pub fn foster_pair(name: Str, began: Str, gives_up_after: Days = 36) -> Foster {
  Foster { name, began_sitting: day(began), ready_after: 21, gives_up_after, room: 1 }
}

pub fn open_page() -> BrowserTab {
  tab = open_blank_tab()
  tab.resize(1440, 1000)
  tab.visit("/")
  tab
}

pub fn open_season(season: Season) -> BrowserTab {
  tab = open_page()
  store_season(tab, season)
  tab
}

// The page hears this as another tab's change.
pub fn store_season(tab: BrowserTab, season: Season) { store_text(tab, json.encode(season)) }

pub fn store_text(tab: BrowserTab, text: Str) { tab.store(:unsent, "season", text) }

pub fn stored_text(tab: BrowserTab) -> Text? { tab.stored(:unsent, "season") }

pub fn stored_season(tab: BrowserTab) -> Season {
  text = stored_text(tab) else panic("nothing is stored")
  read_season(text) else panic("what's stored can't be read")
}

// The test browser counts a wait twice if no tab has been opened yet.
pub fn skip_to(date: Str) {
  open_page().close()
  wait(24h * (day(date) - march_1))
}

// A selector for an egg's lane in the calendar.
pub fn lane(egg: Str) -> Text { "[data-egg='{egg}']" }

// A selector for the lane of a foster pair, an incubator or the pens.
pub fn site(name: Str) -> Text { "[data-site='{name}']" }

pub fn select(tab: BrowserTab, egg: Str, age: Int) {
  tab.click(css("{lane(egg)} .lane-name button"))
  tab.type("Age in days", "{age}")
}

pub fn move_to(tab: BrowserTab, place: Str) { tab.click(css(".destination b", text: place)) }

// Selects the egg, and opens its clutch's form.
pub fn open_laying_dates(tab: BrowserTab, egg: Str) {
  select(tab, egg, 0)
  tab.click("Laying dates")
}

pub fn correct_laying(tab: BrowserTab, egg: Str, date: Str) {
  open_laying_dates(tab, egg)
  code = egg.cut_last(' ').1 else panic("an egg's name ends with its code")
  tab.type("Egg {code} was laid", date)
  tab.click("Save")
}

// Selects the egg, and opens the form for its hatch or failure.
pub fn open_outcome(tab: BrowserTab, egg: Str) {
  select(tab, egg, 0)
  tab.click("Hatched or failed")
}

pub fn save_outcome(tab: BrowserTab, egg: Str, outcome: Str, date: Str) {
  open_outcome(tab, egg)
  tab.type("Outcome", outcome)
  tab.type("Day", date)
  tab.click("Save")
}

pub fn add_foster(tab: BrowserTab, name: Str, began: Str) {
  tab.click("Add a foster pair")
  tab.type("Name", name)
  tab.type("Began sitting", began)
  tab.click("Save")
}

// Changes one field in the form of a pair or a place, and saves it.
pub fn change_field(tab: BrowserTab, name: Str, field: Str, text: Str) {
  tab.click("Edit {name}")
  tab.type(field, text)
  tab.click("Save")
}

// The open form's refusal or question, which is empty if it has none.
pub fn alert(tab: BrowserTab) -> Text { tab.texts(css("dialog .alert")).join(" ") }

// The selected day, and the selected egg's age and place on it.
pub fn chosen_day(tab: BrowserTab) -> List<Text> { tab.texts(css(".day-picker output > *")) }

// The places that are offered under "Move it for", each with its note.
pub fn destinations(tab: BrowserTab) -> List<Text> {
  tab.texts(css("[aria-label=Move] .destination"))
}

// The dates and length of each of the selected egg's spells, as its panel lists them.
pub fn listed_spells(tab: BrowserTab) -> List<Text> { tab.texts(css(".spells li > span")) }

// The places that are named along an egg's bar.
pub fn places(tab: BrowserTab, egg: Str) -> List<Text> { tab.texts(css("{lane(egg)} .spell")) }

// Each of an egg's spells, with its dates. A short one is named only in its tip.
pub fn spell_tips(tab: BrowserTab, egg: Str) -> List<Text> {
  spells = "{lane(egg)} .spell"
  List.filled_by(tab.count(css(spells)), i => {
    tab.attribute(css("{spells}:nth-child({i + 1} of .spell)"), "data-tip")
      else panic("it has no tip")
  })
}

// When each of a pair's eggs was laid, or is expected.
pub fn layings(tab: BrowserTab, pair: Str) -> List<Text> {
  tab.texts(css("[aria-label={pair}] .egg-lane small"))
}

// The dates, the words and the eggs of all that needs attention.
pub fn problems(tab: BrowserTab) -> List<Text> { tab.texts(css(".problems :is(b, p, button)")) }

// Moves the pointer along an egg's lane, to a number of days from the start of today.
pub fn point_at_day(tab: BrowserTab, egg: Str, days_from_today: F64) {
  track = css("{lane(egg)} .track")
  today = tab.bounding_box(css("#today"))
  tab.point_at(track, today.x - tab.bounding_box(track).x + days_from_today * today.width, 12.0)
}

// Drags the cut that's `from` days after today, and drops it `to` days after.
pub fn drag_cut(tab: BrowserTab, egg: Str, from: F64, to: F64) {
  point_at_day(tab, egg, from)
  tab.pointer_down()
  point_at_day(tab, egg, to)
  tab.pointer_up()
}

// The dates that each match is drawn across, measured from the mark for today, which is a day wide.
pub fn drawn(tab: BrowserTab, selector: Str) -> List<Text> {
  if tab.count(css(selector)) == 0 { return [] }
  today = tab.bounding_box(css("#today"))
  tab.bounding_boxes(css(selector)).map(box => {
    first = date_at((box.x - today.x) / today.width)
    last = date_at((box.x + box.width - today.x) / today.width - 1.0)
    if first == last { first } else { "{first} – {last}" }
  })
}

fn date_at(days_from_today: F64) -> Text {
  days = days_from_today.round().to_int() else panic("a day has no width")
  date = Date.from_day_number(march_1 + days)
  "{month_names[date.month - 1].first_bytes(3)} {date.day}"
}
