// Helpers for the page tests.
import json
import test_tabs { BrowserTab, css, open_blank_tab, wait }
import time { Date, month_names }
import ./rules/days { Day }
import ./rules/example { example_season }
import ./rules/season { Season }
import ./rules/soundness { read_season }

pub fn day(date: Str) -> Day {
  Date.parse(date)?.day_number() else panic("that isn't a date")
}

// The day on which every test's clock starts.
pub const march_1 = day("2027-03-01")

// The season that a first visit shows on that day.
pub fn example() -> Season { example_season(march_1) }

pub fn open_page() -> BrowserTab {
  tab = open_blank_tab()
  tab.resize(1440, 1000)
  tab.visit("/")
  tab
}

pub fn open_season(season: Season) -> BrowserTab {
  tab = open_page()
  store_season(tab, season)
  tab
}

// The page hears this as another tab's change.
pub fn store_season(tab: BrowserTab, season: Season) { store_text(tab, json.encode(season)) }

pub fn store_text(tab: BrowserTab, text: Str) { tab.store(:unsent, "season", text) }

pub fn stored_text(tab: BrowserTab) -> Text? { tab.stored(:unsent, "season") }

pub fn stored_season(tab: BrowserTab) -> Season {
  text = stored_text(tab) else panic("nothing is stored")
  read_season(text) else panic("what's stored can't be read")
}

// The test browser counts a wait twice if no tab has been opened yet.
pub fn skip_to(date: Str) {
  open_page().close()
  wait(24h * (day(date) - march_1))
}

// A selector for an egg's lane in the calendar.
pub fn lane(egg: Str) -> Text { "[data-egg='{egg}']" }

// A selector for the lane of a foster pair, an incubator or the pens.
pub fn site(name: Str) -> Text { "[data-site='{name}']" }

pub fn select(tab: BrowserTab, egg: Str, age: Int) {
  tab.click(css("{lane(egg)} .lane-name button"))
  tab.type("Age in days", "{age}")
}

pub fn move_to(tab: BrowserTab, place: Str) { tab.click(css(".destination b", text: place)) }

// The places that are named along an egg's bar.
pub fn places(tab: BrowserTab, egg: Str) -> List<Text> { tab.texts(css("{lane(egg)} .spell")) }

// Each of an egg's spells, with its dates. A short one is named only in its tip.
pub fn spell_tips(tab: BrowserTab, egg: Str) -> List<Text> {
  spells = "{lane(egg)} .spell"
  List.filled_by(tab.count(css(spells)), i => {
    tab.attribute(css("{spells}:nth-child({i + 1} of .spell)"), "data-tip")
      else panic("it has no tip")
  })
}

// When each of a pair's eggs was laid, or is expected.
pub fn layings(tab: BrowserTab, pair: Str) -> List<Text> {
  tab.texts(css("[aria-label={pair}] .egg-lane small"))
}

// The dates, the words and the eggs of all that needs attention.
pub fn problems(tab: BrowserTab) -> List<Text> { tab.texts(css(".problems :is(b, p, button)")) }

// Moves the pointer along an egg's lane, to a number of days from the start of today.
pub fn point_at_day(tab: BrowserTab, egg: Str, days_from_today: F64) {
  track = css("{lane(egg)} .track")
  today = tab.bounding_box(css("#today"))
  tab.point_at(track, today.x - tab.bounding_box(track).x + days_from_today * today.width, 12.0)
}

// The dates that each match is drawn across, measured from the mark for today, which is a day wide.
pub fn drawn(tab: BrowserTab, selector: Str) -> List<Text> {
  if tab.count(css(selector)) == 0 { return [] }
  today = tab.bounding_box(css("#today"))
  tab.bounding_boxes(css(selector)).map(box => {
    first = date_at((box.x - today.x) / today.width)
    last = date_at((box.x + box.width - today.x) / today.width - 1.0)
    if first == last { first } else { "{first} – {last}" }
  })
}

fn date_at(days_from_today: F64) -> Text {
  days = days_from_today.round().to_int() else panic("a day has no width")
  date = Date.from_day_number(march_1 + days)
  "{month_names[date.month - 1].first_bytes(3)} {date.day}"
}
