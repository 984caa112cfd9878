// What the page calls eggs, places and days.
import locale
import time { Date }
import ./rules/dates { Dated }
import ./rules/days { Span }
import ./rules/egg { Egg, EggId }
import ./rules/journey { Place }
import ./rules/occupancy { Site }
import ./rules/season { Season }
import ./rules/soundness { parents_name, pens_name }

// Such as "2a", for the first egg of a pair's second clutch.
pub fn egg_code(id: EggId) -> Text { "{id.clutch + 1}{Char(u8(Int('a') + id.number))}" }

pub fn egg_name(season: Season, id: EggId) -> Text { "{season.pair(id.pair).name} {egg_code(id)}" }

pub fn place_name(season: Season, place: Place) -> Text {
  match place {
    :parents => parents_name
    :incubator(id) => season.incubator(id).name
    :foster(id) => season.foster(id).name
  }
}

pub fn site_name(season: Season, site: Site) -> Text {
  match site {
    :incubator(id) => season.incubator(id).name
    :nest(id) => "{season.foster(id).name}’s nest"
    :pens => pens_name
  }
}

// The style sheet gives each kind of place its color by this.
pub table place_kind(place: Place) -> Str {
  :parents      => "parents"
  :incubator(_) => "incubator"
  :foster(_)    => "foster"
}

pub fn date(day: Int) -> Text { locale.date(Date.from_day_number(day), :month_and_day) }

pub fn dates(span: Span) -> Text {
  if span.size() == 1 { date(span.first) } else { "{date(span.first)} – {date(span.last)}" }
}

// Such as "Mar 1, 2026 (Rush’s sitting)", for a date whose year is in doubt.
pub fn date_and_occasion(season: Season, dated: Dated) -> Text {
  occasion: Text = match dated.occasion {
    :laying(egg) => "{egg_name(season, egg)}’s laying"
    :sitting(foster) => "{season.foster(foster).name}’s sitting"
    :laying_ends => "the last day to begin a clutch"
  }

  "{locale.date(Date.from_day_number(dated.day), :medium)} ({occasion})"
}

pub fn weekday_and_date(day: Int) -> Text {
  "{locale.date(Date.from_day_number(day), :weekday)}, {date(day)}"
}

pub fn laying(egg: Egg) -> Text {
  "{if egg.is_projected { "expected" } else { "laid" }} {date(egg.laid)}"
}

pub fn hatching(egg: Egg) -> Text {
  match egg.outcome {
    :developing => "due {dates(egg.due)}"
    :hatched(age) => "hatched {date(egg.laid + age)}"
    :failed(age) => "failed {date(egg.laid + age)}"
  }
}
