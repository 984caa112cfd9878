// What has to be true of a season before it's saved or opened, beyond what its types say.
import json
import unicode
import ./dates { Dated, layings_and_sittings }
import ./egg { EggId }
import ./season { Season }

// Dates that were further apart would stretch the calendar until nothing could be read.
const longest_season = 366

// Every season has these two places, under these names.
pub const parents_name = "Parents"
pub const pens_name = "Rearing pens"

pub type Refusal =
  | unknown_place
  | over_a_year(earliest: Dated, latest: Dated)
  | out_of_order
  | same_name(name: Text)
  | in_use(by: EggId)
  // The egg would have hatched or failed before it was laid, or impossibly long after.
  | outcome_out_of_reach
  | would_lose_outcome(of: EggId)
  | outcome_after_today
  | too_young_to_hatch(age: Int)
  // What was being changed has been changed in another tab.
  | gone

pub fn verify(season: Season) {
  // Wherever an egg is planned to be, that place is part of the season.
  claim if succeeds {
    every _, journey in season.journeys {
      every age: Int { season.has_place(journey.place_at(age)) }
    }
  }

  if not has_every_place(season) { fail Refusal.unknown_place }
  verify_within_a_year(layings_and_sittings(season))
  for _, pair in season.pairs {
    if pair.laying_days() != pair.laying_days().sorted() { fail Refusal.out_of_order }
  }

  verify_distinct(season.pairs.values().map(pair => pair.name))
  verify_distinct(place_names(season))
}

// A season that `verify` has passed. Only this file can make one.
pub check Verified { pub season: read Season }

pub fn verified(season: Season) -> Verified {
  verify(season)
  Verified { season }
}

// A form is held to one more rule than a season that's opened: it can't give a place the name of
// the parents or the pens. A place that has such a name already may keep it.
pub fn verify_change(before: Season, after: Season) -> Verified {
  sound = verified(after)
  known = Set.of(place_names(before))
  new_names = place_names(after).filter(name => not known.has(name))
  verify_distinct([parents_name, pens_name] + new_names)
  sound
}

fn place_names(season: Season) -> List<Text> {
  season.fosters.values().map(it => it.name) + season.incubators.values().map(it => it.name)
}

fn has_every_place(season: Season) -> Bool {
  season.journeys.all((_, journey) => {
    season.has_place(journey.afterward) and journey.days.all(place => season.has_place(place))
  })
}

fn verify_within_a_year(dates: [Dated]) {
  earliest = dates.min_by(date => date.day) else return
  latest = dates.max_by(date => date.day) else return
  if latest.day - earliest.day > longest_season { fail Refusal.over_a_year(earliest, latest) }
}

fn verify_distinct(names: [Text]) {
  var seen = Set<Text>()
  for name in names {
    if seen.has(unicode.name_key(name)) { fail Refusal.same_name(name) }
    seen.add(unicode.name_key(name))
  }
}

// Reads a saved season, or gives none if it's damaged or unsound.
pub fn read_season(text: Str) -> Season? {
  season = try json.try_decode<Season>(text)
  verify(season) catch _ { return none }
  season
}
