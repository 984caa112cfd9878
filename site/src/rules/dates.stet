// The dates that the keeper types into a season, any of which could have the wrong year.
import ./days { Day }
import ./egg { EggId }
import ./season { Season }

// A date that's more days than this from today is asked about before it's stored.
pub const farthest_unasked = 180

pub type Occasion = laying(egg: EggId) | sitting(foster: Int) | laying_ends
pub data Dated { day: Day, occasion: Occasion }

pub fn layings_and_sittings(season: Season) -> List<Dated> {
  var dates = List<Dated>()
  for pair, birds in season.pairs {
    for clutch, laying in birds.layings {
      for number, egg in laying.eggs {
        dates.push(Dated { day: egg.laid, occasion: :laying(EggId { pair, clutch, number }) })
      }
    }
  }

  for id, foster in season.fosters {
    dates.push(Dated { day: foster.began_sitting, occasion: :sitting(id) })
  }

  dates
}

fn all_dates(season: Season) -> List<Dated> {
  var dates = layings_and_sittings(season)
  if season.laying_ends is some(day) { dates.push(Dated { day, occasion: :laying_ends }) }
  dates
}

// The dates that were entered or changed to make one season of the other.
pub fn new_dates(before: Season, after: Season) -> List<Dated> {
  known = Set.of(all_dates(before))
  all_dates(after).filter(date => not known.has(date))
}

pub fn Dated.is_far_from(self, today: Int) -> Bool { (@day - today).abs() > farthest_unasked }
