// What will go wrong if the season goes as it's planned.
import ./days { Span, runs }
import ./egg { Egg, EggId }
import ./occupancy { Site, overflows, takes_room, time_in_pens }
import ./season { Season }

pub type Trouble =
  | overflow(site: Site, peak: Int)
  // The egg is in a foster nest while nobody is sitting there.
  | cold_nest(foster: Int)
  // The egg may hatch under a pair that hasn't sat long enough to accept a chick.
  | early_hatch(foster: Int)
  // The egg's due dates are over, and nobody has said that it hatched or failed.
  | overdue

// One of the eggs that a problem is about, and the part of the problem's days that it's there for.
pub data Involved { key id: EggId, span: Span }

pub data Problem { trouble: Trouble, span: Span, eggs: List<Involved> }

// The earliest comes first.
pub fn find_problems(season: Season, eggs: [Egg]) -> List<Problem> {
  days = busy_days(season, eggs) else return []
  var found = crowding(season, eggs, :pens, days)
  for id, _ in season.incubators { found += crowding(season, eggs, :incubator(id), days) }
  for id, foster in season.fosters { found += crowding(season, eggs, :nest(id), foster.sitting()) }
  for egg in eggs { found += fostering_problems(season, egg) }
  found += eggs
    .filter(egg => egg.outcome is :developing and egg.due.last < egg.today)
    .map(egg => problem_of(egg, :overdue, egg.due))
  found.sorted_by(problem => problem.span.first)
}

// From the first egg or sitting to the end of the last, or of the last chick's time in the pens.
pub fn busy_days(season: Season, eggs: [Egg]) -> Span? {
  spans = eggs.map(egg => egg.life())
    + eggs.filter_map(egg => time_in_pens(season, egg))
    + season.fosters.values().map(foster => foster.sitting())

  Span {
    first: try spans.map(span => span.first).min(),
    last: try spans.map(span => span.last).max(),
  }
}

fn crowding(season: Season, eggs: [Egg], site: Site, days: Span) -> List<Problem> {
  overflows(season, eggs, site, days).map(overflow => {
    crowd = eggs.filter_map(egg => {
      there = overflow.span.days().filter(day => takes_room(season, egg, site, day))
      Involved { id: egg.id, span: Span { first: try there.first(), last: try there.last() } }
    })

    Problem { trouble: :overflow(site, overflow.peak), span: overflow.span, eggs: crowd }
  })
}

fn fostering_problems(season: Season, egg: Egg) -> List<Problem> {
  troubles = runs(egg.laid, egg.life().days().map(day => trouble_on(season, egg, day)))
  troubles.filter_map(run => problem_of(egg, try run.value, run.span))
}

fn problem_of(egg: Egg, trouble: Trouble, span: Span) -> Problem {
  Problem { trouble, span, eggs: [Involved { id: egg.id, span }] }
}

fn trouble_on(season: Season, egg: Egg, day: Int) -> Trouble? {
  some(:foster(id)) = egg.place_on(day) else return none
  foster = season.foster(id)
  if not foster.sitting().has(day) { return :cold_nest(id) }
  window = try egg.hatching_window()
  if window.has(day) and not foster.readiness().has(day) { :early_hatch(id) } else { none }
}
