// What will go wrong if the season goes as it's planned.
import ./days { Span, runs }
import ./egg { Egg, EggId }
import ./occupancy { Site, is_peak, may_hatch_on, overflows, room_in, takes_room, time_in_pens }
import ./season { Season }

pub type Trouble =
  | overflow(site: Site, peak: Int)
  // The egg is in a foster nest while nobody is sitting there.
  | cold_nest(foster: Int)
  // The egg may hatch under a pair that hasn't sat long enough to accept a chick.
  | early_hatch(foster: Int)
  // A laid egg's due dates are over, and nobody has said that it hatched or failed.
  | overdue
  // The day on which the egg was expected is over, and nobody has entered its laying.
  | not_laid

// One of the eggs that a problem is about, and the part of the problem's days that it's there for.
pub data Involved { key id: EggId, span: Span }

pub data Problem { trouble: Trouble, span: Span, eggs: List<Involved> }

// A nest counts only while its pair sits. On other days, an egg there is going cold.
pub spec fn is_overfull(season: Season, eggs: [Egg], site: Site, day: Int) -> Bool {
  room_in(season, site) is some(room)
    and eggs.count(egg => takes_room(season, egg, site, day)) > room
    and if site is :nest(id) { is_sitting(season, id, day) }
}

spec fn is_sitting(season: Season, id: Int, day: Int) -> Bool {
  season.fosters.get(id) is some(foster)
    and 0 <= day - foster.began_sitting <= foster.gives_up_after
}

spec fn lists_overflow(problems: [Problem], site: Site, day: Int) -> Bool {
  any problem in problems {
    problem.trouble is :overflow(crowded, _) and crowded == site and problem.span.has(day)
  }
}

spec fn lists_every_overflow(problems: [Problem], season: Season, eggs: [Egg]) -> Bool {
  every site: Site {
    every day: Int {
      if is_overfull(season, eggs, site, day) { lists_overflow(problems, site, day) }
    }
  }
}

spec fn is_real_overflow(problem: Problem, season: Season, eggs: [Egg]) -> Bool {
  problem.trouble is :overflow(site, peak)
    and is_peak(season, eggs, site, problem.span, peak)
    and every day in problem.span.first..=problem.span.last { is_overfull(season, eggs, site, day) }
}

// The troubles that one egg can have by itself.
pub spec fn has_trouble(season: Season, egg: Egg, trouble: Trouble, day: Int) -> Bool {
  match trouble {
    :overflow(_, _) => false
    :cold_nest(id) => egg.place_on(day) == :foster(id) and not is_sitting(season, id, day)
    :early_hatch(id) => egg.place_on(day) == :foster(id)
      and may_hatch_on(egg, day)
      and season.fosters.get(id) is some(foster)
      and 0 <= day - foster.began_sitting < foster.ready_after
    :overdue => not egg.is_projected
      and egg.outcome is :developing
      and egg.due.first <= day <= egg.due.last < egg.today
    :not_laid => egg.is_projected and day == egg.laid and day < egg.today
  }
}

spec fn is_about(problem: Problem, egg: Egg) -> Bool {
  problem.eggs == [Involved { id: egg.id, span: problem.span }]
}

spec fn lists_trouble(problems: [Problem], egg: Egg, trouble: Trouble, day: Int) -> Bool {
  any problem in problems {
    problem.trouble == trouble and problem.span.has(day) and is_about(problem, egg)
  }
}

spec fn lists_every_trouble(problems: [Problem], season: Season, eggs: [Egg]) -> Bool {
  every egg in eggs {
    every trouble: Trouble {
      every day: Int {
        if has_trouble(season, egg, trouble, day) { lists_trouble(problems, egg, trouble, day) }
      }
    }
  }
}

spec fn is_real_trouble(problem: Problem, season: Season, egg: Egg) -> Bool {
  is_about(problem, egg) and every day in problem.span.first..=problem.span.last {
    has_trouble(season, egg, problem.trouble, day)
  }
}

// The earliest comes first.
pub fn find_problems(season: Season, eggs: [Egg]) -> List<Problem> {
  // Every problem is listed, on whatever day and at whatever site, and no other is.
  claim lists_every_overflow(result, season, eggs)
  claim lists_every_trouble(result, season, eggs)
  claim every problem in result {
    is_real_overflow(problem, season, eggs)
      or any egg in eggs { is_real_trouble(problem, season, egg) }
  }

  found = overflow_problems(season, eggs) + egg_problems(season, eggs)
  found.sorted_by(problem => problem.span.first)
}

fn overflow_problems(season: Season, eggs: [Egg]) -> List<Problem> {
  claim lists_every_overflow(result, season, eggs)
  claim every problem in result { is_real_overflow(problem, season, eggs) }

  days = busy_days(season, eggs) else return []
  pens = crowding(season, eggs, :pens, days)
  incubators = season.incubators.keys().flat_map(id => crowding(season, eggs, :incubator(id), days))
  nests = season.fosters.keys()
    .flat_map(id => crowding(season, eggs, :nest(id), season.foster(id).sitting()))

  prove every day: Int {
    if is_overfull(season, eggs, :pens, day) { days.has(day) and lists_overflow(pens, :pens, day) }
  }

  prove every id, _ in season.incubators {
    every day: Int {
      if is_overfull(season, eggs, :incubator(id), day) {
        days.has(day) and lists_overflow(incubators, :incubator(id), day)
      }
    }
  }

  prove every id, _ in season.fosters {
    every day: Int {
      if is_overfull(season, eggs, :nest(id), day) { lists_overflow(nests, :nest(id), day) }
    }
  }

  pens + incubators + nests
}

fn egg_problems(season: Season, eggs: [Egg]) -> List<Problem> {
  claim lists_every_trouble(result, season, eggs)
  claim every problem in result {
    any egg in eggs { is_real_trouble(problem, season, egg) }
  }

  overdue = eggs.filter(egg => egg.is_late())
  not_laid = eggs.filter(egg => egg.is_projected and egg.laid < egg.today)
  eggs.flat_map(egg => fostering_problems(season, egg))
    + overdue.map(egg => problem_of(egg, :overdue, egg.due))
    + not_laid.map(egg => problem_of(egg, :not_laid, Span.on(egg.laid)))
}

// From the first egg or sitting to the end of the last, or of the last chick's time in the pens.
pub fn busy_days(season: Season, eggs: [Egg]) -> Span? {
  claim every egg in eggs {
    every day: Int {
      if egg.place_on(day) is not none or takes_room(season, egg, :pens, day) {
        result is some(busy) and busy.has(day)
      }
    }
  }

  claim (result is none) == (eggs.is_empty() and season.fosters.is_empty())

  spans = eggs.map(egg => egg.life())
    + eggs.filter_map(egg => time_in_pens(season, egg))
    + season.fosters.values().map(foster => foster.sitting())

  Span {
    first: try spans.map(span => span.first).min(),
    last: try spans.map(span => span.last).max(),
  }
}

fn crowding(season: Season, eggs: [Egg], site: Site, days: Span) -> List<Problem> {
  proved require if site is :nest(id) {
    is_sitting(season, id, days.first) and is_sitting(season, id, days.last)
  }

  claim every problem in result { is_real_overflow(problem, season, eggs) }
  claim every day in days.first..=days.last {
    if is_overfull(season, eggs, site, day) { lists_overflow(result, site, day) }
  }

  overflows(season, eggs, site, days).map(overflow => {
    crowd = eggs.filter_map(egg => {
      there = overflow.span.days().filter(day => takes_room(season, egg, site, day))
      Involved { id: egg.id, span: Span { first: try there.first(), last: try there.last() } }
    })

    Problem { trouble: :overflow(site, overflow.peak), span: overflow.span, eggs: crowd }
  })
}

fn fostering_problems(season: Season, egg: Egg) -> List<Problem> {
  claim every problem in result { is_real_trouble(problem, season, egg) }
  claim every trouble: Trouble {
    every day: Int {
      if trouble is not (:overdue | :not_laid) and has_trouble(season, egg, trouble, day) {
        lists_trouble(result, egg, trouble, day)
      }
    }
  }

  troubles = runs(egg.laid, egg.life().days().map(day => trouble_on(season, egg, day)))
  troubles.filter_map(run => problem_of(egg, try run.value, run.span))
}

fn problem_of(egg: Egg, trouble: Trouble, span: Span) -> Problem {
  Problem { trouble, span, eggs: [Involved { id: egg.id, span }] }
}

fn trouble_on(season: Season, egg: Egg, day: Int) -> Trouble? {
  claim every trouble: Trouble {
    (result == trouble)
      == (trouble is not (:overdue | :not_laid) and has_trouble(season, egg, trouble, day))
  }

  some(:foster(id)) = egg.place_on(day) else return none
  foster = season.foster(id)
  if not foster.sitting().has(day) { return :cold_nest(id) }
  window = try egg.hatching_window()
  if window.has(day) and not foster.readiness().has(day) { :early_hatch(id) } else { none }
}
