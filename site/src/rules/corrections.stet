// What becomes of an egg's entry and its plan when its laying date is corrected. Both go by age, so
// both have to be rewritten for what has already happened to stay on its day.
import ./days { Day }
import ./egg { Age, EggId, Outcome }
import ./journey { Journey, Place }
import ./season { LaidEgg, Season }
import ./soundness { Refusal }

// A hatch or a failure that was entered is never lost, and stays on its day.
pub spec fn keeps_its_ending(before: Season, after: Season, id: EggId) -> Bool {
  if before.entry(id) is some(was) {
    match after.entry(id) {
      some(now) => has_same_ending(was, now)
      none => was.outcome is :developing
    }
  }
}

// A laid egg's past doesn't change: neither where it was on a day up to today, nor where it
// hatched.
pub spec fn keeps_its_past(before: Season, after: Season, id: EggId, today: Int) -> Bool {
  if before.entry(id) is some(was) and after.entry(id) is some(now) {
    has_same_past(after.journey(id), before.journey(id), was, now.laid, today)
  }
}

// The plan stays as it was by age, except where a laying that was entered is given another date.
pub spec fn keeps_its_plan(before: Season, after: Season, id: EggId, today: Int) -> Bool {
  if before.entry(id) is some(was) and after.entry(id) is some(now) and now.laid != was.laid {
    follows_correction(after.journey(id), before.journey(id), was, now.laid, today)
  } else {
    after.journey(id) == before.journey(id)
  }
}

spec fn has_same_ending(a: LaidEgg, b: LaidEgg) -> Bool {
  match (a.outcome, b.outcome) {
    (:developing, :developing) => true
    (:hatched(x), :hatched(y)) | (:failed(x), :failed(y)) => a.laid + x == b.laid + y
    else => false
  }
}

// With `journey` and its laying on `laid`, the egg is where it was on each day up to today, and on
// the day that it hatched.
spec fn has_same_past(
  journey: Journey,
  was: Journey,
  entry: LaidEgg,
  laid: Day,
  today: Int,
) -> Bool {
  every day: Int {
    spec is_hatch = entry.outcome is :hatched(age) and day == entry.laid + age
    if entry.laid <= day and laid <= day and (day <= today or is_hatch) {
      journey.place_at(day - laid) == was.place_at(day - entry.laid)
    }
  }
}

// Where an egg is on a date. Every egg is laid in its parents' nest.
spec fn place_by_date(journey: Journey, laid: Day, day: Int) -> Place {
  if day < laid { :parents } else { journey.place_at(day - laid) }
}

// A move that has been made keeps its date, and a later one shifts with the laying, but never into
// the past. So on a day to come, the egg has made the old moves and those that have shifted to
// then.
spec fn follows_correction(
  journey: Journey,
  was: Journey,
  entry: LaidEgg,
  laid: Day,
  today: Int,
) -> Bool {
  spec seen = if entry.outcome is :hatched(age) { max(today, entry.laid + age) } else { today }
  every age: Size {
    spec day = laid + age
    journey.place_at(age)
      == place_by_date(was, entry.laid, if day <= seen { day } else { max(seen, entry.laid + age) })
  }
}

// The entries for a clutch that was laid on `days`, of which `entered` were known already.
pub fn corrected_entries(entered: [LaidEgg], days: [Day]) -> List<LaidEgg> {
  claim if succeeds {
    result.size == days.size and every number, egg in result {
      egg.laid == days[number]
        and if entered.get(number) is some(before) { has_same_ending(before, egg) }
    }
  }

  var eggs = days.map(laid => LaidEgg { laid })
  for number, before in entered {
    if number < eggs.size { eggs[number] = corrected_entry(before, days[number]) }
  }

  eggs
}

// A hatch or a failure was seen on a certain day, and stays there.
fn corrected_entry(egg: LaidEgg, laid: Day) -> LaidEgg {
  outcome: Outcome = match egg.outcome {
    :developing => :developing
    :hatched(age) => :hatched(Age.of(egg.laid + age - laid) else fail Refusal.outcome_out_of_reach)
    :failed(age) => :failed(Age.of(egg.laid + age - laid) else fail Refusal.outcome_out_of_reach)
  }

  LaidEgg { laid, outcome }
}

// Rewrites the plan of each of the clutch's `entered` eggs that `days` gives another laying date.
pub fn correct_journeys(
  edit season: Season,
  pair: Int,
  clutch: Size,
  entered: [LaidEgg],
  days: [Day],
  today: Int,
) {
  claim identical(season, Season { ..old season, journeys: season.journeys })
  claim every id: EggId {
    if id.pair == pair
        and id.clutch == clutch
        and entered.get(id.number) is some(entry)
        and days.get(id.number) is some(laid)
        and laid != entry.laid {
      follows_correction(season.journey(id), (old season).journey(id), entry, laid, today)
        and has_same_past(season.journey(id), (old season).journey(id), entry, laid, today)
    } else {
      season.journey(id) == (old season).journey(id)
    }
  }

  for id, edit journey in season.journeys {
    if id.pair == pair
        and id.clutch == clutch
        and entered.get(id.number) is some(entry)
        and days.get(id.number) is some(laid)
        and laid != entry.laid {
      journey = corrected_journey(journey, entry, laid, today)
    }
  }
}

fn corrected_journey(journey: Journey, entry: LaidEgg, laid: Day, today: Int) -> Journey {
  claim follows_correction(result, journey, entry, laid, today)
  claim has_same_past(result, journey, entry, laid, today)

  // The moves up to the old age `reached` have been made. An old season may hold a hatch that's
  // after today, and the moves that led to it count too.
  age_today = today - entry.laid
  reached = if entry.outcome is :hatched(age) { max(age, age_today) } else { age_today }

  // Those keep their dates. The rest keep their ages, but stay in the future.
  shift = laid - entry.laid
  days = List.filled_by(journey.days.size + max(-shift, 0), age => {
    old_age = if age + shift <= reached { age + shift } else { max(age, reached) }
    if old_age < 0 { Place.parents } else { journey.place_at(old_age) }
  })

  Journey { days, afterward: journey.afterward }
}
