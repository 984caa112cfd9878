// The ways to move an egg. They change only journeys, and so none of them can change its age.
import ./calendar_eggs { find_clutch, find_egg }
import ./days { Span }
import ./egg { Egg, EggId }
import ./journey { Journey, Place }
import ./replanning { dates_follow_earlier_clutches, is_replanned }
import ./season { Season }

pub type Move =
  // Cuts a spell on `day`, and spends the rest of that spell in `place`.
  | cut(day: Int, place: Place)
  // Goes to `place` on `day`, and stays until it hatches.
  | settle(day: Int, place: Place)
  // Makes the move that was on day `from` on day `to`, or as near as leaves both spells a day.
  | shift(from: Int, to: Int)
  // Leaves its parents on `day`, and doesn't go back.
  | take_away(day: Int, place: Place)

// The egg doesn't move between these two days.
spec fn stays_put(egg: Egg, first: Int, last: Int) -> Bool {
  every day in first..=last { egg.place_on(day) == egg.place_on(first) }
}

// Where a move sends the egg on one day of its bar, or none if it leaves that day alone.
spec fn sent_to(egg: Egg, move: Move, day: Int) -> Place? {
  match move {
    :cut(from, place) if from <= day and stays_put(egg, from, day) => place
    :settle(from, place) if egg.laid <= from <= day => place
    :take_away(from, place) if from <= day and egg.place_on(day) == :parents => place
    // The spell that gives up this day has to keep another.
    :shift(from, to) if to <= day < from and stays_put(egg, day - 1, from - 1) => egg.place_on(from)
    :shift(from, to) if from <= day < to and stays_put(egg, from, day + 1) => egg.place_on(from - 1)
    else => none
  }
}

// On each day of its bar, `journey` has the egg where it was sent, or else where it already was.
pub spec fn carries_out(journey: Journey, egg: Egg, move: Move) -> Bool {
  every day in egg.life().first..=egg.life().last {
    spec age = day - egg.laid
    journey.place_at(age) == (sent_to(egg, move, day) else egg.journey.place_at(age))
  }
}

// Where a move sends the egg at an age past the end of its bar, which it reaches if it's late.
spec fn sent_when_late(egg: Egg, move: Move, age: Int) -> Place? {
  spec last = egg.life().last
  match move {
    :cut(from, place) if from <= last and stays_put(egg, from, last) => place
    :settle(from, place) if egg.laid <= from <= last => place
    :take_away(from, place) if from <= last and egg.journey.place_at(age) == :parents => place
    else => none
  }
}

spec fn carries_out_when_late(journey: Journey, egg: Egg, move: Move) -> Bool {
  every age: Size {
    egg.laid + age <= egg.life().last
      or journey.place_at(age) == (sent_when_late(egg, move, age) else egg.journey.place_at(age))
  }
}

// Nothing is planned past the end of the egg's bar, so if it turns out late, it stays where it is.
spec fn ends_with_bar(journey: Journey, egg: Egg) -> Bool {
  spec last_age = egg.life().last - egg.laid
  every age: Size {
    age < last_age or journey.place_at(age) == journey.place_at(last_age)
  }
}

spec fn has_real_places(journey: Journey, season: Season) -> Bool {
  every age: Size { season.has_place(journey.place_at(age)) }
}

spec fn names_a_real_place(move: Move, season: Season) -> Bool {
  match move {
    :cut(_, place) | :settle(_, place) | :take_away(_, place) => season.has_place(place)
    :shift(_, _) => true
  }
}

pub fn moved(season: Season, id: EggId, move: Move, today: Int) -> Season {
  claim identical(result, Season { ..season, journeys: result.journeys })
  claim every other: EggId {
    other == id or result.journey(other) == season.journey(other)
  }

  claim match find_egg(season, id, today) {
    some(egg) => carries_out(result.journey(id), egg, move)
    none => identical(result, season)
  }

  claim if find_egg(season, id, today) is some(egg) {
    carries_out_when_late(result.journey(id), egg, move)
  }

  claim if find_egg(season, id, today) is some(egg) and ends_with_bar(egg.journey, egg) {
    ends_with_bar(result.journey(id), egg)
  }

  // A move is saved without `verify`, so it mustn't make up a place.
  claim if has_real_places(season.journey(id), season) and names_a_real_place(move, season) {
    has_real_places(result.journey(id), season)
  }

  egg = find_egg(season, id, today) else return season
  journey = journey_after(egg, move)

  // A move that changes nothing leaves the season equal, so that it isn't a step to undo.
  if journey.is_same_as(egg.journey) { return season }
  var after = copy season
  after.journeys[id] = journey
  after
}

pub proof fn moving_changes_no_age(
  season: Season,
  id: EggId,
  move: Move,
  today: Int,
  other: EggId,
) {
  // The egg keeps its laying date, and so its age, and its due dates, even if it's only projected.
  claim if moved(season, id, move, today) returns after
      and find_egg(season, id, today) is some(egg) {
    find_egg(after, id, today) == Egg { ..egg, journey: after.journey(id) }
  }

  // No other egg changes at all, unless it's in a later clutch of the same pair.
  claim if moved(season, id, move, today) returns after
      and other != id
      and (other.pair != id.pair or other.clutch <= id.clutch) {
    find_egg(after, other, today) == find_egg(season, other, today)
  }

  if moved(season, id, move, today) returns after {
    dates_follow_earlier_clutches(season, after, id, today)
    if other.pair != id.pair or other.clutch <= id.clutch {
      dates_follow_earlier_clutches(season, after, other, today)
    }
  }
}

// Takes every egg of a clutch from its parents. One that's laid after `day` goes as it's laid.
pub fn with_clutch_removed(
  season: Season,
  member: EggId,
  day: Int,
  place: Place,
  today: Int,
) -> Season {
  claim identical(result, Season { ..season, journeys: result.journeys })

  claim every other: EggId {
    (other.pair == member.pair and other.clutch == member.clutch)
      or result.journey(other) == season.journey(other)
  }

  claim match find_clutch(season, member, today) {
    some(clutch) => every egg in clutch.eggs {
      carries_out(result.journey(egg.id), egg, :take_away(day, place))
        and carries_out_when_late(result.journey(egg.id), egg, :take_away(day, place))
    }
    none => identical(result, season)
  }

  clutch = find_clutch(season, member, today) else return season
  var after = season
  for done, egg in clutch.eggs {
    invariant every other: EggId {
      (other.pair == member.pair and other.clutch == member.clutch and other.number < done)
        or after.journey(other) == season.journey(other)
    }

    invariant every taken in clutch.eggs[..done] {
      carries_out(after.journey(taken.id), taken, :take_away(day, place))
        and carries_out_when_late(after.journey(taken.id), taken, :take_away(day, place))
    }

    proof dates_follow_earlier_clutches(season, after, egg.id, today)
    prove if find_egg(after, egg.id, today) returns found { found == egg }
    after = moved(after, egg.id, :take_away(day, place), today)
  }

  after
}

// A clutch that's taken before any of it can hatch counts as removed, so the next is projected if
// the pair may lay again.
pub proof fn taking_a_clutch_removes_it(
  season: Season,
  member: EggId,
  day: Int,
  place: Place,
  today: Int,
) {
  require place != :parents

  claim if find_clutch(season, member, today) is some(before)
      and (every egg in before.eggs {
        if egg.hatching_window() is some(window) { day <= window.first }
      })
      and with_clutch_removed(season, member, day, place, today) returns after {
    find_clutch(after, member, today) is some(clutch)
      and is_replanned(clutch, before, after)
      and clutch.removed_on() is some(removed)
      and (removed <= day or any egg in before.eggs { egg.laid == removed })
  }

  if with_clutch_removed(season, member, day, place, today) returns after {
    dates_follow_earlier_clutches(season, after, member, today)
    if find_clutch(season, member, today) is some(before)
        and find_clutch(after, member, today) is some(clutch) {
      prove every i, egg in clutch.eggs {
        egg.hatching_window() == before.eggs[i].hatching_window()
          and egg.laid == before.eggs[i].laid
      }

      prove every egg in clutch.eggs {
        every later: Int { later < day or egg.place_on(later) != :parents }
      }
    }
  }
}

// The days that the move on `day` can be shifted to, or none if the egg doesn't move that day.
pub fn leeway(egg: Egg, day: Int) -> Span? {
  claim (result is not none)
    == (egg.laid < day <= egg.life().last and egg.place_on(day - 1) != egg.place_on(day))
  claim if result is some(allowed) {
    allowed.has(day)
      and stays_put(egg, allowed.first - 1, day - 1)
      and egg.place_on(allowed.first - 2) != egg.place_on(day - 1)
      and stays_put(egg, day, allowed.last)
      and egg.place_on(allowed.last + 1) != egg.place_on(day)
  }

  spells = egg.spells()
  before = try spells.first_where(spell => spell.span.last + 1 == day)
  after = try spells.first_where(spell => spell.span.first == day)
  Span { first: before.span.first + 1, last: after.span.last }
}

fn journey_after(egg: Egg, move: Move) -> Journey {
  claim carries_out(result, egg, move)
  claim carries_out_when_late(result, egg, move)
  claim if ends_with_bar(egg.journey, egg) { ends_with_bar(result, egg) }
  claim every season: Season {
    if has_real_places(egg.journey, season) and names_a_real_place(move, season) {
      has_real_places(result, season)
    }
  }

  var journey = egg.journey
  life = egg.life()
  match move {
    :cut(day, place) => {
      spell = egg.spells().first_where(it => it.span.has(day)) else return journey
      if spell.span.last == life.last {
        journey.settle(place, egg.age_on(day))
      } else {
        journey.stay(place, egg.age_on(day), egg.age_on(spell.span.last) + 1)
      }
    }
    :settle(day, place) => if life.has(day) { journey.settle(place, egg.age_on(day)) }
    :shift(from, to) => {
      allowed = leeway(egg, from) else return journey
      (old_age, new_age) = (egg.age_on(from), egg.age_on(allowed.nearest(to)))
      if new_age < old_age {
        journey.stay(egg.journey.place_at(old_age), new_age, old_age)
      } else if new_age > old_age {
        journey.stay(egg.journey.place_at(old_age - 1), old_age, new_age)
      }
    }
    :take_away(day, place) => if day <= life.last {
      journey.redirect(:parents, place, egg.age_on(life.nearest(day)))
    }
  }

  journey
}
