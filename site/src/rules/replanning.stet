// Lemmas on which dates stay put when plans change, for the proofs of moves, swaps and proposals.
// Nothing here runs.
import ./calendar_eggs { all_eggs, find_clutch, find_egg, listed }
import ./clutch { Clutch }
import ./egg { Egg, EggId }
import ./projection {
  clutches, emptied_on, entered_clutches, is_away_from, is_numbered, is_projected_after, layings_of,
  no_pair_lays_while_sitting, outlook,
}
import ./season { Season }

// The same clutch, with the same eggs and dates, which now follow the plans in `season`.
pub spec fn is_replanned(after: Clutch, before: Clutch, season: Season) -> Bool {
  after.number == before.number
    and after.is_projected == before.is_projected
    and after.eggs.size == before.eggs.size
    and every i, egg in before.eggs {
      after.eggs[i] == Egg { ..egg, journey: season.journey(egg.id) }
    }
}

// The egg's plan in `season` gives it just the same days under its parents.
spec fn keeps_its_days_at_home(egg: Egg, season: Season) -> Bool {
  every day in egg.life().first..=egg.life().last {
    (season.journey(egg.id).place_at(day - egg.laid) == :parents) == (egg.place_on(day) == :parents)
  }
}

// A clutch keeps its dates if its pair's earlier eggs keep their days under the parents. Each of
// the public lemmas below follows from this one induction.
proof fn clutch_follows_days_at_home(
  before: Season,
  after: Season,
  pair: Int,
  today: Int,
  position: Size,
) {
  spec (was, now) = (clutches(before, pair, today), clutches(after, pair, today))

  require identical(after, Season { ..before, journeys: after.journeys })
  require every i, clutch in was {
    position <= i or every egg in clutch.eggs { keeps_its_days_at_home(egg, after) }
  }

  claim (position < now.size) == (position < was.size)
  claim if position < was.size { is_replanned(now[position], was[position], after) }

  decreases position

  prove layings_of(after, pair) == layings_of(before, pair)
  if position < layings_of(before, pair).size {
    prove is_replanned(now[position], was[position], after)
  } else if position > 0 {
    clutch_follows_days_at_home(before, after, pair, today, position - 1)
    if position <= was.size and position <= now.size {
      prove is_numbered(was[position - 1], before, pair, position - 1, today)
      prove every i, clutch in entered_clutches(before, pair, position - 1, today) {
        clutch == was[i]
      }

      outlook_follows_days_at_home(before, after, was[position - 1], now[position - 1])
      prove if position < was.size { is_projected_after(was[position], was[position - 1], before) }
      prove if position < now.size { is_projected_after(now[position], now[position - 1], after) }
      prove (position < now.size) == (position < was.size)
      prove if position < was.size { is_replanned(now[position], was[position], after) }
    }
  }
}

// The parents would have the two clutches' eggs on the same days.
spec fn sits_alike(now: Clutch, was: Clutch) -> Bool {
  now.eggs.size == was.eggs.size and every i, egg in was.eggs {
    now.eggs[i].laid == egg.laid
      and now.eggs[i].life() == egg.life()
      and now.eggs[i].may_hatch_in(:parents) == egg.may_hatch_in(:parents)
      and every day: Int {
        (now.eggs[i].place_on(day) == :parents) == (egg.place_on(day) == :parents)
      }
  }
}

proof fn outlook_follows_days_at_home(before: Season, after: Season, was: Clutch, now: Clutch) {
  spec begun = was.eggs[0]
  spec older = entered_clutches(before, begun.id.pair, was.number, begun.today)
  spec older_now = entered_clutches(after, begun.id.pair, was.number, begun.today)

  require identical(after, Season { ..before, journeys: after.journeys })
  require is_replanned(now, was, after)
  require every egg in was.eggs { keeps_its_days_at_home(egg, after) }
  require every clutch in older {
    every egg in clutch.eggs { keeps_its_days_at_home(egg, after) }
  }

  claim outlook(after, now) == outlook(before, was)

  prove sits_alike(now, was)
  prove now.removed_on() == was.removed_on()
  prove older_now.size == older.size
  prove every i, clutch in older { is_replanned(older_now[i], clutch, after) }
  prove every i, clutch in older { sits_alike(older_now[i], clutch) }
  prove every i, clutch in older {
    older_now[i].may_hatch_at_home_from(begun.laid) == clutch.may_hatch_at_home_from(begun.laid)
  }

  prove every i, clutch in older { older_now[i].gone_on() == clutch.gone_on() }
  prove emptied_on(after, now) == emptied_on(before, was)
}

// The only plans that a clutch's dates depend on are those for its own pair's earlier clutches.
pub proof fn dates_follow_earlier_clutches(before: Season, after: Season, id: EggId, today: Int) {
  require identical(after, Season { ..before, journeys: after.journeys })
  require every other: EggId {
    if other.pair == id.pair and other.clutch < id.clutch {
      after.journey(other) == before.journey(other)
    }
  }

  claim match find_clutch(before, id, today) {
    none => find_clutch(after, id, today) is none
    some(was) => find_clutch(after, id, today) is some(now) and is_replanned(now, was, after)
  }

  // An earlier egg has the same plan, and so the same days at home.
  prove every i, clutch in clutches(before, id.pair, today) {
    id.clutch <= i or every egg in clutch.eggs { keeps_its_days_at_home(egg, after) }
  }

  clutch_follows_days_at_home(before, after, id.pair, today, id.clutch)
}

// Plans have changed only from `day` on, and give no egg a new day under its parents.
pub spec fn only_leaves_home_from(before: Season, after: Season, day: Int, today: Int) -> Bool {
  identical(after, Season { ..before, journeys: after.journeys }) and every id: EggId {
    if find_egg(before, id, today) returns some(egg) {
      every it in egg.life().first..=egg.life().last {
        spec place = after.journey(id).place_at(it - egg.laid)
        egg.place_on(it) == place or (day <= it and place != :parents)
      }
    }
  }
}

// A clutch isn't projected to begin until its pair's earlier eggs have left them for good. So an
// egg that's laid by `day` keeps its dates, whichever eggs leave their parents from then on.
pub proof fn dates_follow_earlier_days(before: Season, after: Season, day: Int, egg: Egg) {
  spec (pair, position, today) = (egg.id.pair, egg.id.clutch, egg.today)

  require only_leaves_home_from(before, after, day, today)
  require find_egg(before, egg.id, today) == egg and egg.laid <= day

  claim find_egg(after, egg.id, today) == Egg { ..egg, journey: after.journey(egg.id) }

  spec (was, now) = (clutches(before, pair, today), clutches(after, pair, today))
  if position < layings_of(before, pair).size {
    prove layings_of(after, pair) == layings_of(before, pair)
    prove is_replanned(now[position], was[position], after)
  } else {
    no_pair_lays_while_sitting(before, pair, today, position)
    prove is_projected_after(was[position], was[position - 1], before)
    prove was[position].eggs[0].laid <= egg.laid
    prove every clutch in was[..position] { is_away_from(clutch, day) }
    prove every clutch in was {
      every it in clutch.eggs { find_egg(before, it.id, today) == it }
    }

    prove every clutch in was[..position] {
      every it in clutch.eggs { keeps_its_days_at_home(it, after) }
    }

    clutch_follows_days_at_home(before, after, pair, today, position)
  }
}

// Only plans have changed, and no egg's days under its parents.
pub spec fn keeps_days_at_home(before: Season, after: Season, today: Int) -> Bool {
  identical(after, Season { ..before, journeys: after.journeys }) and every id: EggId {
    if find_egg(before, id, today) returns some(egg) { keeps_its_days_at_home(egg, after) }
  }
}

// The same eggs, in the same order and with the same dates, which now follow the plans in `season`.
pub spec fn are_replanned(after: [Egg], before: [Egg], season: Season) -> Bool {
  after.size == before.size
    and every i, egg in before { after[i] == Egg { ..egg, journey: season.journey(egg.id) } }
}

// However many eggs are moved, no date changes unless a day under the parents does.
pub proof fn dates_follow_days_at_home(before: Season, after: Season, today: Int) {
  require keeps_days_at_home(before, after, today)
  claim if all_eggs(before, today) returns eggs and all_eggs(after, today) returns replanned {
    are_replanned(replanned, eggs, after)
  }

  if all_eggs(before, today) returns eggs and all_eggs(after, today) returns replanned {
    spec pairs = before.pairs.keys()
    prove eggs == pairs.flat_map(pair => listed(before, pair, today))
    prove replanned == pairs.flat_map(pair => listed(after, pair, today))

    prove every pair in pairs {
      are_replanned(listed(after, pair, today), listed(before, pair, today), after)
    } by {
      pair_follows_days_at_home(before, after, pair, today)
    }

    joining_keeps_replanned(
      pairs,
      it => listed(after, it, today),
      pairs,
      it => listed(before, it, today),
      after,
    )
  }
}

proof fn pair_follows_days_at_home(before: Season, after: Season, pair: Int, today: Int) {
  require keeps_days_at_home(before, after, today)
  require clutches(before, pair, today) returns _ and clutches(after, pair, today) returns _
  claim are_replanned(listed(after, pair, today), listed(before, pair, today), after)

  spec (was, now) = (clutches(before, pair, today), clutches(after, pair, today))
  clutch_follows_days_at_home(before, after, pair, today, was.size)
  prove every i, clutch in was { i < now.size and is_replanned(now[i], clutch, after) } by {
    clutch_follows_days_at_home(before, after, pair, today, i)
  }

  joining_keeps_replanned(now, it => it.eggs, was, it => it.eggs, after)
}

proof fn joining_keeps_replanned<T: Exact>(
  after: [T],
  eggs_after: fn(T) -> [Egg],
  before: [T],
  eggs_before: fn(T) -> [Egg],
  season: Season,
) {
  require after.size == before.size
  require every i, group in before {
    are_replanned(eggs_after(after[i]), eggs_before(group), season)
  }

  claim are_replanned(after.flat_map(eggs_after), before.flat_map(eggs_before), season)

  if before.size > 0 {
    spec rest = before.size - 1
    joining_keeps_replanned(after[..rest], eggs_after, before[..rest], eggs_before, season)
  }
}
