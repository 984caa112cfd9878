// Works out each pair's clutches: those that were entered, and those that removals lead to.
import ./clutch { Clutch }
import ./days { Span }
import ./egg { Egg, EggId }
import ./season { LaidEgg, Laying, Season }
import ./species { Species }

// What a pair does after a clutch.
pub type Outlook = lays_again(day: Int) | keeps_sitting | has_laid_enough | too_late | finished

pub fn outlook(season: Season, clutch: Clutch) -> Outlook {
  claim (result is :finished) == season.is_finished(clutch.eggs[0].id.pair)
  claim result is :finished or match emptied_on(season, clutch) {
    none => result is :keeps_sitting
    some(removed) => {
      spec next = removed + season.species.days_to_lay_again
      spec may_lay = clutch.number + 2 <= season.species.most_clutches
        and (if season.laying_ends is some(end) { next <= end })
      if result is :lays_again(day) { may_lay and day == next } else { not may_lay }
    }
  }

  // A pair is never expected to lay while it still has an egg of this clutch to sit on.
  claim if result is :lays_again(next) {
    every egg in clutch.eggs {
      every day: Int { day < next or egg.place_on(day) != :parents }
    }
  }

  // Nor does it begin a clutch before it has finished this one.
  claim if result is :lays_again(next) {
    every egg in clutch.eggs { egg.laid < next }
  }

  if season.is_finished(clutch.eggs[0].id.pair) { return :finished }
  removed = emptied_on(season, clutch) else return :keeps_sitting
  if clutch.number + 1 >= season.species.most_clutches { return :has_laid_enough }
  first_egg = removed + season.species.days_to_lay_again
  if season.laying_ends is some(end) and first_egg > end { return :too_late }
  :lays_again(first_egg)
}

// None of the clutch's eggs is under the parents on `day` or later.
spec fn is_away_from(clutch: Clutch, day: Int) -> Bool {
  every egg in clutch.eggs {
    every later: Int { later < day or egg.place_on(later) != :parents }
  }
}

// None of the clutch's eggs that last until `day` may hatch under the parents.
spec fn gives_no_chick_from(clutch: Clutch, day: Int) -> Bool {
  every egg in clutch.eggs { egg.life().last < day or not egg.may_hatch_in(:parents) }
}

// The day from which the parents' nest stays empty. An egg of an earlier clutch can be given back
// to them, so one that's still in its shell when this clutch begins has to be gone too.
inline fn emptied_on(season: Season, clutch: Clutch) -> Int? {
  spec begun = clutch.eggs[0]
  spec before = entered_clutches(season, begun.id.pair, clutch.number, begun.today)
  claim (result is not none)
    == (clutch.removed_on() is not none
      and every earlier in before { gives_no_chick_from(earlier, begun.laid) })

  // It's the first day, from the clutch's own removal on, on which the older eggs are gone too.
  claim if result is some(day) {
    clutch.removed_on() is some(removed)
      and removed <= day
      and (every earlier in before { is_away_from(earlier, day) })
      and (day == removed or any earlier in before {
        any egg in earlier.eggs { egg.laid == day or egg.place_on(day - 1) == :parents }
      })
  }

  // An older egg never puts it off far enough for a date to overflow.
  claim if result is some(day) {
    day <= 100_000 or any egg in clutch.eggs { day <= egg.due.last + 151 }
  }

  first = clutch.eggs[0]
  own = try clutch.removed_on()
  older = entered_clutches(season, first.id.pair, clutch.number, first.today)
  if older.any(earlier => earlier.may_hatch_at_home_from(first.laid)) { return none }
  max(own, older.map(earlier => earlier.gone_on()).max() else own)
}

spec fn is_dated_by(egg: Egg, entry: LaidEgg, species: Species) -> Bool {
  egg.laid == entry.laid
    and egg.due.first == entry.laid + species.shortest_incubation
    and egg.due.last == entry.laid + species.longest_incubation
}

// An egg is in its shell until its hatch or failure. If neither has been entered, that's through
// its due dates, and through today until it's 150 days old.
spec fn is_in_shell(entry: LaidEgg, species: Species, today: Int, day: Int) -> Bool {
  spec age = day - entry.laid
  age >= 0 and match entry.outcome {
    :hatched(end) | :failed(end) => age <= end
    :developing => age <= species.longest_incubation or (day <= today and age <= 150)
  }
}

// An egg hatches on those of its due dates that haven't passed. Once they're over it's still whole,
// and can only hatch today, or at 150 days old if it's older than that.
spec fn may_hatch(entry: LaidEgg, species: Species, today: Int, day: Int) -> Bool {
  spec (age, age_today) = (day - entry.laid, today - entry.laid)
  match entry.outcome {
    :hatched(end) => age == end
    :failed(_) => false
    :developing if age_today > species.longest_incubation => age == min(age_today, 150)
    :developing => today <= day and species.shortest_incubation <= age <= species.longest_incubation
  }
}

// The egg's hatching window is just the days on which it may hatch.
spec fn has_its_window(egg: Egg, season: Season, today: Int) -> Bool {
  season.entry(egg.id) is some(entry) and every day: Int {
    (egg.hatching_window() is some(window) and window.has(day))
      == may_hatch(entry, season.species, today, day)
  }
}

// The egg has a place on just the days that it's in its shell, and it's the one that was planned.
spec fn is_placed(egg: Egg, season: Season, today: Int) -> Bool {
  season.entry(egg.id) is some(entry) and every day: Int {
    if is_in_shell(entry, season.species, today, day) {
      egg.place_on(day) == season.journey(egg.id).place_at(day - entry.laid)
    } else {
      egg.place_on(day) is none
    }
  }
}

// The egg is expected on `day`, and is due by the species' timings.
spec fn is_expected_on(egg: Egg, day: Int, species: Species) -> Bool {
  egg.is_projected
    and egg.outcome is :developing
    and egg.laid == day
    and egg.due.first == day + species.shortest_incubation
    and egg.due.last == day + species.longest_incubation
}

// The entered eggs come first. If the clutch is still open, the awaited ones follow the newest at
// the species' pace.
spec fn is_as_entered(clutch: Clutch, laying: Laying, species: Species, is_open: Bool) -> Bool {
  spec newest = laying.eggs.size - 1
  not clutch.is_projected
    and clutch.eggs.size == laying.eggs.size + (if is_open { laying.awaited } else { 0 })
    and every number, egg in clutch.eggs {
      if laying.eggs.get(number) is some(entry) {
        is_dated_by(egg, entry, species) and not egg.is_projected and egg.outcome == entry.outcome
      } else {
        spec wait = (number - newest) * species.days_between_eggs
        is_expected_on(egg, laying.eggs[newest].laid + wait, species)
      }
    }
}

// A full clutch, whose first egg comes on the day that the pair lays again after `previous`.
spec fn is_projected_after(clutch: Clutch, previous: Clutch, season: Season) -> Bool {
  outlook(season, previous) is :lays_again(day)
    and clutch.is_projected
    and clutch.eggs.size == season.species.clutch_size
    and every number, egg in clutch.eggs {
      is_expected_on(egg, day + number * season.species.days_between_eggs, season.species)
    }
}

// The clutch and its eggs are named by their positions, and each egg has the plan for its name.
spec fn is_numbered(clutch: Clutch, season: Season, pair: Int, position: Int, today: Int) -> Bool {
  clutch.number == position and every number, egg in clutch.eggs {
    (egg.id.pair, egg.id.clutch, egg.id.number) == (pair, position, number)
      and egg.journey == season.journey(egg.id)
      and egg.today == today
  }
}

spec fn layings_of(season: Season, pair: Int) -> [Laying] {
  if season.pairs.get(pair) is some(birds) { birds.layings } else { [] }
}

// A pair adds no egg to a clutch once it has finished laying, or has begun a later one.
spec fn may_still_lay(season: Season, pair: Int, clutch: Int) -> Bool {
  season.pairs.get(pair) is some(birds)
    and not birds.is_finished
    and birds.layings.get(clutch + 1) is none
}

pub fn clutches(season: Season, pair: Int, today: Int) -> List<Clutch> {
  spec entries = layings_of(season, pair)

  // There's a clutch for each one that was entered, and then one after each removal, until the pair
  // doesn't lay again. A pair that hasn't laid has none.
  claim result.size >= entries.size and result.is_empty() == entries.is_empty()
  claim every i, clutch in result { is_numbered(clutch, season, pair, i, today) }
  claim every i, laying in entries {
    is_as_entered(result[i], laying, season.species, may_still_lay(season, pair, i))
  }

  claim every i in entries.size..result.size {
    is_projected_after(result[i], result[i - 1], season)
  }

  claim if result.last() is some(last) { outlook(season, last) is not :lays_again(_) }
  claim result.size <= max(entries.size, season.species.most_clutches)

  // No egg is expected that can't come any more.
  claim every i, clutch in result {
    every egg in clutch.eggs { not egg.is_projected or may_still_lay(season, pair, i) }
  }

  claim never panics
  claim terminates

  claim every id: EggId {
    if id.pair == pair and season.entry(id) is not none {
      result.get(id.clutch) is some(clutch)
        and clutch.eggs.get(id.number) is some(egg)
        and egg.id == id
        and is_placed(egg, season, today)
        and has_its_window(egg, season, today)
    }
  }

  layings = season.pairs.get(pair)?.layings else return []
  entered = entered_clutches(season, pair, layings.size, today)
  entered + clutches_after(season, pair, entered.last() else return [], today)
}

// Whichever clutch an egg is from, the pair isn't expected to lay while it has that egg to sit on,
// nor once it may have hatched it, unless it has been seen to lay since.
pub proof fn no_pair_lays_while_sitting(season: Season, pair: Int, today: Int, position: Size) {
  spec (all, entries) = (clutches(season, pair, today), layings_of(season, pair))
  claim if entries.size <= position < all.size {
    every earlier in all[..position] {
      is_away_from(earlier, all[position].eggs[0].laid - season.species.days_to_lay_again)
        and gives_no_chick_from(earlier, entries[entries.size - 1].eggs[0].laid)
    }
  }

  decreases position

  if 0 < entries.size <= position and position < all.size {
    spec latest = all[position - 1]
    spec emptied = all[position].eggs[0].laid - season.species.days_to_lay_again
    spec begun = entries[entries.size - 1].eggs[0].laid
    prove is_projected_after(all[position], latest, season)
    prove emptied_on(season, latest) == emptied
    prove is_away_from(latest, emptied) and gives_no_chick_from(latest, begun)
    if entries.size == position {
      prove is_numbered(latest, season, pair, position - 1, today)
      prove latest.eggs[0].laid == begun
      prove all[..position - 1] == entered_clutches(season, pair, position - 1, today)
      prove every earlier in all[..position - 1] {
        is_away_from(earlier, emptied) and gives_no_chick_from(earlier, begun)
      }
    } else {
      no_pair_lays_while_sitting(season, pair, today, position - 1)
      prove latest.eggs[0].laid <= emptied
      prove every earlier in all[..position - 1] {
        is_away_from(earlier, emptied) and gives_no_chick_from(earlier, begun)
      }
    }
  }
}

// This loose bound is only to show that no date overflows.
spec fn is_due_by(clutch: Clutch, day: Int) -> Bool {
  every egg in clutch.eggs { egg.due.last <= day }
}

fn clutches_after(season: Season, pair: Int, latest: Clutch, today: Int) -> List<Clutch> {
  proved require is_due_by(latest, 100_000)
  claim every i, clutch in result {
    is_numbered(clutch, season, pair, latest.number + 1 + i, today)
      and is_projected_after(clutch, result.get(i - 1) else latest, season)
  }

  claim outlook(season, result.last() else latest) is not :lays_again(_)
  claim result.is_empty() or latest.number + result.size < season.species.most_clutches

  var found = List<Clutch>()
  while outlook(season, found.last() else latest) is :lays_again(day) {
    invariant found.size <= 8 and is_due_by(found.last() else latest, 100_000 + 2000 * found.size)

    found.push(projected_clutch(season, pair, latest.number + 1 + found.size, day, today))
  }

  found
}

pub spec fn has_no_repeats(eggs: [Egg]) -> Bool {
  every later in 0..eggs.size {
    every earlier in 0..later { eggs[earlier].id != eggs[later].id }
  }
}

// A pair's eggs, in the calendar's order.
spec fn listed(season: Season, pair: Int, today: Int) -> [Egg] {
  clutches(season, pair, today).flat_map(clutch => clutch.eggs)
}

pub fn all_eggs(season: Season, today: Int) -> List<Egg> {
  // The counts are made from this list, so every laid egg counts for as long as it lies somewhere.
  claim every id: EggId {
    if season.entry(id) is not none {
      any egg in result {
        egg.id == id and is_placed(egg, season, today) and has_its_window(egg, season, today)
      }
    }
  }

  // The list has just the eggs that are on the calendar, laid or projected, and has each one once.
  claim every egg in result { find_egg(season, egg.id, today) == egg }
  claim every id: EggId {
    if find_egg(season, id, today) is some(egg) { result.has(egg) }
  }

  claim every pair, _ in season.pairs {
    every clutch in clutches(season, pair, today) {
      every egg in clutch.eggs { result.has(egg) }
    }
  }

  claim has_no_repeats(result)
  claim every pair in season.pairs.keys() { clutches(season, pair, today) returns _ }
  claim result == season.pairs.keys().flat_map(pair => listed(season, pair, today))

  pairs = season.pairs.keys()
  eggs = pairs.flat_map(pair => eggs_of(season, pair, today))
  proof joining_repeats_nothing(pairs, pair => eggs_of(season, pair, today))
  prove every pair, _ in season.pairs {
    every egg in eggs_of(season, pair, today) { eggs.has(egg) }
  }

  eggs
}

fn eggs_of(season: Season, pair: Int, today: Int) -> List<Egg> {
  claim has_no_repeats(result)
  claim every egg in result {
    egg.id.pair == pair and find_egg(season, egg.id, today) == egg
  }

  claim every id: EggId {
    if id.pair == pair and find_egg(season, id, today) is some(egg) { result.has(egg) }
  }

  claim every clutch in clutches(season, pair, today) {
    every egg in clutch.eggs { result.has(egg) }
  }

  found = clutches(season, pair, today)
  proof joining_repeats_nothing(found, clutch => clutch.eggs)
  found.flat_map(clutch => clutch.eggs)
}

// Joining groups of eggs repeats none, if no group does and no two groups share an egg.
proof fn joining_repeats_nothing<T: Exact>(groups: [T], eggs_in: fn(T) -> List<Egg>) {
  require every group in groups { has_no_repeats(eggs_in(group)) }
  require every later in 0..groups.size {
    every earlier in 0..later {
      every a in eggs_in(groups[earlier]) {
        every b in eggs_in(groups[later]) { a.id != b.id }
      }
    }
  }

  claim has_no_repeats(groups.flat_map(eggs_in))

  if groups.size > 0 { joining_repeats_nothing(groups[..groups.size - 1], eggs_in) }
}

pub fn find_clutch(season: Season, id: EggId, today: Int) -> Clutch? {
  clutches(season, id.pair, today).get(id.clutch)
}

pub fn find_egg(season: Season, id: EggId, today: Int) -> Egg? {
  // An entered egg's dates come from its entry and the species alone, wherever it has been moved.
  claim if season.entry(id) is some(entry) {
    result is some(egg) and is_dated_by(egg, entry, season.species)
  }

  // It's late exactly when those dates have passed with no hatch or failure entered.
  claim if season.entry(id) is some(entry) and result is some(egg) {
    egg.is_late() == (entry.outcome is :developing and egg.due.last < today)
  }

  claim if season.entry(id) is not none and result is some(egg) {
    is_placed(egg, season, today) and has_its_window(egg, season, today)
  }

  // Any egg, laid or projected, is the one that was asked for, and follows its own plan.
  claim if result is some(egg) {
    egg.id == id and egg.journey == season.journey(id) and egg.today == today
  }

  (try find_clutch(season, id, today)).eggs.get(id.number)
}

// The same clutch, with the same eggs and dates, which now follow the plans in `season`.
pub spec fn is_replanned(after: Clutch, before: Clutch, season: Season) -> Bool {
  after.number == before.number
    and after.is_projected == before.is_projected
    and after.eggs.size == before.eggs.size
    and every i, egg in before.eggs {
      after.eggs[i] == Egg { ..egg, journey: season.journey(egg.id) }
    }
}

// The only plans that a clutch's dates depend on are those for its own pair's earlier clutches.
pub proof fn dates_follow_earlier_clutches(before: Season, after: Season, id: EggId, today: Int) {
  require identical(after, Season { ..before, journeys: after.journeys })
  require every other: EggId {
    if other.pair == id.pair and other.clutch < id.clutch {
      after.journey(other) == before.journey(other)
    }
  }

  claim match find_clutch(before, id, today) {
    none => find_clutch(after, id, today) is none
    some(was) => find_clutch(after, id, today) is some(now) and is_replanned(now, was, after)
  }

  decreases id.clutch

  if id.clutch > 0 {
    previous = EggId { ..id, clutch: id.clutch - 1 }
    dates_follow_earlier_clutches(before, after, previous, today)
    prove find_clutch(after, previous, today) == find_clutch(before, previous, today)
    prove entered_clutches(after, id.pair, previous.clutch, today)
      == entered_clutches(before, id.pair, previous.clutch, today)
    prove if find_clutch(before, previous, today) is some(clutch) {
      outlook(after, clutch) == outlook(before, clutch)
    }

    spec (was, now) = (clutches(before, id.pair, today), clutches(after, id.pair, today))
    prove layings_of(after, id.pair) == layings_of(before, id.pair)
    if layings_of(before, id.pair).size <= id.clutch {
      prove if id.clutch < was.size {
        is_projected_after(was[id.clutch], was[previous.clutch], before)
      }

      prove if id.clutch < now.size {
        is_projected_after(now[id.clutch], now[previous.clutch], after)
      }

      prove if id.clutch < was.size { is_replanned(now[id.clutch], was[id.clutch], after) }
    } else {
      prove is_replanned(now[id.clutch], was[id.clutch], after)
    }
  }
}

// The egg's plan in `season` gives it just the same days under its parents.
spec fn keeps_its_days_at_home(egg: Egg, season: Season) -> Bool {
  every day in egg.life().first..=egg.life().last {
    (season.journey(egg.id).place_at(day - egg.laid) == :parents) == (egg.place_on(day) == :parents)
  }
}

// Only plans have changed, and no egg's days under its parents.
pub spec fn keeps_days_at_home(before: Season, after: Season, today: Int) -> Bool {
  identical(after, Season { ..before, journeys: after.journeys }) and every id: EggId {
    if find_egg(before, id, today) returns some(egg) { keeps_its_days_at_home(egg, after) }
  }
}

// The same eggs, in the same order and with the same dates, which now follow the plans in `season`.
pub spec fn are_replanned(after: [Egg], before: [Egg], season: Season) -> Bool {
  after.size == before.size
    and every i, egg in before { after[i] == Egg { ..egg, journey: season.journey(egg.id) } }
}

// However many eggs are moved, no date changes unless a day under the parents does.
pub proof fn dates_follow_days_at_home(before: Season, after: Season, today: Int) {
  require keeps_days_at_home(before, after, today)
  claim if all_eggs(before, today) returns eggs and all_eggs(after, today) returns replanned {
    are_replanned(replanned, eggs, after)
  }

  if all_eggs(before, today) returns eggs and all_eggs(after, today) returns replanned {
    spec pairs = before.pairs.keys()
    prove eggs == pairs.flat_map(pair => listed(before, pair, today))
    prove replanned == pairs.flat_map(pair => listed(after, pair, today))

    prove every pair in pairs {
      are_replanned(listed(after, pair, today), listed(before, pair, today), after)
    } by {
      pair_follows_days_at_home(before, after, pair, today)
    }

    joining_keeps_replanned(
      pairs,
      it => listed(after, it, today),
      pairs,
      it => listed(before, it, today),
      after,
    )
  }
}

proof fn pair_follows_days_at_home(before: Season, after: Season, pair: Int, today: Int) {
  require keeps_days_at_home(before, after, today)
  require clutches(before, pair, today) returns _ and clutches(after, pair, today) returns _
  claim are_replanned(listed(after, pair, today), listed(before, pair, today), after)

  spec (was, now) = (clutches(before, pair, today), clutches(after, pair, today))
  clutch_follows_days_at_home(before, after, pair, today, was.size)
  prove every i, clutch in was { i < now.size and is_replanned(now[i], clutch, after) } by {
    clutch_follows_days_at_home(before, after, pair, today, i)
  }

  joining_keeps_replanned(now, it => it.eggs, was, it => it.eggs, after)
}

proof fn clutch_follows_days_at_home(
  before: Season,
  after: Season,
  pair: Int,
  today: Int,
  position: Size,
) {
  spec (was, now) = (clutches(before, pair, today), clutches(after, pair, today))

  require identical(after, Season { ..before, journeys: after.journeys })
  require every i, clutch in was {
    position <= i or every egg in clutch.eggs { keeps_its_days_at_home(egg, after) }
  }

  claim (position < now.size) == (position < was.size)
  claim if position < was.size { is_replanned(now[position], was[position], after) }

  decreases position

  prove layings_of(after, pair) == layings_of(before, pair)
  if position < layings_of(before, pair).size {
    prove is_replanned(now[position], was[position], after)
  } else if position > 0 {
    clutch_follows_days_at_home(before, after, pair, today, position - 1)
    if position <= was.size and position <= now.size {
      prove is_numbered(was[position - 1], before, pair, position - 1, today)
      prove every i, clutch in entered_clutches(before, pair, position - 1, today) {
        clutch == was[i]
      }

      outlook_follows_days_at_home(before, after, was[position - 1], now[position - 1])
      prove if position < was.size { is_projected_after(was[position], was[position - 1], before) }
      prove if position < now.size { is_projected_after(now[position], now[position - 1], after) }
      prove (position < now.size) == (position < was.size)
      prove if position < was.size { is_replanned(now[position], was[position], after) }
    }
  }
}

// Plans have changed only from `day` on, and give no egg a new day under its parents.
pub spec fn only_leaves_home_from(before: Season, after: Season, day: Int, today: Int) -> Bool {
  identical(after, Season { ..before, journeys: after.journeys }) and every id: EggId {
    if find_egg(before, id, today) returns some(egg) {
      every it in egg.life().first..=egg.life().last {
        spec place = after.journey(id).place_at(it - egg.laid)
        egg.place_on(it) == place or (day <= it and place != :parents)
      }
    }
  }
}

// A clutch isn't projected to begin until its pair's earlier eggs have left them for good. So an
// egg that's laid by `day` keeps its dates, whichever eggs leave their parents from then on.
pub proof fn dates_follow_earlier_days(before: Season, after: Season, day: Int, egg: Egg) {
  spec (pair, position, today) = (egg.id.pair, egg.id.clutch, egg.today)

  require only_leaves_home_from(before, after, day, today)
  require find_egg(before, egg.id, today) == egg and egg.laid <= day

  claim find_egg(after, egg.id, today) == Egg { ..egg, journey: after.journey(egg.id) }

  spec (was, now) = (clutches(before, pair, today), clutches(after, pair, today))
  if position < layings_of(before, pair).size {
    prove layings_of(after, pair) == layings_of(before, pair)
    prove is_replanned(now[position], was[position], after)
  } else {
    no_pair_lays_while_sitting(before, pair, today, position)
    prove is_projected_after(was[position], was[position - 1], before)
    prove was[position].eggs[0].laid <= egg.laid
    prove every clutch in was[..position] { is_away_from(clutch, day) }
    prove every clutch in was {
      every it in clutch.eggs { find_egg(before, it.id, today) == it }
    }

    prove every clutch in was[..position] {
      every it in clutch.eggs { keeps_its_days_at_home(it, after) }
    }

    clutch_follows_days_at_home(before, after, pair, today, position)
  }
}

// The parents would have the two clutches' eggs on the same days.
spec fn sits_alike(now: Clutch, was: Clutch) -> Bool {
  now.eggs.size == was.eggs.size and every i, egg in was.eggs {
    now.eggs[i].laid == egg.laid
      and now.eggs[i].life() == egg.life()
      and now.eggs[i].may_hatch_in(:parents) == egg.may_hatch_in(:parents)
      and every day: Int {
        (now.eggs[i].place_on(day) == :parents) == (egg.place_on(day) == :parents)
      }
  }
}

proof fn outlook_follows_days_at_home(before: Season, after: Season, was: Clutch, now: Clutch) {
  spec begun = was.eggs[0]
  spec older = entered_clutches(before, begun.id.pair, was.number, begun.today)
  spec older_now = entered_clutches(after, begun.id.pair, was.number, begun.today)

  require identical(after, Season { ..before, journeys: after.journeys })
  require is_replanned(now, was, after)
  require every egg in was.eggs { keeps_its_days_at_home(egg, after) }
  require every clutch in older {
    every egg in clutch.eggs { keeps_its_days_at_home(egg, after) }
  }

  claim outlook(after, now) == outlook(before, was)

  prove sits_alike(now, was)
  prove now.removed_on() == was.removed_on()
  prove older_now.size == older.size
  prove every i, clutch in older { is_replanned(older_now[i], clutch, after) }
  prove every i, clutch in older { sits_alike(older_now[i], clutch) }
  prove every i, clutch in older {
    older_now[i].may_hatch_at_home_from(begun.laid) == clutch.may_hatch_at_home_from(begun.laid)
  }

  prove every i, clutch in older { older_now[i].gone_on() == clutch.gone_on() }
  prove emptied_on(after, now) == emptied_on(before, was)
}

proof fn joining_keeps_replanned<T: Exact>(
  after: [T],
  eggs_after: fn(T) -> [Egg],
  before: [T],
  eggs_before: fn(T) -> [Egg],
  season: Season,
) {
  require after.size == before.size
  require every i, group in before {
    are_replanned(eggs_after(after[i]), eggs_before(group), season)
  }

  claim are_replanned(after.flat_map(eggs_after), before.flat_map(eggs_before), season)

  if before.size > 0 {
    spec rest = before.size - 1
    joining_keeps_replanned(after[..rest], eggs_after, before[..rest], eggs_before, season)
  }
}

// The pair's first `count` clutches, or as many of them as have been entered.
fn entered_clutches(season: Season, pair: Int, count: Size, today: Int) -> List<Clutch> {
  layings = season.pairs.get(pair)?.layings else return []
  List.filled_by(min(count, layings.size), number => {
    entered_clutch(season, pair, number, layings[number], today)
  })
}

fn entered_clutch(season: Season, pair: Int, clutch: Size, laying: Laying, today: Int) -> Clutch {
  proved require season.pairs.has(pair)
  claim is_as_entered(result, laying, season.species, may_still_lay(season, pair, clutch))
  claim is_numbered(result, season, pair, clutch, today)

  newest = laying.eggs.size - 1
  size = if season.pair(pair).is_done_with(clutch) { laying.eggs.size } else { laying.size() }
  eggs = List.filled_by(size, number => {
    id = EggId { pair, clutch, number }
    if laying.eggs.get(number) is some(entry) {
      Egg {
        ..projected_egg(season, id, entry.laid, today),
        is_projected: false,
        outcome: entry.outcome,
      }
    } else {
      wait = (number - newest) * season.species.days_between_eggs
      projected_egg(season, id, laying.eggs[newest].laid + wait, today)
    }
  })

  Clutch { number: clutch, is_projected: false, eggs }
}

fn projected_clutch(season: Season, pair: Int, clutch: Size, first_egg: Int, today: Int) -> Clutch {
  proved require 0 <= first_egg <= 200_000

  eggs = List.filled_by(season.species.clutch_size, number => {
    laid = first_egg + number * season.species.days_between_eggs
    projected_egg(season, EggId { pair, clutch, number }, laid, today)
  })

  Clutch { number: clutch, is_projected: true, eggs }
}

fn projected_egg(season: Season, id: EggId, laid: Size, today: Int) -> Egg {
  due = Span {
    first: laid + season.species.shortest_incubation,
    last: laid + season.species.longest_incubation,
  }

  Egg {
    id,
    laid,
    is_projected: true,
    due,
    journey: season.journey(id),
    outcome: :developing,
    today,
  }
}
