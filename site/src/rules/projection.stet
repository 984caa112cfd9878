// Works out each pair's clutches: those that were entered, and those that removals lead to.
import ./clutch { Clutch }
import ./days { Span }
import ./egg { Egg, EggId, oldest_age }
import ./season { LaidEgg, Laying, Season }
import ./species { Species }

// These loose bounds are only for proving that no date overflows, and no rule depends on them.
// A laying is entered by day 84,005, and a clutch's last egg comes up to 19 gaps of 45 days after
// its first. With 120 days of incubation, and 150 for a late egg, that's all over by this day.
const entered_eggs_end = 100_000

// A projected clutch is due this soon after the one before. That one's nest is empty within 151
// days, and then come up to 120 to lay again, 19 gaps of 45, and 120 of incubation.
const longest_cycle = 2000

// A species lays no more clutches than this, as `Clutches` says.
const most_cycles = 8
const projected_eggs_end = entered_eggs_end + most_cycles * longest_cycle

// What a pair does after a clutch.
pub type Outlook = lays_again(day: Int) | keeps_sitting | has_laid_enough | too_late | finished

pub fn outlook(season: Season, clutch: Clutch) -> Outlook {
  claim (result is :finished) == season.is_finished(clutch.eggs[0].id.pair)
  claim result is :finished or match emptied_on(season, clutch) {
    none => result is :keeps_sitting
    some(removed) => {
      spec next = removed + season.species.days_to_lay_again
      spec may_lay = clutch.number + 2 <= season.species.most_clutches
        and (if season.laying_ends is some(end) { next <= end })
      if result is :lays_again(day) { may_lay and day == next } else { not may_lay }
    }
  }

  // A pair is never expected to lay while it still has an egg of this clutch to sit on.
  claim if result is :lays_again(next) {
    every egg in clutch.eggs {
      every day: Int { day < next or egg.place_on(day) != :parents }
    }
  }

  // Nor does it begin a clutch before it has finished this one.
  claim if result is :lays_again(next) {
    every egg in clutch.eggs { egg.laid < next }
  }

  if season.is_finished(clutch.eggs[0].id.pair) { return :finished }
  removed = emptied_on(season, clutch) else return :keeps_sitting
  if clutch.number + 1 >= season.species.most_clutches { return :has_laid_enough }
  first_egg = removed + season.species.days_to_lay_again
  if season.laying_ends is some(end) and first_egg > end { return :too_late }
  :lays_again(first_egg)
}

// None of the clutch's eggs is under the parents on `day` or later.
internal spec fn is_away_from(clutch: Clutch, day: Int) -> Bool {
  every egg in clutch.eggs {
    every later: Int { later < day or egg.place_on(later) != :parents }
  }
}

// None of the clutch's eggs that last until `day` may hatch under the parents.
spec fn gives_no_chick_from(clutch: Clutch, day: Int) -> Bool {
  every egg in clutch.eggs { egg.life().last < day or not egg.may_hatch_in(:parents) }
}

// The day from which the parents' nest stays empty. An egg of an earlier clutch can be given back
// to them, so one that's still in its shell when this clutch begins has to be gone too.
internal inline fn emptied_on(season: Season, clutch: Clutch) -> Int? {
  spec begun = clutch.eggs[0]
  spec before = entered_clutches(season, begun.id.pair, clutch.number, begun.today)
  claim (result is not none)
    == (clutch.removed_on() is not none
      and every earlier in before { gives_no_chick_from(earlier, begun.laid) })

  // It's the first day, from the clutch's own removal on, on which the older eggs are gone too.
  claim if result is some(day) {
    clutch.removed_on() is some(removed)
      and removed <= day
      and (every earlier in before { is_away_from(earlier, day) })
      and (day == removed or any earlier in before {
        any egg in earlier.eggs { egg.laid == day or egg.place_on(day - 1) == :parents }
      })
  }

  // An older egg never puts it off far enough for a date to overflow. The clutch's own eggs are
  // gone by the day after their bars stop.
  claim if result is some(day) {
    day <= entered_eggs_end or any egg in clutch.eggs { day <= egg.due.last + oldest_age + 1 }
  }

  first = clutch.eggs[0]
  own = try clutch.removed_on()
  older = entered_clutches(season, first.id.pair, clutch.number, first.today)
  if older.any(earlier => earlier.may_hatch_at_home_from(first.laid)) { return none }
  max(own, older.map(earlier => earlier.gone_on()).max() else own)
}

internal spec fn is_dated_by(egg: Egg, entry: LaidEgg, species: Species) -> Bool {
  egg.laid == entry.laid
    and egg.due.first == entry.laid + species.shortest_incubation
    and egg.due.last == entry.laid + species.longest_incubation
}

// An egg is in its shell until its hatch or failure. If neither has been entered, that's through
// its due dates, and through today until it's 150 days old.
spec fn is_in_shell(entry: LaidEgg, species: Species, today: Int, day: Int) -> Bool {
  spec age = day - entry.laid
  age >= 0 and match entry.outcome {
    :hatched(end) | :failed(end) => age <= end
    :developing => age <= species.longest_incubation or (day <= today and age <= 150)
  }
}

// An egg hatches on those of its due dates that haven't passed. Once they're over it's still whole,
// and can only hatch today, or at 150 days old if it's older than that.
spec fn may_hatch(entry: LaidEgg, species: Species, today: Int, day: Int) -> Bool {
  spec (age, age_today) = (day - entry.laid, today - entry.laid)
  match entry.outcome {
    :hatched(end) => age == end
    :failed(_) => false
    :developing if age_today > species.longest_incubation => age == min(age_today, 150)
    :developing => today <= day and species.shortest_incubation <= age <= species.longest_incubation
  }
}

// The egg's hatching window is just the days on which it may hatch.
internal spec fn has_its_window(egg: Egg, season: Season, today: Int) -> Bool {
  season.entry(egg.id) is some(entry) and every day: Int {
    (egg.hatching_window() is some(window) and window.has(day))
      == may_hatch(entry, season.species, today, day)
  }
}

// The egg has a place on just the days that it's in its shell, and it's the one that was planned.
internal spec fn is_placed(egg: Egg, season: Season, today: Int) -> Bool {
  season.entry(egg.id) is some(entry) and every day: Int {
    if is_in_shell(entry, season.species, today, day) {
      egg.place_on(day) == season.journey(egg.id).place_at(day - entry.laid)
    } else {
      egg.place_on(day) is none
    }
  }
}

// The egg is expected on `day`, and is due by the species' timings.
spec fn is_expected_on(egg: Egg, day: Int, species: Species) -> Bool {
  egg.is_projected
    and egg.outcome is :developing
    and egg.laid == day
    and egg.due.first == day + species.shortest_incubation
    and egg.due.last == day + species.longest_incubation
}

// The entered eggs come first. If the clutch is still open, the awaited ones follow the newest at
// the species' pace.
spec fn is_as_entered(clutch: Clutch, laying: Laying, species: Species, is_open: Bool) -> Bool {
  spec newest = laying.eggs.size - 1
  not clutch.is_projected
    and clutch.eggs.size == laying.eggs.size + (if is_open { laying.awaited } else { 0 })
    and every number, egg in clutch.eggs {
      if laying.eggs.get(number) is some(entry) {
        is_dated_by(egg, entry, species) and not egg.is_projected and egg.outcome == entry.outcome
      } else {
        spec wait = (number - newest) * species.days_between_eggs
        is_expected_on(egg, laying.eggs[newest].laid + wait, species)
      }
    }
}

// A full clutch, whose first egg comes on the day that the pair lays again after `previous`.
internal spec fn is_projected_after(clutch: Clutch, previous: Clutch, season: Season) -> Bool {
  outlook(season, previous) is :lays_again(day)
    and clutch.is_projected
    and clutch.eggs.size == season.species.clutch_size
    and every number, egg in clutch.eggs {
      is_expected_on(egg, day + number * season.species.days_between_eggs, season.species)
    }
}

// The clutch and its eggs are named by their positions, and each egg has the plan for its name.
internal spec fn is_numbered(
  clutch: Clutch,
  season: Season,
  pair: Int,
  position: Int,
  today: Int,
) -> Bool {
  clutch.number == position and every number, egg in clutch.eggs {
    (egg.id.pair, egg.id.clutch, egg.id.number) == (pair, position, number)
      and egg.journey == season.journey(egg.id)
      and egg.today == today
  }
}

internal spec fn layings_of(season: Season, pair: Int) -> [Laying] {
  if season.pairs.get(pair) is some(birds) { birds.layings } else { [] }
}

// A pair adds no egg to a clutch once it has finished laying, or has begun a later one.
spec fn may_still_lay(season: Season, pair: Int, clutch: Int) -> Bool {
  season.pairs.get(pair) is some(birds)
    and not birds.is_finished
    and birds.layings.get(clutch + 1) is none
}

// A pair's entered clutches, and then its projected ones.
pub fn clutches(season: Season, pair: Int, today: Int) -> List<Clutch> {
  spec entries = layings_of(season, pair)

  // There's a clutch for each one that was entered, and then one after each removal, until the pair
  // doesn't lay again. A pair that hasn't laid has none.
  claim result.size >= entries.size and result.is_empty() == entries.is_empty()
  claim every i, clutch in result { is_numbered(clutch, season, pair, i, today) }
  claim every i, laying in entries {
    is_as_entered(result[i], laying, season.species, may_still_lay(season, pair, i))
  }

  claim every i in entries.size..result.size {
    is_projected_after(result[i], result[i - 1], season)
  }

  claim if result.last() is some(last) { outlook(season, last) is not :lays_again(_) }
  claim result.size <= max(entries.size, season.species.most_clutches)

  // No egg is expected that can't come any more.
  claim every i, clutch in result {
    every egg in clutch.eggs { not egg.is_projected or may_still_lay(season, pair, i) }
  }

  claim never panics
  claim terminates

  claim every id: EggId {
    if id.pair == pair and season.entry(id) is not none {
      result.get(id.clutch) is some(clutch)
        and clutch.eggs.get(id.number) is some(egg)
        and egg.id == id
        and is_placed(egg, season, today)
        and has_its_window(egg, season, today)
    }
  }

  layings = season.pairs.get(pair)?.layings else return []
  entered = entered_clutches(season, pair, layings.size, today)
  entered + clutches_after(season, pair, entered.last() else return [], today)
}

// The pair's first `count` clutches, or as many of them as have been entered.
internal fn entered_clutches(season: Season, pair: Int, count: Size, today: Int) -> List<Clutch> {
  layings = season.pairs.get(pair)?.layings else return []
  List.filled_by(min(count, layings.size), number => {
    entered_clutch(season, pair, number, layings[number], today)
  })
}

fn entered_clutch(season: Season, pair: Int, clutch: Size, laying: Laying, today: Int) -> Clutch {
  proved require season.pairs.has(pair)
  claim is_as_entered(result, laying, season.species, may_still_lay(season, pair, clutch))
  claim is_numbered(result, season, pair, clutch, today)

  newest = laying.eggs.size - 1
  size = if season.pair(pair).is_done_with(clutch) { laying.eggs.size } else { laying.size() }
  eggs = List.filled_by(size, number => {
    id = EggId { pair, clutch, number }
    if laying.eggs.get(number) is some(entry) {
      laid_egg(season, id, entry, today)
    } else {
      wait = (number - newest) * season.species.days_between_eggs
      projected_egg(season, id, laying.eggs[newest].laid + wait, today)
    }
  })

  Clutch { number: clutch, is_projected: false, eggs }
}

spec fn is_due_by(clutch: Clutch, day: Int) -> Bool {
  every egg in clutch.eggs { egg.due.last <= day }
}

// The clutches that follow `latest`, each projected from the removal of the one before.
fn clutches_after(season: Season, pair: Int, latest: Clutch, today: Int) -> List<Clutch> {
  proved require is_due_by(latest, entered_eggs_end)
  claim every i, clutch in result {
    is_numbered(clutch, season, pair, latest.number + 1 + i, today)
      and is_projected_after(clutch, result.get(i - 1) else latest, season)
  }

  claim outlook(season, result.last() else latest) is not :lays_again(_)
  claim result.is_empty() or latest.number + result.size < season.species.most_clutches

  var found = List<Clutch>()
  while outlook(season, found.last() else latest) is :lays_again(day) {
    invariant found.size <= most_cycles
      and is_due_by(found.last() else latest, entered_eggs_end + longest_cycle * found.size)

    found.push(projected_clutch(season, pair, latest.number + 1 + found.size, day, today))
  }

  found
}

fn projected_clutch(season: Season, pair: Int, clutch: Size, first_egg: Int, today: Int) -> Clutch {
  proved require 0 <= first_egg <= projected_eggs_end

  eggs = List.filled_by(season.species.clutch_size, number => {
    laid = first_egg + number * season.species.days_between_eggs
    projected_egg(season, EggId { pair, clutch, number }, laid, today)
  })

  Clutch { number: clutch, is_projected: true, eggs }
}

fn laid_egg(season: Season, id: EggId, entry: LaidEgg, today: Int) -> Egg {
  Egg {
    id,
    laid: entry.laid,
    is_projected: false,
    due: due_dates(season.species, entry.laid),
    journey: season.journey(id),
    outcome: entry.outcome,
    today,
  }
}

fn projected_egg(season: Season, id: EggId, laid: Size, today: Int) -> Egg {
  Egg {
    id,
    laid,
    is_projected: true,
    due: due_dates(season.species, laid),
    journey: season.journey(id),
    outcome: :developing,
    today,
  }
}

fn due_dates(species: Species, laid: Size) -> Span {
  Span { first: laid + species.shortest_incubation, last: laid + species.longest_incubation }
}

// Whichever clutch an egg is from, the pair isn't expected to lay while it has that egg to sit on,
// nor once it may have hatched it, unless it has been seen to lay since.
pub proof fn no_pair_lays_while_sitting(season: Season, pair: Int, today: Int, position: Size) {
  spec (all, entries) = (clutches(season, pair, today), layings_of(season, pair))
  claim if entries.size <= position < all.size {
    every earlier in all[..position] {
      is_away_from(earlier, all[position].eggs[0].laid - season.species.days_to_lay_again)
        and gives_no_chick_from(earlier, entries[entries.size - 1].eggs[0].laid)
    }
  }

  decreases position

  if 0 < entries.size <= position and position < all.size {
    spec latest = all[position - 1]
    spec emptied = all[position].eggs[0].laid - season.species.days_to_lay_again
    spec begun = entries[entries.size - 1].eggs[0].laid
    prove is_projected_after(all[position], latest, season)
    prove emptied_on(season, latest) == emptied
    prove is_away_from(latest, emptied) and gives_no_chick_from(latest, begun)
    if entries.size == position {
      prove is_numbered(latest, season, pair, position - 1, today)
      prove latest.eggs[0].laid == begun
      prove all[..position - 1] == entered_clutches(season, pair, position - 1, today)
      prove every earlier in all[..position - 1] {
        is_away_from(earlier, emptied) and gives_no_chick_from(earlier, begun)
      }
    } else {
      no_pair_lays_while_sitting(season, pair, today, position - 1)
      prove latest.eggs[0].laid <= emptied
      prove every earlier in all[..position - 1] {
        is_away_from(earlier, emptied) and gives_no_chick_from(earlier, begun)
      }
    }
  }
}
