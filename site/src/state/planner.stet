// The season that's on the screen, and all that follows from it.
import json
import locale
import storage
import extra/undo { History }
import ../rules/calendar_eggs { all_eggs }
import ../rules/egg { Egg, EggId }
import ../rules/example { example_season }
import ../rules/journey { Place }
import ../rules/moves { Move, moved, with_clutch_removed }
import ../rules/problems { find_problems }
import ../rules/proposal { Proposal }
import ../rules/records { mark_egg, set_finished }
import ../rules/season { DaysAhead, Mark, Season }
import ../rules/soundness { Verified, read_season }
import ../rules/swaps { Swap, swapped }
import ./drag

pub var today = local_day()

var example = example_season(local_day())

live store = storage.slot(
  "season",
  @example,
  from_text: read_season,
  area: :unsent,
  shows_notice: false,
  on.outside_change: forget_own_changes(),
)

pub live saved = @store.value

// Whatever a handler has saved will open again after a reload. Only a sound season does.
tested claim read_season(json.encode(@saved)) == @saved

pub live is_untouched = @saved == @example
pub live has_save_failed = @store.has_failed
pub live is_unreadable = @store.is_unreadable

var history = History<Season>.new(max_steps: 200)

// What the page shows, which includes a drag that's under way.
pub live season = match drag.current {
  some(held) => moved(@saved, held.egg, :shift(held.from, held.to), @today)
  none => @saved
}

pub live eggs = all_eggs(@season, @today)
pub live problems = find_problems(@season, @eggs)
pub live can_undo = @history.can_undo()
pub live can_redo = @history.can_redo()

pub fn egg_by_id(id: EggId) -> Egg? { @eggs.first_where(it => it.id == id) }

// Takes a season whose records have been changed.
pub fn enter(changed: Verified) { keep(changed.season) }

pub fn move(egg: EggId, how: Move) { keep(moved(@saved, egg, how, @today)) }

pub fn swap(chosen: Swap) { keep(swapped(@saved, chosen, @today)) }

pub fn remove_clutch(member: EggId, day: Int, place: Place) {
  keep(with_clutch_removed(@saved, member, day, place, @today))
}

pub fn finish_laying(pair: Int) {
  var changed = copy @saved
  set_finished(edit changed, pair, true) catch _ { panic("there's no such pair") }
  keep(changed)
}

pub fn mark(egg: EggId, chosen: Mark?) {
  var changed = copy @saved
  mark_egg(edit changed, egg, chosen)
  keep(changed)
}

pub fn set_days_ahead(days_ahead: DaysAhead) { keep(Season { ..@saved, days_ahead }) }

pub fn accept(proposal: Proposal) { keep(proposal.accepted) }

pub fn undo_change() {
  var earlier = copy @saved
  if @history.undo(edit earlier) { save(earlier) }
}

pub fn redo_change() {
  var later = copy @saved
  if @history.redo(edit later) { save(later) }
}

// Makes a change as one step that can be undone.
fn keep(changed: Season) {
  if changed == @saved { return drag.cancel() }
  @history.record(@saved)
  save(changed)
}

fn save(changed: Season) {
  @store.set(changed)
  drag.cancel()
}

// Undoing past another tab's change would erase it.
fn forget_own_changes() {
  @history.clear()
  drag.cancel()
}

// The page may be left open in a hatchery for weeks.
task follow_the_date {
  loop {
    await sleep(1m)
    @today = local_day()
  }
}

fn local_day() -> Int {
  locale.local_date(Clock.now())?.day_number() else panic("the clock is outside the calendar")
}
