// The season that's on the screen, and all that follows from it.
import locale
import extra/undo { History }
import ../rules/egg { EggId }
import ../rules/example { example_season }
import ../rules/journey { Place }
import ../rules/moves { Move, moved, with_clutch_removed }
import ../rules/problems { find_problems }
import ../rules/projection { all_eggs }
import ../rules/season { Season }

pub var today = local_day()

pub var season = example_season(local_day())
var history = History<Season>.new(max_steps: 200)

pub live eggs = all_eggs(@season)
pub live problems = find_problems(@season, @eggs)
pub live can_undo = @history.can_undo()
pub live can_redo = @history.can_redo()

pub fn move(egg: EggId, how: Move) { keep(moved(@season, egg, how)) }

pub fn remove_clutch(member: EggId, day: Int, place: Place) {
  keep(with_clutch_removed(@season, member, day, place))
}

pub fn undo_change() { @history.undo(edit @season) }

pub fn redo_change() { @history.redo(edit @season) }

fn keep(changed: Season) {
  if changed == @season { return }
  @history.record(@season)
  @season = changed
}

// The page may be left open in a hatchery for weeks.
task follow_the_date {
  loop {
    await sleep(1m)
    @today = local_day()
  }
}

fn local_day() -> Int {
  locale.local_date(Clock.now())?.day_number() else panic("the clock is outside the calendar")
}
