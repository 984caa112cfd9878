// The egg that's being looked at, and the day on which its bar would be cut.
import ../rules/egg { Egg, EggId }
import ../rules/suitability { suggested_fosters }
import ./planner

// The day is kept as an age, so that it follows a projected egg whose laying date shifts.
var chosen: (EggId, Int)? = none

pub live egg: Egg? = planner.eggs.first_where(it => it.id == @chosen?.0)

pub live day: Int? = if @egg is some(egg) and @chosen is some((_, age)) {
  egg.life().nearest(egg.laid + age)
} else {
  none
}

pub live suggested: List<Int> = if @egg is some(egg)
    and egg.outcome is :developing
    and @day is some(day) {
  suggested_fosters(planner.season, egg, day)
} else {
  []
}

// The day under the pointer, while that's over an egg's bar.
pub var pointed_day: Int? = none

pub fn select(egg: Egg, day: Int) {
  @chosen = (egg.id, egg.age_on(egg.life().nearest(day)))
  Window.scroll_into_view("chosen-day")
}

// Selects an egg from a list, whose button may be about to make way for the egg's panel.
pub fn go_to(id: EggId, day: Int) {
  select(planner.egg_by_id(id) else return, day)
  Window.focus("inspector")
}

pub fn clear() { @chosen = none }

pub fn step(days: Int) {
  if @egg is some(egg) and @day is some(day) { select(egg, day + days) }
}

pub fn point_at(day: Int?) { @pointed_day = day }
