// Which form is open, and why it was last refused.
import ../rules/egg { Egg }
import ../rules/season { Season }
import ../rules/soundness { Refusal }
import ../words
import ./planner

// A form that has no id adds a new record.
pub type Form =
  | pair(id: Int?)
  | clutch(pair: Int, number: Size)
  | outcome(egg: Egg)
  | foster(id: Int?)
  | incubator(id: Int?)
  | pens
  | species
  | new_season

pub var current: Form? = none
pub var objection: Text? = none

// The season that the form's fields were filled in from.
var opened_on = planner.saved

pub fn open(form: Form) {
  (@current, @objection, @opened_on) = (form, none, planner.saved)
}

pub fn close() { @current = none }

pub fn object(reason: Str) { @objection = reason }

pub fn refuse(refusal: Refusal) { object(explain(refusal)) }

// Makes a change and closes the form, or else leaves it open and says why.
pub fn submit(change: fn(edit Season) fails Refusal) {
  var season = copy planner.saved
  {
    if @current is some(form) and is_outdated(form, @opened_on, season) { fail Refusal.gone }
    change(edit season)
    planner.enter(season)
    close()
  } catch refusal {
    refuse(refusal)
  }
}

// Whether the form's own record has changed, so that saving it would undo another tab's work. An
// id can be used again, so a pair is known by its name too.
fn is_outdated(form: Form, then: Season, now: Season) -> Bool {
  match form {
    :pair(some(id)) => is_other_pair(id, then, now) or now.is_finished(id) != then.is_finished(id)
    :clutch(id, number) => is_other_pair(id, then, now)
      or now.pair(id).layings.get(number) != then.pair(id).layings.get(number)
    :outcome(egg) =>
      is_other_pair(egg.id.pair, then, now) or now.entry(egg.id) != then.entry(egg.id)
    :foster(some(id)) => now.fosters.get(id) != then.fosters.get(id)
    :incubator(some(id)) => now.incubators.get(id) != then.incubators.get(id)
    :pens => now.pen_room != then.pen_room
    :species => now.species != then.species or now.laying_ends != then.laying_ends
    :pair(none) | :foster(none) | :incubator(none) | :new_season => false
  }
}

fn is_other_pair(id: Int, then: Season, now: Season) -> Bool {
  now.pairs.get(id)?.name != then.pair(id).name
}

fn explain(refusal: Refusal) -> Text {
  match refusal {
    :over_a_year => "A season’s dates have to be within a year of each other. Is the year right?"
    :out_of_order => "A pair’s eggs have to be entered in the order that they were laid."
    :same_name(name) => "The name “{name}” is already in use."
    :in_use(egg) => "{words.egg_name(planner.saved, egg)} has a spell here. Move it first."
    :outcome_out_of_reach => "That doesn’t fit the day on which the egg hatched or failed."
    :would_lose_outcome(egg) => {
      name = words.egg_name(planner.saved, egg)
      "{name} has a hatch or failure entered, which would be lost. Take that back first."
    }
    :outcome_after_today => "A hatch or failure can’t be entered for a day after today."
    :too_young_to_hatch(age) => {
      days = age.with_noun("day", "days")
      "An egg can’t hatch at {days} old, which is less than half the shortest incubation."
    }
    :gone | :unknown_place => "This has been changed in another tab. Cancel, and start again."
  }
}
