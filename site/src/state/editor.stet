// Which form is open, and why it was last refused.
import ../rules/dates { Dated, farthest_unasked, new_dates }
import ../rules/egg { Egg }
import ../rules/season { Season }
import ../rules/soundness { Refusal, verify_change }
import ../words
import ./planner

// A form that has no id adds a new record.
pub type Form =
  | pair(id: Int?)
  | clutch(pair: Int, number: Size)
  | outcome(egg: Egg)
  | foster(id: Int?)
  | incubator(id: Int?)
  | pens
  | species
  | new_season

pub var current: Form? = none
pub var objection: Text? = none

// The season that the form's fields were filled in from.
var opened_on = planner.saved

// The dates that the form had when it last asked whether they were right.
var asked_about: List<Dated> = []

pub fn open(form: Form) {
  (@current, @objection, @opened_on, @asked_about) = (form, none, planner.saved, [])
}

pub fn close() { @current = none }

pub fn object(reason: Str) { @objection = reason }

pub fn refuse(refusal: Refusal) { object(explain(refusal, planner.saved)) }

// Makes a change and closes the form, or else leaves it open and says why.
pub fn submit(change: fn(edit Season) fails Refusal) {
  var season = copy planner.saved
  {
    if @current is some(form) and is_outdated(form, @opened_on, season) { fail Refusal.gone }
    change(edit season)

    // Any refusal comes before the question.
    verify_change(planner.saved, season)
    if asks_about_dates(season) { return }
    planner.enter(season)
    close()
  } catch refusal {
    object(explain(refusal, season))
  }
}

// Asks whether the dates that are far from today are right, unless the form has just asked that.
fn asks_about_dates(changed: Season) -> Bool {
  // A new season's date has been typed afresh, even if the last season had it too.
  is_new_season = @current is some(:new_season)
  before = if is_new_season { Season { species: changed.species } } else { planner.saved }
  entered = new_dates(before, changed)
  far = entered.filter(date => date.is_far_from(planner.today))
  if far.is_empty() or entered == @asked_about { return false }

  named = far.map(date => words.date_and_occasion(changed, date)).join(" and ")
  verb = if far.size == 1 { "is" } else { "are" }
  button = if is_new_season { "Start the season" } else { "Save" }
  object(
    "{named} {verb} more than {farthest_unasked} days from today. "
      + "Is that right? If so, press {button} again."
  )

  @asked_about = entered
  true
}

// Whether the form's own record has changed, so that saving it would undo another tab's work. An
// id can be used again, so a pair is known by its name too.
fn is_outdated(form: Form, then: Season, now: Season) -> Bool {
  match form {
    :pair(some(id)) => is_other_pair(id, then, now) or now.is_finished(id) != then.is_finished(id)
    :clutch(id, number) => is_other_pair(id, then, now)
      or now.pair(id).layings.get(number) != then.pair(id).layings.get(number)
    :outcome(egg) =>
      is_other_pair(egg.id.pair, then, now) or now.entry(egg.id) != then.entry(egg.id)
    :foster(some(id)) => now.fosters.get(id) != then.fosters.get(id)
    :incubator(some(id)) => now.incubators.get(id) != then.incubators.get(id)
    :pens => now.pen_room != then.pen_room
    :species => now.species != then.species or now.laying_ends != then.laying_ends
    :pair(none) | :foster(none) | :incubator(none) | :new_season => false
  }
}

fn is_other_pair(id: Int, then: Season, now: Season) -> Bool {
  now.pairs.get(id)?.name != then.pair(id).name
}

fn explain(refusal: Refusal, season: Season) -> Text {
  match refusal {
    :over_a_year(earliest, latest) => {
      first = words.date_and_occasion(season, earliest)
      last = words.date_and_occasion(season, latest)
      "A season’s dates have to be within a year of each other. "
        + "The earliest is {first}, and the latest is {last}. Is the year right?"
    }
    :out_of_order => "A pair’s eggs have to be entered in the order that they were laid."
    :same_name(name) => "The name “{name}” is already in use."
    :in_use(egg) => "{words.egg_name(season, egg)} has a spell here. Move it first."
    :outcome_out_of_reach => "That doesn’t fit the day on which the egg hatched or failed."
    :would_lose_outcome(egg) => {
      name = words.egg_name(season, egg)
      "{name} has a hatch or failure entered, which would be lost. Take that back first."
    }
    :outcome_after_today => "A hatch or failure can’t be entered for a day after today."
    :too_young_to_hatch(age) => {
      days = age.with_noun("day", "days")
      "An egg can’t hatch at {days} old, which is less than half the shortest incubation."
    }
    :gone | :unknown_place => "This has been changed in another tab. Cancel, and start again."
  }
}
