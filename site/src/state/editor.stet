// Which form is open, and what it has to say before it can be saved.
import ../rules/dates { Dated, farthest_unasked, new_dates }
import ../rules/egg { Egg }
import ../rules/records { next_season }
import ../rules/season { Season }
import ../rules/soundness { Refusal, verify_change }
import ../words
import ./planner
import ./selection

// A form that has no id adds a new record.
pub type Form =
  | pair(id: Int?)
  | clutch(pair: Int, number: Size)
  | outcome(egg: Egg)
  | foster(id: Int?)
  | incubator(id: Int?)
  | pens
  | species
  | new_season

pub var current: Form? = none

// Why the form was last refused, or the question that it's asking.
pub var objection: Text? = none

pub live save_label: Str = if @current is some(:new_season) { "Start the season" } else { "Save" }

// The season that the form's fields were filled in from.
var opened_on = planner.saved

// The dates that the form had when it last asked whether they were right.
var asked_about: List<Dated> = []

pub fn open(form: Form) {
  (@current, @objection, @opened_on, @asked_about) = (form, none, planner.saved, [])
}

pub fn close() { @current = none }

pub fn object(reason: Str) { @objection = reason }

pub fn refuse(refusal: Refusal) { object(explain(refusal, planner.saved)) }

// Makes a change and closes the form, or else leaves it open and says why.
pub fn submit(change: fn(edit Season) fails Refusal) { _ = submit_from(planner.saved, change) }

// The same, but the change is made to a season with no eggs and no dates, which replaces this one.
pub fn submit_new_season(keeps_pairs: Bool, change: fn(edit Season) fails Refusal) {
  if submit_from(next_season(planner.saved, keeps_pairs), change) { selection.clear() }
}

// Returns whether it saved.
fn submit_from(start: Season, change: fn(edit Season) fails Refusal) -> Bool {
  var season = copy start
  {
    if @current is some(form) and is_outdated(form, @opened_on, planner.saved) { fail Refusal.gone }
    change(edit season)

    // Any refusal comes before the question.
    sound = verify_change(start, season)
    entered = new_dates(start, season)
    if is_in_doubt(entered) {
      ask_about(entered, season)
      return false
    }

    planner.enter(sound)
    close()
    true
  } catch refusal {
    object(explain(refusal, season))
    false
  }
}

// One of these dates is far from today, and the form hasn't just asked about the same ones.
fn is_in_doubt(entered: [Dated]) -> Bool {
  entered != @asked_about and entered.any(date => date.is_far_from(planner.today))
}

fn ask_about(entered: [Dated], season: Season) {
  far = entered.filter(date => date.is_far_from(planner.today))
  named = far.map(date => words.date_and_occasion(season, date)).join(" and ")
  verb = if far.size == 1 { "is" } else { "are" }
  object(
    "{named} {verb} more than {farthest_unasked} days from today. "
      + "Is that right? If so, press {@save_label} again."
  )

  @asked_about = entered
}

// Whether the form's own record has changed, so that saving it would undo another tab's work. An
// id can be used again, so a pair is known by its name too.
fn is_outdated(form: Form, then: Season, now: Season) -> Bool {
  match form {
    :pair(some(id)) => is_other_pair(id, then, now) or now.is_finished(id) != then.is_finished(id)
    :clutch(id, number) => is_other_pair(id, then, now)
      or now.pair(id).layings.get(number) != then.pair(id).layings.get(number)
    :outcome(egg) =>
      is_other_pair(egg.id.pair, then, now) or now.entry(egg.id) != then.entry(egg.id)
    :foster(some(id)) => now.fosters.get(id) != then.fosters.get(id)
    :incubator(some(id)) => now.incubators.get(id) != then.incubators.get(id)
    :pens => now.pen_room != then.pen_room
    :species => now.species != then.species or now.laying_ends != then.laying_ends
    :pair(none) | :foster(none) | :incubator(none) | :new_season => false
  }
}

fn is_other_pair(id: Int, then: Season, now: Season) -> Bool {
  now.pairs.get(id)?.name != then.pair(id).name
}

fn explain(refusal: Refusal, season: Season) -> Text {
  match refusal {
    :over_a_year(earliest, latest) => {
      first = words.date_and_occasion(season, earliest)
      last = words.date_and_occasion(season, latest)
      "A season’s dates have to be within a year of each other. "
        + "The earliest is {first}, and the latest is {last}. Is the year right?"
    }
    :out_of_order => "A pair’s eggs have to be entered in the order that they were laid."
    :same_name(name) => "The name “{name}” is already in use."
    :in_use(egg) => "{words.egg_name(season, egg)} has a spell here. Move it first."
    :outcome_out_of_reach => "That doesn’t fit the day on which the egg hatched or failed."
    :would_lose_outcome(egg) => {
      name = words.egg_name(season, egg)
      "{name} has a hatch or failure entered, which would be lost. Take that back first."
    }
    :outcome_after_today => "A hatch or failure can’t be entered for a day after today."
    :too_young_to_hatch(age) => {
      days = age.with_noun("day", "days")
      "An egg can’t hatch at {days} old, which is less than half the shortest incubation."
    }
    :gone | :unknown_place => "This has been changed in another tab. Cancel, and start again."
  }
}
