// Which form is open, and why it was last refused.
import ../rules/egg { Egg }
import ../rules/season { Season }
import ../rules/soundness { Refusal }
import ../words
import ./planner

// A form that has no id adds a new record.
pub type Form =
  | pair(id: Int?)
  | clutch(pair: Int, number: Size)
  | outcome(egg: Egg)
  | foster(id: Int?)
  | incubator(id: Int?)
  | pens
  | species
  | new_season

pub var current: Form? = none
pub var objection: Text? = none

pub fn open(form: Form) { (@current, @objection) = (form, none) }

pub fn close() { @current = none }

pub fn object(reason: Str) { @objection = reason }

// Makes a change and closes the form, or else leaves it open and says why.
pub fn submit(change: fn(edit Season) fails Refusal) {
  var season = copy planner.saved
  {
    change(edit season)
    planner.enter(season)
    close()
  } catch refusal {
    object(explain(refusal))
  }
}

fn explain(refusal: Refusal) -> Text {
  match refusal {
    :over_a_year => "A season’s dates have to be within a year of each other. Is the year right?"
    :out_of_order => "A pair’s eggs have to be entered in the order that they were laid."
    :same_name(name) => "The name “{name}” is already in use."
    :in_use(egg) => "{words.egg_name(planner.saved, egg)} has a spell here. Move it first."
    :outcome_out_of_reach => "That doesn’t fit the day on which the egg hatched or failed."
    :gone | :unknown_place => "This has been changed in another tab."
  }
}
