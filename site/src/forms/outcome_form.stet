// The form for the day that an egg hatched or failed.
import time { Date }
import ../rules/egg { Age, Egg, Outcome, oldest_age }
import ../rules/records { enter_outcome }
import ../state/editor
import ../state/planner
import ../words
import ./parts { EnteredDate, FormDialog, FormFooter }

type Ending = hatched | failed

pub view OutcomeForm(egg: Egg) {
  var name = words.egg_name(planner.saved, egg.id)
  var day = if egg.outcome is :developing {
    egg.life().nearest(planner.today)
  } else {
    egg.life().last
  }

  fn enter(outcome: Outcome) {
    editor.submit(season => enter_outcome(edit season, egg.id, outcome, planner.today))
  }

  fn save(ending: Ending, date: EnteredDate) {
    age = Age.of(egg.age_on(date.day_number())) else return editor.object(
      "Enter a day up to {oldest_age} days after it was {words.laying(egg)}."
    )

    enter(if ending is :hatched { :hatched(age) } else { :failed(age) })
  }

  <FormDialog title="What became of {@name}?">
    <form on.submit={save(form)}>
      <label>
        "Outcome"
        <select name="ending" value={if egg.outcome is :failed(_) { "failed" } else { "hatched" }}>
          <option value="hatched">"It hatched"</option>
          <option value="failed">"It failed"</option>
        </select>
      </label>
      <label>"Day" <input name="date" type="date" value={Date.from_day_number(@day)}/></label>
      <p class="note">"Its bar will end on that day."</p>
      <FormFooter
        can_delete={egg.outcome is not :developing}
        delete="It’s still an egg"
        on.delete={enter(:developing)}
      />
    </form>
  </FormDialog>
}
