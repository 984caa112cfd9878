// The forms for a breeding pair, and for the laying dates of one of its clutches.
import time { Date }
import unicode
import ../rules/days { Day }
import ../rules/egg { EggId }
import ../rules/records { delete_clutch, delete_pair, enter_clutch, set_finished, unused_id }
import ../rules/season { Laying, Pair }
import ../rules/species { ClutchSize, largest_clutch }
import ../state/editor
import ../state/planner
import ../words
import ./parts { EnteredDate, FormDialog, FormFooter, Name }

pub view PairForm(id: Int?) {
  var shown = if id is some(known) { planner.saved.pair(known) } else { Pair { name: "" } }

  fn save(name: Name, is_finished: Bool = false) {
    editor.submit(season => {
      pair = id else unused_id(season.pairs)
      season.pairs.get_or_insert(pair, Pair { name }).name = unicode.trim(name)
      set_finished(edit season, pair, is_finished)
    })
  }

  <FormDialog title="Breeding pair">
    <form on.submit={save(form)}>
      <label class="whole">
        "Name" <input name="name" value={@shown.name} autocomplete="off"/>
      </label>
      if id is not none {
        <label class="whole">
          <input name="is_finished" type="checkbox" checked={@shown.is_finished}/>
          "Finished laying for this season"
        </label>
      }
      <FormFooter
        can_delete={id is not none}
        on.delete={if id is some(pair) { editor.submit(season => delete_pair(edit season, pair)) }}
      />
    </form>
  </FormDialog>
}

pub view ClutchForm(pair: Int, clutch: Size) {
  var birds = planner.saved.pair(pair)
  var size: ClutchSize? = @birds.layings.get(clutch)?.size() else planner.saved.species.clutch_size
  var dates = dates_to_show(@birds.layings.get(clutch))

  fn save() {
    count = @size else return editor.object("Enter how many eggs the clutch will have.")

    // This comes first, so that the egg is named wherever it is in the clutch.
    for number, date in @dates {
      egg = EggId { pair, clutch, number }
      if date is none and planner.saved.has_outcome(egg) {
        return editor.refuse(:would_lose_outcome(egg))
      }
    }

    days: List<Day> = @dates[..count].filter_map(date => date?.day_number())
    if days.is_empty() {
      return editor.object("Enter the day that the first egg was laid.")
    }

    if @dates[..days.size].has(none) {
      return editor.object("Only the last eggs can be left blank.")
    }

    editor.submit(season => enter_clutch(edit season, pair, clutch, days, count, planner.today))
  }

  <FormDialog title="{@birds.name}, clutch {clutch + 1}">
    <form on.submit={save()}>
      <label class="whole">
        "Eggs in the full clutch" <input inputmode="numeric" value={edit @size}/>
      </label>
      for number in 0..(@size else 0) {
        <label>
          "Egg {words.egg_code(EggId { pair, clutch, number })} was laid"
          <input type="date" value={edit @dates[number]}/>
        </label>
      }
      <p class="note">
        "Leave an egg blank until it’s laid. "
        "It’s projected, unless the pair has begun a later clutch or finished laying. "
        "If you correct a date, that egg’s moves up to today stay put, and later ones shift with it."
      </p>
      <FormFooter
        can_delete={clutch + 1 == @birds.layings.size}
        on.delete={editor.submit(season => delete_clutch(edit season, pair, clutch))}
      />
    </form>
  </FormDialog>
}

// There's a slot for every egg that a clutch could have, so that retyping its size loses no date.
fn dates_to_show(laying: Laying?) -> List<EnteredDate?> {
  days: List<Int> = if laying is some(known) {
    known.eggs.map(egg => egg.laid)
  } else {
    [planner.today]
  }

  List.filled_by(largest_clutch, number => Date.from_day_number(try days.get(number)))
}
