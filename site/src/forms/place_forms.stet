// The forms for foster pairs, incubators and the rearing pens.
import time { Date }
import unicode
import ../rules/foster { Foster, typical_foster }
import ../rules/records { delete_place, unused_id }
import ../rules/season { Incubator, Room }
import ../rules/species { ClutchSize, Days }
import ../state/editor
import ../state/planner
import ./parts { EnteredDate, FormDialog, FormFooter, Name }

pub view FosterForm(id: Int?) {
  var shown = foster_to_show(id)

  fn save(
    name: Name,
    began: EnteredDate,
    ready_after: Days,
    gives_up_after: Days,
    room: ClutchSize,
  ) {
    if gives_up_after < ready_after {
      return editor.object("They can’t stop sitting before they’re ready.")
    }

    foster = Foster {
      name: unicode.trim(name),
      began_sitting: began.day_number(),
      ready_after,
      gives_up_after,
      room,
    }

    editor.submit(season => season.fosters[id else unused_id(season.fosters)] = foster)
  }

  <FormDialog title="Foster pair">
    <form on.submit={save(form)}>
      <label class="whole">
        "Name" <input name="name" value={@shown.name} autocomplete="off"/>
      </label>
      <label>
        "Began sitting"
        <input name="began" type="date" value={Date.from_day_number(@shown.began_sitting)}/>
      </label>
      <label>
        "Eggs the nest holds" <input name="room" inputmode="numeric" value={@shown.room}/>
      </label>
      <label>
        "Ready for a chick from day"
        <input name="ready_after" inputmode="numeric" value={@shown.ready_after}/>
      </label>
      <label>
        "Stops sitting after day"
        <input name="gives_up_after" inputmode="numeric" value={@shown.gives_up_after}/>
      </label>
      <p class="note">
        "The day that they began sitting is day 0. If they sit again, add them again under another name."
      </p>
      <FormFooter
        can_delete={id is not none}
        on.delete={
          if id is some(foster) {
            editor.submit(season => delete_place(edit season, :foster(foster), planner.today))
          }
        }
      />
    </form>
  </FormDialog>
}

// A new pair starts with the timings of the last one, since they're usually of one species.
fn foster_to_show(id: Int?) -> Foster {
  if id is some(known) { return planner.saved.foster(known) }
  last = planner.saved.fosters.values().last() else typical_foster(planner.saved.species)
  Foster { ..last, name: "", began_sitting: planner.today }
}

pub view IncubatorForm(id: Int?) {
  var shown = if id is some(known) {
    planner.saved.incubator(known)
  } else {
    Incubator { name: "", room: 4 }
  }

  fn save(name: Name, room: Room) {
    incubator = Incubator { name: unicode.trim(name), room }
    editor.submit(season => season.incubators[id else unused_id(season.incubators)] = incubator)
  }

  <FormDialog title="Incubator">
    <form on.submit={save(form)}>
      <label>"Name" <input name="name" value={@shown.name} autocomplete="off"/></label>
      <label>"Eggs it holds" <input name="room" inputmode="numeric" value={@shown.room}/></label>
      <FormFooter
        can_delete={id is not none}
        on.delete={
          if id is some(known) {
            editor.submit(season => delete_place(edit season, :incubator(known), planner.today))
          }
        }
      />
    </form>
  </FormDialog>
}

pub view PensForm() {
  fn save(room: Room) { editor.submit(season => season.pen_room = room) }

  <FormDialog title="Rearing pens">
    <form on.submit={save(form)}>
      <label class="whole">
        "Chicks they hold in all"
        <input name="room" inputmode="numeric" value={planner.saved.pen_room}/>
      </label>
      <p class="note">
        "A chick needs a pen if it hatches in an incubator. Parents and fosters rear their own."
      </p>
      <FormFooter/>
    </form>
  </FormDialog>
}
