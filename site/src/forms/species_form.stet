// The form for the species' timings, which also starts a new season.
import time { Date }
import unicode
import ../rules/season { Season }
import ../rules/species { Species, presets }
import ../state/editor
import ../state/planner
import ./parts { EnteredDate, FormDialog, FormFooter }

pub view SpeciesForm(is_new_season: Bool) {
  var species = planner.saved.species
  var laying_ends = if is_new_season {
    none
  } else {
    planner.saved.laying_ends.map(day => Date.from_day_number(day))
  }

  fn save(timings: Species, last_day: EnteredDate?, keeps_pairs: Bool = false) {
    name = unicode.trim(timings.name)
    if name.is_empty() { return editor.object("Enter the species’ name.") }
    named = Species { ..timings, name }
    if is_new_season {
      editor.submit_new_season(keeps_pairs, season => set_timings(edit season, named, last_day))
    } else {
      editor.submit(season => set_timings(edit season, named, last_day))
    }
  }

  <FormDialog title={if is_new_season { "A new season" } else { "The species’ timings" }}>
    <form on.submit={save(form)}>
      <TimingFields current={@species}/>
      <label>
        "No clutch begins after (optional)"
        <input name="last_day" type="date" value={@laying_ends}/>
      </label>
      if is_new_season {
        <label class="whole">
          <input name="keeps_pairs" type="checkbox"/>"Keep the breeding pairs, incubators and pens"
        </label>
        <p class="note">
          "This replaces the season that’s open. To keep that one, download it first."
        </p>
      }
      <FormFooter/>
    </form>
  </FormDialog>
}

fn set_timings(edit season: Season, species: Species, last_day: EnteredDate?) {
  season.species = species
  season.laying_ends = if last_day is some(date) { date.day_number() } else { none }
}

view TimingFields(current: Species) {
  var preset: Int? = none

  live shown = if @preset is some(index) { presets[index] } else { current }

  <label>
    "Start from rough figures for"
    <select value={edit @preset}>
      <option value="">"Choose a bird"</option>
      for index, species in presets key index { <option value={index}>{species.name}</option> }
    </select>
  </label>

  // The key makes a preset replace whatever has been typed.
  <Figures species={@shown} key={@preset else -1}/>
}

view Figures(species: Species) {
  <label>"Species" <input name="name" value={species.name} autocomplete="off"/></label>
  <Figure
    label="Shortest incubation, in days"
    name="shortest_incubation"
    value={species.shortest_incubation}
  />
  <Figure
    label="Longest incubation, in days"
    name="longest_incubation"
    value={species.longest_incubation}
  />
  <Figure label="Eggs in a clutch" name="clutch_size" value={species.clutch_size}/>
  <Figure
    label="Days from one egg to the next"
    name="days_between_eggs"
    value={species.days_between_eggs}
  />
  <Figure
    label="Days from removal to laying"
    name="days_to_lay_again"
    value={species.days_to_lay_again}
  />
  <Figure label="Most clutches in a season" name="most_clutches" value={species.most_clutches}/>
  <Figure label="Days in a rearing pen" name="days_in_pen" value={species.days_in_pen}/>
}

view Figure(label: Str, name: HtmlName, value: Int) {
  <label>{label} <input name={name} inputmode="numeric" value={value}/></label>
}
