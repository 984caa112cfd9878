// The side panel for the selected egg.
import icons { Icon }
import ../rules/egg { Egg }
import ../state/editor
import ../state/planner
import ../state/selection
import ../words
import ./clutch_outlook { ClutchOutlook }
import ./destinations { CutChoices, FosterChoices }
import ./spell_list { SpellList }

pub view Inspector(egg: Egg, day: Int) {
  <aside class="panel inspector" aria-label="Selected egg" tabindex="-1" id="inspector">
    <header class.projected={egg.is_projected}>
      <i class="shell-mark"></i>
      <hgroup>
        <h2>{words.egg_name(planner.season, egg.id)}</h2>
        <p>"{words.laying(egg)} · {words.hatching(egg)}"</p>
      </hgroup>
      <button class="ghost icon small" aria-label="Close" on.click={selection.clear()}>
        <Icon name={icons.x}/>
      </button>
    </header>
    <DayPicker egg={egg} day={day}/>
    <CutChoices egg={egg} day={day}/>
    if egg.outcome is :developing { <FosterChoices egg={egg} day={day}/> }
    <ClutchOutlook egg={egg} day={day}/>
    <SpellList egg={egg}/>
    <Records egg={egg}/>
  </aside>
}

view DayPicker(egg: Egg, day: Int) {
  live age = egg.age_on(day)
  live place = egg.journey.place_at(@age)

  <div class="day-picker">
    <button class="ghost icon small" aria-label="A day earlier" on.click={selection.step(-1)}>
      <Icon name={icons.chevron_left}/>
    </button>
    <output>
      <b>{words.weekday_and_date(day)}</b>
      <small>
        "{@age.with_noun("day", "days")} old · {words.place_name(planner.season, @place)}"
      </small>
    </output>
    <button class="ghost icon small" aria-label="A day later" on.click={selection.step(1)}>
      <Icon name={icons.chevron_right}/>
    </button>
    <input
      type="range"
      aria-label="Age in days"
      min="0"
      max={egg.life().size() - 1}
      value={@age}
      on.input={selection.select(egg, egg.laid + value)}
    />
  </div>
}

view Records(egg: Egg) {
  pair = planner.season.pairs.get(egg.id.pair) else return

  <div class="row">
    // A clutch can't be entered before the one that it follows.
    if egg.id.clutch <= pair.layings.size {
      <button class="small" on.click={editor.open(:clutch(egg.id.pair, egg.id.clutch))}>
        <Icon name={icons.egg}/>
        if egg.is_projected { "It’s been laid" } else { "Laying dates" }
      </button>
    }
    if egg.is_projected {
      <button class="small" on.click={planner.finish_laying(egg.id.pair)}>
        <Icon name={icons.flag}/>"Mark the pair as finished"
      </button>
    } else {
      <button class="small" on.click={editor.open(:outcome(egg))}>
        <Icon name={icons.bird}/>"Hatched or failed"
      </button>
    }
  </div>
}
