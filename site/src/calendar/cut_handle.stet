// The grip between two spells, which changes the day of that move.
import ../rules/days { Span }
import ../rules/egg { Egg, Spell }
import ../rules/moves { leeway }
import ../state/planner
import ../state/selection
import ../words
import ./timeline { Stretch }

// `spell` is the one that begins at this cut. The lane's track follows the pointer during a drag.
pub view CutHandle(egg: Egg, spell: Spell) {
  live day = spell.span.first

  fn release() {
    drag = planner.drag else return
    if drag.to == drag.from { selection.select(egg, @day) }
    planner.drop()
  }

  fn nudge(event: KeyEvent, days: Int) {
    event.stop_propagation()
    planner.move(egg.id, :shift(@day, @day + days))
  }

  allowed = leeway(egg, @day) else return

  <Stretch
    span={Span.on(@day)}
    class="cut"
    role="slider"
    tabindex="0"
    aria-label="Day that {words.egg_name(planner.season, egg.id)} goes to {words.place_name(planner.season, spell.value)}"
    aria-valuemin={egg.age_on(allowed.first)}
    aria-valuemax={egg.age_on(allowed.last)}
    aria-valuenow={egg.age_on(@day)}
    aria-valuetext={words.date(@day)}
    on.pointerdown={if event.button == 0 { planner.grab(egg.id, @day, allowed) }}
    on.pointermove={}
    on.pointerup={release()}
    on.pointercancel={planner.cancel_drag()}
    on.click={event.stop_propagation()}
    on.keydown.left.prevent={nudge(event, -1)}
    on.keydown.right.prevent={nudge(event, 1)}
  />
}
