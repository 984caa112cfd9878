// The grip between two spells, which changes the day of that move.
import ../rules/days { Span }
import ../rules/egg { Egg, Spell }
import ../rules/moves { leeway }
import ../state/planner
import ../state/selection
import ../words
import ./timeline { Stretch }

// `spell` is the one that begins at this cut. The lane's track follows the pointer during a drag.
// The grip is wider than a day, so `on.grab` says how many pixels right of the cut it was taken.
pub view CutHandle(egg: Egg, spell: Spell, on.grab: F64) {
  live day = spell.span.first

  fn grab(event: PointerEvent, allowed: Span) {
    on.grab(event.x - event.width / 2.0)
    planner.grab(egg.id, @day, allowed)
  }

  fn release() {
    drag = planner.drag else return
    if drag.to == drag.from { selection.select(egg, @day) }
    planner.drop()
  }

  fn nudge(event: KeyEvent, days: Int) {
    event.stop_propagation()
    planner.move(egg.id, :shift(@day, @day + days))
  }

  allowed = leeway(egg, @day) else return

  <Stretch
    span={Span.on(@day)}
    class="cut"
    role="slider"
    tabindex="0"
    aria-label="Day that {words.egg_name(planner.season, egg.id)} goes to {words.place_name(planner.season, spell.value)}"
    aria-valuemin={egg.age_on(allowed.first)}
    aria-valuemax={egg.age_on(allowed.last)}
    aria-valuenow={egg.age_on(@day)}
    aria-valuetext={words.date(@day)}
    on.pointerdown={if event.button == 0 { grab(event, allowed) }}
    on.pointermove={}
    on.pointerup={release()}
    on.pointercancel={planner.cancel_drag()}
    on.click={event.stop_propagation()}
    on.keydown.left.prevent={nudge(event, -1)}
    on.keydown.right.prevent={nudge(event, 1)}
  />
}
