// The grips between an egg's spells, each of which changes the day of that move.
import ../rules/days { Span }
import ../rules/egg { Egg, Spell }
import ../rules/moves { leeway }
import ../state/planner
import ../state/selection
import ../words
import ./timeline { Stretch, time_under }

// A grip is wider than a day, and may cover its neighbor. So a press on any of them is heard here,
// in a box that's as wide as `days`, and goes to the cut that's nearest.
pub view CutHandles(egg: Egg, days: Span) {
  // The cut that's nearest to the pointer, or held by it. Its grip is on top, to get the focus.
  var nearest = 0

  // How many days right of that cut it was taken.
  var grab_offset = 0.0

  live spells = egg.spells()[1..]

  fn aim(event: PointerEvent) {
    time = time_under(event, days)
    distances = @spells.map(spell => (F64(spell.span.first) - time).abs())
    @nearest = distances.find(distances.min() else return) else return
  }

  fn grab(event: PointerEvent) {
    if event.button != 0 { return }
    if planner.drag is some(held) and held.pointer != event.id { return }
    aim(event)
    day = @spells[@nearest].span.first
    @grab_offset = time_under(event, days) - F64(day)
    planner.grab(event.id, egg.id, day, leeway(egg, day) else panic("a cut has no leeway"))
  }

  fn is_held_by(event: PointerEvent) -> Bool {
    planner.drag is some(held) and held.pointer == event.id and held.egg == egg.id
  }

  fn follow(event: PointerEvent) {
    if is_held_by(event) {
      time = time_under(event, days) - @grab_offset
      planner.drag_to(time.round().to_int_clamped(days.first, days.last))
    } else if planner.drag is none {
      aim(event)
    }
  }

  fn release() {
    drag = planner.drag else return
    if drag.to == drag.from { selection.select(egg, drag.from) }
    planner.drop()
  }

  <div
    class="cuts"
    role="presentation"
    on.pointerdown={grab(event)}
    on.pointermove={follow(event)}
    on.pointerup={if is_held_by(event) { release() }}
    on.pointercancel={if is_held_by(event) { planner.cancel_drag() }}
    on.click={event.stop_propagation()}
  >
    for i, spell in @spells key i {
      <CutHandle egg={egg} spell={spell} is_nearest={i == @nearest}/>
    }
  </div>
}

// `spell` is the one that begins at this cut.
view CutHandle(egg: Egg, spell: Spell, is_nearest: Bool) {
  live day = spell.span.first

  fn nudge(event: KeyEvent, days: Int) {
    event.stop_propagation()
    planner.move(egg.id, :shift(@day, @day + days))
  }

  allowed = leeway(egg, @day) else return

  <Stretch
    span={Span.on(@day)}
    class="cut"
    class.nearest={is_nearest}
    role="slider"
    tabindex="0"
    aria-label="Day that {words.egg_name(planner.season, egg.id)} goes to {words.place_name(planner.season, spell.value)}"
    aria-valuemin={egg.age_on(allowed.first)}
    aria-valuemax={egg.age_on(allowed.last)}
    aria-valuenow={egg.age_on(@day)}
    aria-valuetext={words.date(@day)}
    on.keydown.left.prevent={nudge(event, -1)}
    on.keydown.right.prevent={nudge(event, 1)}
  />
}
