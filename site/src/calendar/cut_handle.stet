// The grips between an egg's spells, each of which changes the day of that move.
import ../rules/days { Span }
import ../rules/egg { Egg }
import ../rules/journey { Place }
import ../rules/moves { leeway }
import ../state/drag
import ../state/planner
import ../state/selection
import ../words
import ./timeline { Stretch, time_under }

// The move that takes an egg to `place` on `day`.
data Cut { day: Int, place: Place }

// Each spell begins at a cut, except the first, which begins with the laying.
fn cuts_of(egg: Egg) -> List<Cut> {
  egg.spells()[1..].map(spell => Cut { day: spell.span.first, place: spell.value })
}

// A grip is wider than a day, and may cover its neighbor. So a press on any of them is heard here,
// in a box that's as wide as `days`, and goes to the cut that's nearest.
pub view CutHandles(egg: Egg, days: Span) {
  // The cut that's nearest to the pointer, or held by it. Its grip is on top, to get the focus.
  var nearest = 0

  live cuts = cuts_of(egg)

  fn nearest_to(time: F64) -> Int? {
    distances = @cuts.map(cut => (F64(cut.day) - time).abs())
    distances.find(try distances.min())
  }

  fn grab(event: PointerEvent) {
    if event.button != 0 { return }
    time = time_under(event, days)
    index = nearest_to(time) else return
    if drag.grab(event.id, egg, @cuts[index].day, time) { @nearest = index }
  }

  fn follow(event: PointerEvent) {
    time = time_under(event, days)
    if drag.current is none {
      @nearest = nearest_to(time) else return
    } else {
      drag.follow(event.id, egg.id, time)
    }
  }

  fn drop(event: PointerEvent) {
    held = drag.let_go(event.id, egg.id) else return
    if held.to == held.from {
      selection.select(egg, held.from)
    } else {
      planner.move(egg.id, :shift(held.from, held.to))
    }
  }

  <div
    class="cuts"
    role="presentation"
    on.pointerdown={grab(event)}
    on.pointermove={follow(event)}
    on.pointerup={drop(event)}
    on.pointercancel={_ = drag.let_go(event.id, egg.id)}
    on.click={event.stop_propagation()}
  >
    for i, cut in @cuts key i {
      <CutHandle egg={egg} cut={cut} is_nearest={i == @nearest}/>
    }
  </div>
}

view CutHandle(egg: Egg, cut: Cut, is_nearest: Bool) {
  fn nudge(event: KeyEvent, days: Int) {
    event.stop_propagation()
    planner.move(egg.id, :shift(cut.day, cut.day + days))
  }

  allowed = leeway(egg, cut.day) else return

  <Stretch
    span={Span.on(cut.day)}
    class="cut"
    class.nearest={is_nearest}
    role="slider"
    tabindex="0"
    aria-label="Day that {words.egg_name(planner.season, egg.id)} goes to {words.place_name(planner.season, cut.place)}"
    aria-valuemin={egg.age_on(allowed.first)}
    aria-valuemax={egg.age_on(allowed.last)}
    aria-valuenow={egg.age_on(cut.day)}
    aria-valuetext={words.date(cut.day)}
    on.keydown.left.prevent={nudge(event, -1)}
    on.keydown.right.prevent={nudge(event, 1)}
  />
}
