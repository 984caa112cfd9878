// One egg's bar.
import icons { Icon }
import ../rules/days { Span }
import ../rules/egg { Egg, Spell }
import ../rules/occupancy { time_in_pens }
import ../state/drag
import ../state/planner
import ../state/selection
import ../words
import ./cut_handle { CutHandles }
import ./timeline { Stretch, day_under }

// `days` are those of the whole calendar.
pub view EggLane(egg: Egg, days: Span, children: view()) {
  live name = words.egg_name(planner.season, egg.id)
  live is_selected = selection.egg?.id == egg.id
  live troubles = planner.problems.flat_map(problem => problem.eggs.filter(it => it.id == egg.id))

  fn follow(event: PointerEvent) {
    if drag.current is some(held) and held.egg == egg.id {
      selection.point_at(held.to)
    } else {
      day = day_under(event, days)
      selection.point_at(if egg.life().has(day) { day } else { none })
    }
  }

  <div
    class="lane egg-lane"
    class.projected={egg.is_projected}
    class.selected={@is_selected}
    data-egg={@name}
  >
    <div class="lane-name">
      <button
        class="plain"
        aria-label={@name}
        aria-pressed={@is_selected}
        on.click={selection.select(egg, planner.today)}
      >
        <b>{words.egg_code(egg.id)}</b>
        <small>{words.laying(egg)}</small>
      </button>
    </div>
    <div
      class="track"
      role="presentation"
      on.click={selection.select(egg, day_under(event, days))}
      on.pointermove={follow(event)}
      on.pointerleave={selection.point_at(none)}
    >
      children()
      if time_in_pens(planner.season, egg) is some(span) {
        <Stretch
          span={span}
          class="pen-time"
          data-kind="pens"
          data-tip="Rearing pens, {words.dates(span)}"
        />
      }
      for i, spell in egg.spells() key i { <SpellBar spell={spell}/> }
      if egg.hatching_window() is some(window) { <Stretch span={window} class="window"/> }
      <Stretch span={Span.on(egg.laid)} class="laying"><i class="shell-mark"></i></Stretch>
      <Ending egg={egg}/>
      <CutHandles egg={egg} days={days}/>
      for i, trouble in @troubles key i { <Stretch span={trouble.span} class="trouble"/> }
      if @is_selected and selection.day is some(day) {
        <Stretch span={Span.on(day)} id="chosen-day"/>
      }
    </div>
  </div>
}

view SpellBar(spell: Spell) {
  live place = words.place_name(planner.season, spell.value)

  <Stretch
    span={spell.span}
    class="spell"
    data-kind={words.place_kind(spell.value)}
    data-tip="{@place}, {words.dates(spell.span)}"
  >
    if spell.span.size() > 3 { <span>{@place}</span> }
  </Stretch>
}

view Ending(egg: Egg) {
  live day_after = Span.on(egg.life().last + 1)

  match egg.outcome {
    :developing => {}
    :hatched(_) => <Stretch span={@day_after} class="ending">
      <Icon name={icons.bird}/>"Hatched"
    </Stretch>
    :failed(_) => <Stretch span={@day_after} class="ending">
      <Icon name={icons.egg_off}/>"Failed"
    </Stretch>
  }
}
