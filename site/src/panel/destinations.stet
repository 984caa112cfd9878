// The places that the selected egg could go to on the selected day.
import ../rules/calendar_eggs { all_eggs }
import ../rules/days { Span }
import ../rules/egg { Egg }
import ../rules/foster { Foster }
import ../rules/journey { Place }
import ../rules/moves { moved }
import ../rules/occupancy { overflows }
import ../rules/season { Season }
import ../rules/suitability { Fit, fit }
import ../rules/swaps { Swap, suggested_swaps }
import ../state/planner
import ../state/selection
import ../words

pub view CutChoices(egg: Egg, day: Int) {
  // While the egg can still hatch, the foster pairs have a list of their own.
  live places = planner.season.places()
    .filter(place => place is not :foster(_) or egg.outcome is not :developing)

  spell = egg.spells().first_where(it => it.span.has(day)) else return
  rest = Span { first: day, last: spell.span.last }

  <section aria-label="Move">
    <h3>"Move it for {words.dates(rest)}"</h3>
    for i, place in @places key i {
      if place == spell.value { continue }
      <Destination
        place={place}
        note={room_note(planner.season, egg, place, rest)}
        on.click={planner.move(egg.id, :cut(day, place))}
      />
    }
  </section>
}

fn room_note(season: Season, egg: Egg, place: Place, stay: Span) -> Text {
  :incubator(id) = place else return ""
  after = moved(season, egg.id, :cut(stay.first, place), egg.today)
  match overflows(after, all_eggs(after, egg.today), :incubator(id), stay).first() {
    some(overflow) => "overflows on {words.date(overflow.span.first)}"
    none => "has room"
  }
}

pub view FosterChoices(egg: Egg, day: Int) {
  live others = planner.season.fosters.keys().filter(id => not selection.suggested.has(id))
  live swaps = suggested_swaps(planner.season, egg, day)

  <section aria-label="Foster">
    <h3>"Foster it from {words.date(day)} until it hatches"</h3>
    <ul class="suggestions">
      for id in selection.suggested { <FosterChoice egg={egg} day={day} id={id}/> }
    </ul>
    if selection.suggested.is_empty() {
      <p class="note">"No foster pair suits this egg from that day."</p>
    }
    if not @swaps.is_empty() {
      <ul class="swaps">
        for swap in @swaps key (swap.foster, swap.other) { <SwapChoice swap={swap}/> }
      </ul>
    }
    if not @others.is_empty() {
      <details>
        <summary>
          {@others.size.with_noun("pair that doesn’t suit", "pairs that don’t suit")}
        </summary>
        <ul class="unsuitable">
          for id in @others { <FosterChoice egg={egg} day={day} id={id}/> }
        </ul>
      </details>
    }
  </section>
}

view FosterChoice(egg: Egg, day: Int, id: Int) {
  live is_planned =
    egg.spells().last() is some(last) and last.value == :foster(id) and last.span.has(day)

  foster = planner.season.foster(id)

  <li>
    <Destination
      place={:foster(id)}
      note={explain(fit(planner.season, egg, id, day), foster)}
      aria-pressed={@is_planned}
      on.click={planner.move(egg.id, :settle(day, :foster(id)))}
    />
  </li>
}

view SwapChoice(swap: Swap) {
  other = words.egg_name(planner.season, swap.other)
  place = words.place_name(planner.season, swap.place)

  <li>
    <button class="plain destination" data-kind="foster" on.click={planner.swap(swap)}>
      <b>"Swap at {planner.season.foster(swap.foster).name}"</b>
      " "
      <small>"with {other}, which would go to {place}"</small>
    </button>
  </li>
}

fn explain(verdict: Fit, foster: Foster) -> Text {
  match verdict {
    :suits => "ready {words.dates(foster.readiness())}"
    :wont_hatch => "the egg has failed"
    :not_ready_until(day) => "not ready until {words.date(day)}"
    :gives_up_after(day) => "stops sitting after {words.date(day)}"
    :not_sitting_until(day) => "not sitting until {words.date(day)}"
    :full_on(day) => "nest is full on {words.date(day)}"
    :late => "the egg is overdue"
  }
}

view Destination(place: Place, note: Str, ...button) {
  <button class="plain destination" data-kind={words.place_kind(place)} ...>
    <b>{words.place_name(planner.season, place)}</b>
    " "
    <small>{note}</small>
  </button>
}
