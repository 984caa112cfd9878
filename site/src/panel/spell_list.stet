// The selected egg's spells, each of which can be given another place.
import widgets/shortcuts
import ../rules/egg { Egg, EggId, Spell }
import ../rules/journey { Place }
import ../state/planner
import ../words

pub view SpellList(egg: Egg) {
  <section aria-label="Spells">
    <h3>"Its spells"</h3>
    <ol class="spells">
      for spell in egg.spells() key spell.span.first {
        <li data-kind={words.place_kind(spell.value)}>
          <span>"{words.dates(spell.span)} " <small>"{spell.span.size()} d"</small></span>
          <PlacePicker egg={egg.id} spell={spell} key={egg.id}/>
        </li>
      }
    </ol>
  </section>
}

// A browser reports each place that a key steps to as a choice. Saving one on the way could join
// this spell to its neighbor, so steps wait for Enter, or for the list to be left.
view PlacePicker(egg: EggId, spell: Spell) {
  var stepped_to: Place? = none

  live places = planner.season.places()

  // Another tab may have deleted the place that was stepped to.
  live shown = @places.find(@stepped_to else spell.value) else @places.find(spell.value)

  // A step is a change that comes while this runs, which is from a key's press to its release. It
  // also ends by itself, since the release of a key that opens the list may never be heard.
  action hear_key() {
    restart if running

    await sleep(200ms)
  }

  task forget_step {
    restart on planner.saved

    @stepped_to = none
  }

  fn pick(place: Place) {
    @stepped_to = none
    if place != spell.value { planner.move(egg, :cut(spell.span.first, place)) }
  }

  fn finish_stepping() {
    if @stepped_to is some(place) { pick(place) }
  }

  fn press(event: KeyEvent) {
    if @stepped_to is none { return hear_key() }
    match shortcuts.keys_of(event) else "" {
      "enter" => finish_stepping()
      // The list that would get the focus may go, so this can't wait for the blur.
      "tab" | "shift+tab" => return finish_stepping()
      "escape" | "mod+z" => @stepped_to = none
      else => return hear_key()
    }

    event.prevent_default()
    event.stop_propagation()
  }

  fn release(event: KeyEvent) {
    hear_key.stop()

    // An open list keeps Enter's press to itself, so a quick pick there can look like a step.
    if event.key == "Enter" { finish_stepping() }
  }

  <select
    aria-label="Place from {words.date(spell.span.first)}"
    value={@shown else panic("a spell is in an unknown place")}
    on.keydown={press(event)}
    on.keyup={release(event)}
    on.change={if hear_key.running { @stepped_to = @places[value] } else { pick(@places[value]) }}
    on.blur={finish_stepping()}
  >
    for i, place in @places key i {
      <option value={i}>{words.place_name(planner.season, place)}</option>
    }
  </select>
}
