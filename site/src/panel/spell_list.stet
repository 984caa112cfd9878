// The selected egg's spells, each of which can be given another place.
import ../rules/egg { Egg }
import ../state/planner
import ../words

pub view SpellList(egg: Egg) {
  live places = planner.season.places()

  <section aria-label="Spells">
    <h3>"Its spells"</h3>
    <ol class="spells">
      for spell in egg.spells() key spell.span.first {
        <li data-kind={words.place_kind(spell.value)}>
          <span>"{words.dates(spell.span)} " <small>"{spell.span.size()} d"</small></span>
          <select
            aria-label="Place from {words.date(spell.span.first)}"
            value={@places.find(spell.value) else panic("a spell is in an unknown place")}
            on.change={planner.move(egg.id, :cut(spell.span.first, @places[value]))}
          >
            for i, place in @places key i {
              <option value={i}>{words.place_name(planner.season, place)}</option>
            }
          </select>
        </li>
      }
    </ol>
  </section>
}
