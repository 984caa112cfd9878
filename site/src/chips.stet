// Small labels for an egg and a place, for use in lists.
import ./rules/egg { EggId }
import ./rules/journey { Place }
import ./state/planner
import ./state/selection
import ./words

// Pressing it selects the egg on `day`.
pub view EggChip(id: EggId, day: Int) {
  <button class="plain chip" on.click={selection.go_to(id, day)}>
    {words.egg_name(planner.season, id)}
  </button>
}

pub view PlaceChip(place: Place) {
  <span class="chip" data-kind={words.place_kind(place)}>
    {words.place_name(planner.season, place)}
  </span>
}
