// What follows the selected egg's clutch, and a way to remove all of it at once.
import widgets/menus
import ../rules/calendar_eggs { find_clutch }
import ../rules/clutch { Clutch }
import ../rules/egg { Egg }
import ../rules/projection { outlook }
import ../rules/season { Season }
import ../state/planner
import ../words

pub view ClutchOutlook(egg: Egg, day: Int) {
  clutch = find_clutch(planner.season, egg.id, planner.today) else return

  <section aria-label="Clutch">
    <h3>"Clutch {clutch.number + 1}"</h3>
    <p class="note outlook">{describe(planner.season, egg.id.pair, clutch)}</p>
    if is_with_parents_from(clutch, day) and not planner.season.incubators.is_empty() {
      <menus.Menu class="small">
        view label() { "Remove the clutch on {words.date(day)}" }
        for id, incubator in planner.season.incubators key id {
          <menus.MenuItem on.click={planner.remove_clutch(egg.id, day, :incubator(id))}>
            "To {incubator.name}"
          </menus.MenuItem>
        }
      </menus.Menu>
    }
  </section>
}

fn is_with_parents_from(clutch: Clutch, day: Int) -> Bool {
  spells = clutch.eggs.flat_map(egg => egg.spells())
  spells.any(spell => spell.value is :parents and spell.span.last >= day)
}

fn describe(season: Season, pair_id: Int, clutch: Clutch) -> Text {
  pair = season.pair(pair_id)
  if pair.layings.get(clutch.number + 1) is some(next) {
    return "{pair.name} laid again on {words.date(next.eggs[0].laid)}."
  }

  match outlook(season, clutch) {
    :lays_again(day) => "With the nest emptied, {pair.name} should lay again on {words.date(day)}."
    :keeps_sitting =>
      "{pair.name} lays again only if every egg leaves the nest before it can hatch."
    :has_laid_enough =>
      "No clutch follows, as this species lays {season.species.most_clutches} at most."
    :too_late => "The nest is emptied too late in the season for another clutch."
    :finished => "No clutch follows, as {pair.name} has finished laying."
  }
}
