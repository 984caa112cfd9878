// Problems in words, each with buttons that lead to the eggs it's about.
import ../chips { EggChip }
import ../rules/occupancy { capacity }
import ../rules/problems { Problem }
import ../rules/season { Season }
import ../state/planner
import ../words

pub view ProblemList(problems: [Problem]) {
  <ul class="problems">
    for i, problem in problems key i {
      <li>
        <b>{words.dates(problem.span)}</b>
        <p>{describe(planner.season, problem)}</p>
        <div class="chips">
          for egg in problem.eggs {
            <EggChip id={egg.id} day={egg.span.first}/>
          }
        </div>
      </li>
    }
  </ul>
}

fn describe(season: Season, problem: Problem) -> Text {
  match problem.trouble {
    :overflow(site, peak) => {
      load = match site {
        :incubator(_) => peak.with_noun("egg", "eggs")
        :nest(_) => "{peak} eggs or chicks"
        :pens => peak.with_noun("chick", "chicks")
      }

      "{words.site_name(season, site)} may hold {load}, with room for {capacity(season, site)}."
    }
    :cold_nest(id) => "{season.foster(id).name} won’t be sitting, so the egg would go cold."
    :early_hatch(id) => "The egg may hatch before {season.foster(id).name} is ready for a chick."
    :overdue => "The egg is overdue. Enter whether it hatched or failed."
    :not_laid if problem.eggs.all(egg => season.has_entered_clutch(egg.id)) => "The egg was expected. Enter its laying, make the clutch smaller, or mark the pair as finished."
    :not_laid => "The egg was expected. Enter its laying, or mark the pair as finished."
  }
}
