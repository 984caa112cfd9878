// The proposal that Match fosters makes. It's worked out afresh whenever the season or the date
// changes, so what's accepted is always what's shown.
import ../chips { EggChip, PlaceChip }
import ../rules/proposal { LeftOver, Proposal, peak_in_pens, propose }
import ../rules/season { Season, most_days_ahead }
import ../state/planner
import ../words

pub view MatchPanel(on.close) {
  live proposal = propose(planner.saved, planner.today)

  fn accept() {
    planner.accept(@proposal)
    on.close()
  }

  <section class="proposal" aria-label="Proposal" tabindex="-1" id="proposal">
    <label>
      "Days to move before the window"
      <select value={planner.saved.days_ahead} on.change={planner.set_days_ahead(value)}>
        for days in 0..=most_days_ahead { <option value={days}>"{days}"</option> }
      </select>
    </label>
    <div class="outcomes">
      <Moves proposal={@proposal}/>
      if not @proposal.left_over.is_empty() { <LeftOvers eggs={@proposal.left_over}/> }
    </div>
    <footer>
      <p role="status">
        "Most chicks in the pens from today on: "
        <b>"{peak_in_pens(planner.saved, planner.today)} before"</b>
        ", "
        <b>"{peak_in_pens(@proposal.accepted, planner.today)} after"</b>
      </p>
      <button aria-label="Close the proposal" on.click={on.close()}>"Close"</button>
      if not @proposal.moves.is_empty() {
        <button class="primary" on.click={accept()}>"Accept"</button>
      }
    </footer>
  </section>
}

view Moves(proposal: Proposal) {
  <div class="moves">
    if proposal.moves.is_empty() {
      <h3>"No move to propose"</h3>
      <p>{why_no_moves(planner.saved, proposal.left_over)}</p>
    } else {
      <h3>
        {proposal.moves.size.with_noun("egg would go to fosters", "eggs would go to fosters")}
      </h3>
      <ul>
        for egg, move in proposal.moves key egg {
          <li>
            <EggChip id={egg} day={move.day}/>
            " to "
            <PlaceChip place={:foster(move.foster)}/>
            " on {words.date(move.day)}"
          </li>
        }
      </ul>
    }
  </div>
}

fn why_no_moves(season: Season, left_over: [LeftOver]) -> Text {
  if left_over.is_empty() {
    "No egg takes part. One does if it’s planned to hatch in an incubator, and isn’t marked hand-rear, overdue, or past the day that it was expected."
  } else if season.fosters.is_empty() {
    "The season has no foster pairs."
  } else if left_over.all(left => left.full.is_empty()) {
    "No foster pair is ready for any egg that takes part."
  } else {
    "Every foster pair that’s ready for one of these eggs is full."
  }
}

view LeftOvers(eggs: [LeftOver]) {
  <div class="left-over">
    <h3>{eggs.size.with_noun("egg is left over", "eggs are left over")}</h3>
    <ul>
      for left in eggs {
        <li>
          <EggChip id={left.egg} day={planner.today}/>
          <span>" {why_left_over(planner.saved, left)}"</span>
        </li>
      }
    </ul>
  </div>
}

fn why_left_over(season: Season, left: LeftOver) -> Text {
  names = left.full.map(id => season.foster(id).name)
  last = names.last() else return "No foster pair is ready for it."
  if names.size == 1 { return "{last} is ready, but full." }
  "{names[..names.size - 1].join(", ")} and {last} are ready, but full."
}
