// A breeding pair, with a lane for each egg that it has laid or is expected to.
import ../rules/days { Span }
import ../rules/projection { clutches }
import ../rules/season { Pair }
import ../state/planner
import ../words
import ./buttons { AddButton, EditButton }
import ./egg_lane { EggLane }
import ./timeline { Stretch }

pub view PairLanes(id: Int, pair: Pair, days: Span) {
  <section class="lanes" aria-label={pair.name}>
    <header class="lane">
      <div class="lane-name">
        <h3><EditButton name={pair.name} opens={:pair(id)}/></h3>
        <AddButton label="Enter {pair.name}’s next clutch" opens={:clutch(id, pair.layings.size)}/>
      </div>
      if pair.is_finished {
        <p class="hint finished">"Finished laying"</p>
      } else if pair.layings.is_empty() {
        <p class="hint">"Press + when the first egg is laid."</p>
      }
    </header>
    for clutch in clutches(planner.season, id, planner.today) {
      <div class="clutch">
        for egg in clutch.eggs {
          <EggLane egg={egg} days={days}>
            if clutch.is_projected and egg.id.number == 0 { <WaitToLay first_egg={egg.laid}/> }
          </EggLane>
        }
      </div>
    }
  </section>
}

// A line from the removal of one clutch to the first egg of the next.
view WaitToLay(first_egg: Int) {
  live wait = planner.season.species.days_to_lay_again
  live span = Span { first: first_egg - @wait, last: first_egg - 1 }

  <Stretch span={@span} class="wait-to-lay" data-tip="Empty nest, {words.dates(@span)}">
    <span>"lays again"</span>
  </Stretch>
}
