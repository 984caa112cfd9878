// The season as one picture, with the days running from left to right.
import ../rules/days { Span }
import ../rules/problems { busy_days }
import ../state/planner
import ./pair_lanes { PairLanes }
import ./timeline { Axis, Stretch, whole_weeks }

pub view Calendar() {
  live days = whole_weeks(busy_days(planner.season, planner.eggs) else weeks_ahead(planner.today))

  <div class="calendar-frame" id="calendar">
    <div class="calendar" style.--first={@days.first} style.--days={@days.size()}>
      <Axis days={@days}/>
      for id, pair in planner.season.pairs key id { <PairLanes id={id} pair={pair}/> }
      <div class="guides">
        <Stretch span={Span.on(planner.today)} class="guide today"/>
      </div>
    </div>
  </div>
}

fn weeks_ahead(today: Int) -> Span { Span { first: today - 7, last: today + 56 } }
