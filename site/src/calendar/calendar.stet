// The season as one picture, with the days running from left to right.
import ../rules/calendar_eggs { all_eggs }
import ../rules/days { Span }
import ../rules/problems { busy_days }
import ../state/drag
import ../state/editor
import ../state/planner
import ./foster_lanes { FosterLanes }
import ./pair_lanes { PairLanes }
import ./room_lanes { RoomLanes }
import ./timeline { Axis, Guides, whole_weeks }

pub view Calendar() {
  // The scale follows the saved season, so that it holds still during a drag.
  live busy = busy_days(planner.saved, all_eggs(planner.saved, planner.today))
  live days = whole_weeks(@busy else weeks_ahead(planner.today))

  task show_today {
    _ = await Window.next_frame()
    Window.scroll_into_view("today")
  }

  // A pointer that's let go in another window, or once the calendar has gone, is never reported.
  task cancel_drag_on_leaving {
    on_exit(() => drag.cancel())
    loop {
      await Window.wait_for(["blur"])
      drag.cancel()
    }
  }

  <div class="calendar-frame">
    <div class="calendar" style.--first={@days.first} style.--days={@days.size()}>
      <Axis days={@days}/>
      for id, pair in planner.season.pairs key id { <PairLanes id={id} pair={pair} days={@days}/> }
      if planner.season.pairs.is_empty() { <NoPairs/> }
      <FosterLanes/>
      <RoomLanes days={@days}/>
      <Guides/>
    </div>
  </div>
  <Legend/>
}

view NoPairs() {
  <div class="lanes">
    <div class="no-pairs">
      <i class="shell-mark"></i>
      <p>"Begin with a breeding pair, and then enter the days that its eggs are laid."</p>
      <button on.click={editor.open(:pair(none))}>"Add a breeding pair"</button>
    </div>
  </div>
}

view Legend() {
  <ul class="legend" aria-label="Key">
    <li><i data-kind="parents"></i>"Parents"</li>
    <li><i data-kind="incubator"></i>"Incubator"</li>
    <li><i data-kind="foster"></i>"Foster nest"</li>
    <li><i class="window"></i>"May hatch"</li>
    <li><i class="pen-time" data-kind="pens"></i>"Chick in a pen"</li>
    <li><i class="ready" data-kind="foster"></i>"Fosters ready"</li>
    <li><i class="held" data-kind="foster"></i>"Nest in use"</li>
    <li><i class="over"></i>"Overflow"</li>
  </ul>
}

fn weeks_ahead(today: Int) -> Span { Span { first: today - 7, last: today + 56 } }
