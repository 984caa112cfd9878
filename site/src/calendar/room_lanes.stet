// How full the incubators and the rearing pens are on each day.
import ../rules/days { Span }
import ../rules/occupancy { Site, capacity, loads }
import ../state/editor { Form }
import ../state/planner
import ../words
import ./buttons { AddButton, EditButton }
import ./timeline { Guides, Stretch }

pub view RoomLanes(days: Span) {
  <section class="lanes hatchery" aria-label="Hatchery">
    <header class="lane">
      <div class="lane-name">
        <h3>"Hatchery"</h3>
        <AddButton label="Add an incubator" opens={:incubator(none)}/>
      </div>
      if planner.season.incubators.is_empty() { <p class="hint">"Press + to add an incubator."</p> }
    </header>
    <div data-kind="incubator">
      for id, _ in planner.season.incubators key id {
        <RoomLane site={:incubator(id)} opens={:incubator(id)} days={days}/>
      }
    </div>
    <div data-kind="pens"><RoomLane site={:pens} opens={:pens} days={days}/></div>
    // These lanes float over the others, and so need guides of their own.
    <Guides/>
  </section>
}

view RoomLane(site: Site, opens: Form, days: Span) {
  live name = words.site_name(planner.season, site)
  live room = capacity(planner.season, site)
  live counts = loads(planner.season, planner.eggs, site, days).filter(run => run.value > 0)
  live top = max(@room + 1, @counts.map(run => run.value).max() else 0)

  <div class="lane room-lane" data-site={@name}>
    <div class="lane-name">
      <EditButton name={@name} opens={opens}><small>"holds {@room}"</small></EditButton>
    </div>
    <div class="track" style.--top={@top}>
      <div class="brim" style.--count={@room}></div>
      for run in @counts key run.span.first {
        <Stretch
          span={run.span}
          class="load"
          class.over={run.value > @room}
          style.--count={run.value}
          data-tip="{run.value} of {@room}, {words.dates(run.span)}"
        >
          "{run.value}"
        </Stretch>
      }
    </div>
  </div>
}
