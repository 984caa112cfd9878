// When each foster pair sits, when it's ready for a chick, and what's in its nest.
import ../rules/foster { Foster }
import ../rules/occupancy { loads }
import ../state/planner
import ../state/selection
import ../words
import ./buttons { AddButton, EditButton }
import ./timeline { Stretch }

pub view FosterLanes() {
  <section class="lanes" aria-label="Foster pairs" data-kind="foster">
    <header class="lane">
      <div class="lane-name">
        <h3>"Foster pairs"</h3>
        <AddButton label="Add a foster pair" opens={:foster(none)}/>
      </div>
      if planner.season.fosters.is_empty() {
        <p class="hint">"Press + when a foster pair begins to sit."</p>
      }
    </header>
    for id, foster in planner.season.fosters key id { <FosterLane id={id} foster={foster}/> }
  </section>
}

view FosterLane(id: Int, foster: Foster) {
  live held = loads(planner.season, planner.eggs, :nest(id), foster.sitting())

  <div
    class="lane foster-lane"
    class.suggested={selection.suggested.has(id)}
    data-site={foster.name}
  >
    <div class="lane-name">
      <EditButton name={foster.name} opens={:foster(id)}>
        <small>"holds {foster.room}"</small>
      </EditButton>
    </div>
    <div class="track">
      <Stretch
        span={foster.sitting()}
        class="sitting"
        data-tip="Sitting, {words.dates(foster.sitting())}"
      />
      <Stretch
        span={foster.readiness()}
        class="ready"
        data-tip="Ready for a chick, {words.dates(foster.readiness())}"
      >
        {words.dates(foster.readiness())}
      </Stretch>
      for run in @held key run.span.first {
        if run.value == 0 { continue }
        <Stretch
          span={run.span}
          class="held"
          class.over={run.value > foster.room}
          data-tip="{run.value} in the nest, {words.dates(run.span)}"
        />
      }
    </div>
  </div>
}
