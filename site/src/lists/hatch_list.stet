// The eggs that are still to hatch, and the fosters that will be ready for each.
import fields
import time { Date }
import extra/data_table
import ../chips { EggChip, PlaceChip }
import ../rules/days { Span }
import ../rules/egg { Egg, EggId }
import ../rules/suitability { suggested_fosters }
import ../state/planner
import ../words
import ./match_panel { MatchPanel }

data Row { id: EggId, name: Text, laid: Date, due: Date }
pub Row is fields.Fields

pub view HatchList() {
  var is_matching = false

  live rows = planner.eggs.filter(egg => egg.outcome is :developing).map(egg => Row {
    id: egg.id,
    name: words.egg_name(planner.season, egg.id),
    laid: Date.from_day_number(egg.laid),
    due: Date.from_day_number(egg.due.first),
  })

  live columns = [
    data_table.column("name", "Egg"),
    data_table.column("laid", "Laying"),
    data_table.column("due", "Due"),
    data_table.column("place", "Planned to hatch", has_data: false),
    data_table.column("fosters", "Fosters that suit", cell_class: "wrap", has_data: false),
    data_table.column("mark", "Mark", has_data: false),
  ]

  live table = data_table.table(@rows, row => row.name, @columns, default_sort: "due")

  fn open_proposal() {
    @is_matching = true
    Window.focus("proposal")
  }

  fn close_proposal() {
    @is_matching = false
    Window.focus("match-fosters")
  }

  <div class="sheet hatch-list">
    <header class="row">
      <h2>"Who will be ready at hatching"</h2>
      <button class="end" id="match-fosters" on.click={open_proposal()}>"Match fosters"</button>
    </header>
    if @is_matching { <MatchPanel on.close={close_proposal()}/> }
    <p class="note">
      "A foster pair suits an egg if it’s ready for the whole window, and its nest has room. "
      "Press one to move the egg there as its window opens, or today if it’s open already."
    </p>
    <data_table.Table table={@table} label="Eggs to hatch" empty="No eggs are waiting to hatch.">
      view cell(row, field) {
        if planner.egg_by_id(row.id) is some(egg) { <Cell egg={egg} field={field}/> }
      }
    </data_table.Table>
    <data_table.Footer table={@table} class="paging"/>
  </div>
}

view Cell(egg: Egg, field: Str) {
  window = egg.hatching_window() else return
  arrival = window.nearest(planner.today)

  match field {
    "name" => <EggChip id={egg.id} day={arrival}/>
    "laid" => "{words.laying(egg)}"
    "due" => "{words.dates(egg.due)}"
    "place" => <HatchingPlaces egg={egg} window={window}/>
    "mark" => <MarkPicker egg={egg.id}/>
    "fosters" if egg.is_late() => <span class="danger">"Overdue"</span>
    // Any move would be in the past.
    "fosters" if egg.due.last < planner.today => <span class="muted">"Not laid"</span>
    else => <ReadyFosters egg={egg} arrival={arrival}/>
  }
}

view MarkPicker(egg: EggId) {
  live mark = planner.season.marks.get(egg)

  <select
    class="mark"
    class.marked={@mark is not none}
    aria-label="Mark for {words.egg_name(planner.season, egg)}"
    value={@mark}
    on.change={planner.mark(egg, value)}
  >
    <option value="">"No mark"</option>
    <option value="foster_first">"Foster first"</option>
    <option value="hand_rear">"Hand-rear"</option>
  </select>
}

view HatchingPlaces(egg: Egg, window: Span) {
  <span class="chips">
    for spell in egg.spells() key spell.span.first {
      if spell.span.last >= window.first { <PlaceChip place={spell.value}/> }
    }
  </span>
}

view ReadyFosters(egg: Egg, arrival: Int) {
  live fosters = suggested_fosters(planner.season, egg, arrival)

  <span class="chips ready-fosters">
    for id in @fosters {
      name = planner.season.foster(id).name
      <button
        class="plain chip"
        data-kind="foster"
        aria-label="Give {words.egg_name(planner.season, egg.id)} to {name}"
        on.click={planner.move(egg.id, :settle(arrival, :foster(id)))}
      >
        {name}
      </button>
    }
    if @fosters.is_empty() { <span class="muted">"None"</span> }
  </span>
}
