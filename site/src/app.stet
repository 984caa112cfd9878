// A breeding season calendar that matches rare birds' eggs with incubators and foster parents.
import widgets/tooltips
import ./calendar/calendar { Calendar }
import ./state/planner

view Page() {
  <div class="app">
    <header class="masthead">
      <i class="shell-mark"></i>
      <h1>"Eggs and Foster Nests"</h1>
    </header>
    <main><Calendar/></main>
    <tooltips.Tooltips/>
  </div>
}
