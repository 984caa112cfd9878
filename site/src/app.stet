// A breeding season calendar that matches rare birds' eggs with incubators and foster parents.
import widgets/tooltips
import ./calendar/calendar { Calendar }
import ./masthead { Masthead }
import ./panel/inspector { Inspector }
import ./panel/overview { Overview }
import ./state/selection

view Page() {
  <div class="app">
    <Masthead/>
    <main><Calendar/></main>
    if selection.egg is some(egg) and selection.day is some(day) {
      <Inspector egg={egg} day={day}/>
    } else {
      <Overview/>
    }
    <tooltips.Tooltips/>
  </div>
}
