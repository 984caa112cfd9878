// A breeding season calendar that matches rare birds' eggs with incubators and foster parents.
import widgets/dialog
import widgets/shortcuts
import widgets/toasts
import widgets/tooltips
import ./calendar/calendar { Calendar }
import ./forms/open_form { OpenForm }
import ./masthead { Masthead }
import ./panel/inspector { Inspector }
import ./panel/overview { Overview }
import ./state/commands
import ./state/selection

view Page() {
  var keys = shortcuts.Listener()

  <div
    class="app"
    on.keydown={if @keys.press(event, commands.available) is some(id) { commands.run(id) }}
  >
    <Masthead/>
    <main><Calendar/></main>
    if selection.egg is some(egg) and selection.day is some(day) {
      <Inspector egg={egg} day={day}/>
    } else {
      <Overview/>
    }
    <OpenForm/>
    <dialog.ConfirmDialog/>
    <toasts.ToastList/>
    <tooltips.Tooltips/>
  </div>
}
