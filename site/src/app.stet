// A breeding season calendar that matches rare birds' eggs with incubators and foster parents.
import widgets/dialog
import widgets/shortcuts
import widgets/tabs
import widgets/toasts
import widgets/tooltips
import ./calendar/calendar { Calendar }
import ./forms/open_form { OpenForm }
import ./lists/diary { Diary }
import ./lists/hatch_list { HatchList }
import ./masthead { Masthead }
import ./panel/inspector { Inspector }
import ./panel/overview { Overview }
import ./state/commands
import ./state/selection

table View | title: Str {
  calendar | "Calendar"
  hatching | "Hatching"
  diary    | "Diary"
}

view Page() {
  var shown = View.calendar
  var keys = shortcuts.Listener()

  <div
    class="app"
    on.keydown={if @keys.press(event, commands.available) is some(id) { commands.run(id) }}
  >
    <Masthead>
      <tabs.Tabs
        id="views"
        aria-label="Views"
        items={View.all}
        selected={@shown}
        on.select={@shown = value}
      >
        view label(choice) { {choice.title} }
      </tabs.Tabs>
    </Masthead>
    <main>
      <tabs.Panel id="views">
        match @shown {
          :calendar => <Calendar/>
          :hatching => <HatchList/>
          :diary => <Diary/>
        }
      </tabs.Panel>
    </main>
    if selection.egg is some(egg) and selection.day is some(day) {
      <Inspector egg={egg} day={day}/>
    } else {
      <Overview/>
    }
    <OpenForm/>
    <dialog.ConfirmDialog/>
    <toasts.ToastList/>
    <tooltips.Tooltips/>
  </div>
}
