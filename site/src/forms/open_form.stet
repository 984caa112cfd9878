// Draws whichever form is open.
import ../state/editor
import ./place_forms { FosterForm, IncubatorForm, PensForm }

pub view OpenForm() {
  current = editor.current else return

  match current {
    :foster(id) => <FosterForm id={id}/>
    :incubator(id) => <IncubatorForm id={id}/>
    :pens => <PensForm/>
  }
}
