// What the forms have in common.
import time { Date }
import unicode
import widgets/dialog
import ../state/editor

pub type Name = Text where not unicode.trim(it).is_empty(), "Enter a name."
pub type EnteredDate = Date where 1970 <= it.year <= 2199, "Enter a year from 1970 to 2199."

// A click outside doesn't close it, so that a stray one can't lose what has been typed.
pub view FormDialog(title: Str, children: view()) {
  <dialog.AlertDialog class="entry" role="dialog" aria-label={title} on.close={editor.close()}>
    <h2>{title}</h2>
    children()
  </dialog.AlertDialog>
}

pub view FormFooter(can_delete: Bool = false, delete: Str = "Delete", on.delete) {
  if editor.objection is some(reason) { <p class="alert danger" role="alert">{reason}</p> }
  <footer>
    if can_delete {
      <button type="button" class="ghost danger delete" on.click={on.delete()}>{delete}</button>
    }
    <button type="button" on.click={editor.close()}>"Cancel"</button>
    <button class="primary">{editor.save_label}</button>
  </footer>
}
