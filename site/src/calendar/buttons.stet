// The buttons in the calendar that open a form.
import icons { Icon }
import ../state/editor { Form }

pub view AddButton(label: Str, opens: Form) {
  <button class="plain add" aria-label={label} data-tip={label} on.click={editor.open(opens)}>
    <Icon name={icons.plus}/>
  </button>
}

pub view EditButton(name: Str, opens: Form, children: view()) {
  <button
    class="plain"
    aria-label="Edit {name}"
    data-tip="Edit {name}"
    on.click={editor.open(opens)}
  >
    <b>{name}</b>
    children()
  </button>
}
