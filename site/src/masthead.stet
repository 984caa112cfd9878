// The bar along the top of the page.
import icons { Icon }
import ./state/planner

pub view Masthead() {
  <header class="masthead">
    <i class="shell-mark"></i>
    <h1>"Eggs and Foster Nests"</h1>
    <div class="tools">
      <button
        class="ghost icon"
        aria-label="Undo"
        data-tip="Undo"
        disabled={not planner.can_undo}
        on.click={planner.undo_change()}
      >
        <Icon name={icons.undo_2}/>
      </button>
      <button
        class="ghost icon"
        aria-label="Redo"
        data-tip="Redo"
        disabled={not planner.can_redo}
        on.click={planner.redo_change()}
      >
        <Icon name={icons.redo_2}/>
      </button>
    </div>
  </header>
}
