// The bar along the top of the page.
import icons { Icon }
import uploads { FileButton }
import widgets/menus { Menu, MenuItem }
import ./state/editor
import ./state/planner
import ./state/season_files

pub view Masthead(children: view()) {
  <header class="masthead">
    <i class="shell-mark"></i>
    <h1>"Eggs and Foster Nests"</h1>
    children()
    <div class="tools">
      <button
        class="ghost icon"
        aria-label="Undo"
        data-tip="Undo"
        disabled={not planner.can_undo}
        on.click={planner.undo_change()}
      >
        <Icon name={icons.undo_2}/>
      </button>
      <button
        class="ghost icon"
        aria-label="Redo"
        data-tip="Redo"
        disabled={not planner.can_redo}
        on.click={planner.redo_change()}
      >
        <Icon name={icons.redo_2}/>
      </button>
      <button class="ghost" on.click={editor.open(:species)}>
        <Icon name={icons.hourglass}/>"Timings"
      </button>
      <SeasonMenu/>
      <FileButton
        class="ghost"
        accept=".json"
        multiple={false}
        on.files={for file in value { season_files.open(file) }}
      >
        <Icon name={icons.folder_open}/>"Open"
      </FileButton>
      <AddMenu/>
    </div>
    if planner.has_save_failed {
      <p class="alert danger" role="alert">"This browser couldn’t save your changes."</p>
    } else if planner.is_unreadable {
      <p class="alert danger" role="alert">
        "The season that was saved here can’t be read, so this is the example."
      </p>
    }
  </header>
}

view SeasonMenu() {
  <Menu class="ghost">
    view label() { <Icon name={icons.calendar_range}/>"Season" }
    <MenuItem on.click={editor.open(:new_season)}>"Start a new season"</MenuItem>
    <MenuItem on.click={season_files.download()}>"Download this season"</MenuItem>
    <MenuItem on.click={season_files.open_example()}>"Open the example"</MenuItem>
  </Menu>
}

view AddMenu() {
  <Menu class="primary">
    view label() { <Icon name={icons.plus}/>"Add" }
    for id, pair in planner.season.pairs key id {
      <MenuItem on.click={editor.open(:clutch(id, pair.layings.size))}>
        "A clutch from {pair.name}"
      </MenuItem>
    }
    <MenuItem on.click={editor.open(:pair(none))}>"A breeding pair"</MenuItem>
    <MenuItem on.click={editor.open(:foster(none))}>"A foster pair"</MenuItem>
    <MenuItem on.click={editor.open(:incubator(none))}>"An incubator"</MenuItem>
  </Menu>
}
