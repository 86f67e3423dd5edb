import icons { Icon }
import ../desk
import ./finder { Finder }
import ./paste_dialog { PasteButton }
import ./saving { SavingAlerts }

pub view Masthead() {
  <header class="masthead">
    <a class="wordmark" href="?"><Icon name={icons.folder_tree}/>"Why Is This Filed Here"</a>
    <Finder/>
    <div class="row end">
      <Tool
        label="Undo"
        icon={icons.undo_2}
        disabled={not desk.history.can_undo()}
        on.click={desk.undo_change()}
      />
      <Tool
        label="Redo"
        icon={icons.redo_2}
        disabled={not desk.history.can_redo()}
        on.click={desk.redo_change()}
      />
      <PasteButton/>
    </div>
    <SavingAlerts/>
  </header>
}

view Tool(label: Str, icon: icons.Drawing, ...button) {
  <button class="ghost icon" aria-label={label} data-tip={label} ...><Icon name={icon}/></button>
}
