// Tells her when her work isn't safe in the browser's storage.
import browser
import ../desk

pub view SavingAlerts() {
  if desk.is_unsaved {
    <p class="alert danger" role="alert">
      "This browser couldn’t save your work, so it will be lost when you leave. "
      "Copy any edits from the Cut tab first."
    </p>
    <AskBeforeUnloading/>
  } else if desk.is_unreadable {
    <p class="alert warning" role="alert">
      "Your saved work couldn’t be read, so this is the sample. If you go on, the browser keeps it "
      "in its storage as “workbook.unread”."
    </p>
  }
}

// While this is drawn, the browser asks before the tab is reloaded or closed. The router's
// `ask_before_leaving` would also ask at each of the page's own links, which lose nothing.
pub view AskBeforeUnloading() {
  task ask {
    window.on_beforeunload(event => event.prevent_default())
    await until false  // The listener lasts as long as the task.
  }
}
