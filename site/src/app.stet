import icons { Icon }
import site
import widgets/toasts
import ./desk
import ./place
import ./views/explorer { Explorer }
import ./views/finder { Finder, Oddities }
import ./views/overview { Overview }
import ./views/paste_dialog { PasteButton }
import ./views/question { Question }
import ./views/verdict { Verdict }
import ./views/worklist { Worklist }

const config = site.Config { base: "./" }

view Page() {
  <div class="desk">
    <header class="masthead">
      <a class="wordmark" href="?"><Icon name={icons.folder_tree}/>"Why Is This Filed Here"</a>
      <Finder/>
      <div class="row end">
        <button
          class="ghost icon"
          aria-label="Undo"
          title="Undo"
          disabled={not desk.history.can_undo()}
          on.click={desk.undo_change()}
        >
          <Icon name={icons.undo_2}/>
        </button>
        <button
          class="ghost icon"
          aria-label="Redo"
          title="Redo"
          disabled={not desk.history.can_redo()}
          on.click={desk.redo_change()}
        >
          <Icon name={icons.redo_2}/>
        </button>
        <PasteButton/>
      </div>
    </header>
    // The key starts each new place at the top of its page.
    <main class="stage" key={place.trail?.path(desk.pasted) else ""}>
      if place.membership is some(asked) {
        <Question asked={asked}/>
      } else if place.trail is some(trail) {
        <Overview key={"{trail.start} {trail.direction.name}"} trail={trail}/>
      }
    </main>
    <aside class="bench" aria-label="Cuts">
      if place.membership is some(asked) { <Verdict asked={asked}/> }
      <Worklist/>
    </aside>
    <nav class="browser" aria-label="Browse">
      if place.trail is some(trail) { <Explorer trail={trail}/> }
      <Oddities/>
    </nav>
    <toasts.ToastList/>
  </div>
}
