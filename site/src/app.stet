import browser
import site
import widgets/shortcuts
import widgets/toasts
import widgets/tooltips
import ./desk
import ./place
import ./scrolling
import ./views/category_plan { CategoryPlan }
import ./views/explorer { Explorer }
import ./views/finder { Oddities }
import ./views/overview { Overview }
import ./views/link_button
import ./views/masthead { Masthead }
import ./views/question { Question }
import ./views/sparing_box
import ./views/tick_bar
import ./views/verdict { Verdict }
import ./views/worklist { Worklist }
import ./workbook { Workbook }

const config = site.Config { base: "./" }

// No handler can go round `desk.change`, and its rule about decisions, except to undo or redo.
claim never uses Storage.set except [desk.change, desk.undo_change, desk.redo_change]

// Only a decision's own button takes it back, so no other action can do that as a second change.
claim never uses Workbook.unlock except [link_button.LinkButton, worklist.StrayLockRow]
claim never uses Workbook.restore except [link_button.LinkButton]
claim never uses Workbook.unmark except [worklist.WrongRow, tick_bar.TickBar]
claim never uses Workbook.set_sparing except [sparing_box.SparingBox]

type Shortcut = undo | redo

view Page() {
  var listener = shortcuts.Listener()
  live commands = [
    shortcuts.Command { id: Shortcut.undo, label: "Undo", keys: "mod+z" },
    shortcuts.Command { id: Shortcut.redo, label: "Redo", keys: "mod+shift+z" },
  ]

  fn press(key: KeyEvent) {
    shortcut = @listener.press(key, @commands) else return
    match shortcut {
      :undo => desk.undo_change()
      :redo => desk.redo_change()
    }
  }

  <div class="desk" on.keydown={press(event)} on.mount={scrolling.watch_links(element)}>
    <Masthead/>
    // The key starts each new place at the top of its page.
    <main class="stage" key={place.path}>
      if place.membership is some(asked) {
        <Question asked={asked}/>
      } else if place.trail is some(trail) {
        <Overview key={trail.direction.name} trail={trail}/>
      }
    </main>
    <aside class="bench" aria-label="Cuts">
      if place.membership is some(asked) { <Verdict asked={asked}/> }
      if place.category is some(category) { <CategoryPlan key={category} category={category}/> }
      <Worklist/>
    </aside>
    <nav class="browser" aria-label="Browse">
      if place.trail is some(trail) { <Explorer trail={trail}/> }
      <Oddities/>
    </nav>
    <toasts.ToastList/>
    <tooltips.Tooltips/>
  </div>
}
