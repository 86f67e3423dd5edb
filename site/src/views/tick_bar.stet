// Counts the articles that are ticked in a category's table, and decides about them all at once.
import icons { Icon }
import ../desk
import ./names { name_of }

// `matches` is how many articles the search finds, if there is one.
pub view TickBar(category: Int, ticked: List<Int>, matches: Int?, on.tick_all, on.clear) {
  // The button that was pressed is disabled now, and would drop the focus.
  fn clear() {
    on.clear()
    Window.focus("tick-bar")
  }

  <div class="tick-bar" id="tick-bar" role="group" aria-label="Ticked articles" tabindex="-1">
    <div class="row">
      <button class="small" disabled={matches == some(0)} on.click={on.tick_all()}>
        <Icon name={icons.list_checks}/>
        if matches is some(count) {
          "Tick {count.with_noun("match", "matches")}"
        } else {
          "Tick all"
        }
      </button>
      <button class="ghost small" disabled={ticked.is_empty()} on.click={clear()}>
        "Untick all"
      </button>
      <span class="tick-count" role="status">"{ticked.size.with_commas()} ticked"</span>
    </div>
    <div class="row">
      <button
        class="small is-cutting"
        disabled={ticked.is_empty()}
        on.click={
          desk.mark_wrong(desk.titles_under(ticked, category))
          clear()
        }
      >
        <Icon name={icons.flag}/>"Mark as wrong"
      </button>
      <button
        class="small"
        disabled={ticked.is_empty()}
        on.click={
          desk.unmark(desk.titles_under(ticked, category))
          clear()
        }
      >
        "Unmark"
      </button>
      <button
        class="small is-held"
        disabled={ticked.is_empty()}
        data-tip="Lock each one’s shortest route to {name_of(category)}"
        on.click={
          desk.keep(ticked, category)
          clear()
        }
      >
        <Icon name={icons.lock}/>"Keep"
      </button>
    </div>
  </div>
}
