// Decides what's in view after each step. The tree scrolls to its selected row whenever that row
// appears or changes, and where it has no column of its own it takes the whole page along. So this
// waits for the tree, and has the last word.
import browser
import page
import router
import ./desk
import ./place
import ./trail { Trail }

// This has to match the query in style.css that stacks the page in one column.
const one_column = "(max-width: 48rem)"

type Sight = question | selected_row | same_place

var last_path: Text? = none

task follow_changes {
  restart on place.path, desk.book

  show(if @last_path == place.path { :same_place } else { :question })
  @last_path = place.path
}

// A link or a new list may ask the question that's already open, which isn't a change of place.
pub fn show_question() { show(:question) }

pub fn watch_links(inside: HTMLElement) {
  inside.on_click(click => {
    // With one of these keys, a link opens somewhere else.
    if click.ctrl_key or click.meta_key or click.shift_key or click.alt_key { return }
    if click.target?.as<Element>()?.closest("a") is not none { show_question() }
  })
}

// Goes to another trail without leaving the tree, unless there's no row to stay with.
pub fn browse(to: Trail) {
  if to.links.is_empty() { return place.go(to) }
  router.step(place.address_of(to))
  show(:selected_row)
}

// A handler calls this before `follow_changes` does, so what it asks for wins.
action show(sight: Sight) {
  skip if running

  top = window.scroll_y
  await next_draw()
  match sight {
    :question => if place.membership is not none {
      window.scroll_to(0.0, 0.0)
      document.query_selector(".stage")?.scroll_to(0.0, 0.0)
      bring_into_view(".stage h1")
    }
    :selected_row => bring_into_view(".branches [aria-selected='true']")
    :same_place => {
      window.scroll_to(0.0, top)
      if Window.matches_media(one_column) { stay_with_work() }
    }
  }
}

// A decision can make a verdict or a plan much longer or shorter, and in one column that can leave
// only the tree in the window. In two, following it would lead to the top of the page.
fn stay_with_work() {
  // It gets the focus when a new answer replaces the button that she pressed.
  bring_into_view(".offer:focus h2")

  part = ".bench > :focus-within"
  box = page.rect(part) else return
  if box.y + box.height <= 0.0 or box.y >= F64(window.inner_height) { bring_into_view(part) }
}

fn bring_into_view(selector: Str) {
  document.query_selector(selector)?.scroll_into_view(block: :nearest)
}
