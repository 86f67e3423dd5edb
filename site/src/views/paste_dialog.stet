// Where she pastes or edits the links.
import icons { Icon }
import uploads
import extra/code_view
import widgets/dialog
import widgets/toasts
import ../desk
import ../reading/paste { Reading, read_links, with_line_feeds }
import ../scrolling
import ./saving { AskBeforeUnloading }

const most_lines_shown = 20

pub view PasteButton() {
  var is_open = false

  // A draft outlasts Escape, so that a slip of the hand doesn't lose it. Only Cancel drops it.
  var draft = ""
  var untouched = ""

  // The sample is left out of the field, or her first paste would be mixed up with it.
  live in_use = if desk.book.text == desk.sample { "" } else { desk.book.text }

  fn open() {
    if @draft == @untouched {
      @untouched = @in_use
      @draft = @untouched
    }

    @is_open = true
  }

  fn finish() {
    @draft = @untouched
    @is_open = false
  }

  <button on.click={open()}><Icon name={icons.clipboard_paste}/>"Paste links"</button>
  if @draft != @untouched { <AskBeforeUnloading/> }
  if @is_open {
    <dialog.AlertDialog class="paste" aria-labelledby="paste-heading" on.close={@is_open = false}>
      <Editor
        text={edit @draft}
        is_stale={@untouched != @in_use}
        on.cancel={finish()}
        on.accept={
          desk.replace_text(@draft)
          scrolling.show_question()
          finish()
        }
      />
    </dialog.AlertDialog>
  }
}

view Editor(edit text: Text, is_stale: Bool, on.cancel, on.accept) {
  live reading = read_links(@text)
  live highlights = @reading.problems.map(problem => code_view.Mark {
    line: problem.line_number,
    start: 0,
    end: problem.line.size,
  })

  action open_file(file: File) {
    restart if running

    if await Files.read_text(file) is some(content) {
      @text = with_line_feeds(content)
    } else {
      toasts.show("That file isn’t UTF-8 text.", kind: :error)
    }
  }

  <div class="stack">
    <h2 id="paste-heading">"Paste category links"</h2>
    <Formats/>
    <div class="row">
      <button
        class="small"
        on.click={
          @text = ""
          Window.focus("links")
        }
      >
        "Clear"
      </button>
      <uploads.FileButton
        class="small"
        multiple={false}
        on.files={for file in value { open_file(file) }}
      >
        "Open a file"
      </uploads.FileButton>
      <button class="small" on.click={@text = desk.sample}>"Load the sample"</button>
    </div>
    // Tab indents in this field, so the first Escape only leaves it for the buttons.
    <div on.keydown.escape.prevent={Window.focus("paste-buttons")}>
      <code_view.CodeField
        id="links"
        aria-label="Links"
        autofocus
        placeholder="Teaspoon > Spoons > Cutlery"
        marks={@highlights}
        value={edit @text}
      />
    </div>
    <Problems reading={@reading}/>
    <Doubts reading={@reading}/>
    if is_stale {
      <p class="alert warning" role="alert">
        "Your links have changed since you began this draft, and using it would replace them. "
        "To start from them, cancel."
      </p>
    }
    <footer class="row" id="paste-buttons" tabindex="-1">
      <p class="tally muted" role="status">{tally(@reading)}</p>
      <button on.click={on.cancel()}>"Cancel"</button>
      <button class="primary" disabled={@reading.graph.links.is_empty()} on.click={on.accept()}>
        "Use these links"
      </button>
    </footer>
  </div>
}

view Formats() {
  <div class="formats muted">
    <p>
      "On each line, put a page and then what it’s filed in. Columns from a spreadsheet work too."
    </p>
    <code>"Teaspoon > Spoons > Cutlery"</code><span>"A link, or a whole chain of them"</span>
    <code>"Teaspoon [[Category:Spoons]]"</code><span>"Wikitext"</span>
    <code>"Tea > Category:Tea"</code>
    <span>"Two pages. A category with the prefix needs it every time."</span>
  </div>
}

view Problems(reading: Reading) {
  count = reading.problems.size

  if count > 0 {
    <div class="problems">
      <strong>"{count.with_noun("line", "lines")} can’t be read, and will be skipped."</strong>
      <ul>
        for problem in reading.problems[..min(count, most_lines_shown)] {
          <li>
            "Line {problem.line_number}, “{problem.line.first_bytes(60)}”: {problem.fault.advice}"
          </li>
        }
      </ul>
    </div>
  }
}

view Doubts(reading: Reading) {
  count = reading.doubts.size

  if count > 0 {
    <div class="doubts">
      <strong>
        "{count.with_noun("line", "lines")} will be read as filing an article, though a category has the same name."
      </strong>
      <ul>
        for doubt in reading.doubts[..min(count, most_lines_shown)] {
          <li>
            "Line {doubt.line_number}: Write “Category:{doubt.name}” for the category, or “:{doubt.name}” for the article."
          </li>
        }
      </ul>
    </div>
  }
}

fn tally(reading: Reading) -> Text {
  pages = reading.graph.pages
  links = reading.graph.links.size.with_noun("link", "links")
  articles = pages.count(title => not title.is_category).with_noun("article", "articles")
  categories = pages.count(title => title.is_category).with_noun("category", "categories")
  "{links}, {articles} and {categories}"
}
