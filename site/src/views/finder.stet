// Two ways to find somewhere to start: by name, or among the oddest memberships.
import text_search
import widgets/combobox
import ../desk
import ../place
import ../survey { oddities }
import ../trail { trail_at }
import ./names { PageIcon, name_of }

const most_matches = 12

pub view Finder() {
  var query = ""
  live names = desk.pasted.pages.map(title => text_search.fold(title.name))
  live matches = best_matches(@names, @query)

  <combobox.Combobox
    class="finder"
    aria-label="Find a page"
    placeholder="Find an article or a category"
    text={@query}
    options={@matches}
    mode={:auto_highlight}
    no_options="No page has that in its name."
    on.input={@query = value}
    on.pick={
      @query = ""
      place.go(trail_at(desk.pasted, value))
    }
  >
    view row(page) { <PageIcon page={page}/>{desk.pasted.pages[page].full()} }
  </combobox.Combobox>
}

// The shortest names come first, so a name that's typed in full is never crowded out.
fn best_matches(names: [Text], query: Str) -> List<Int> {
  typed = text_search.fold(query.replace("_", " ").trim())
  wanted = typed.strip_prefix("category:") else typed
  var found = List.filled_by(names.size, page => page).filter(page => names[page].contains(wanted))
  if not wanted.is_empty() { found.sort_by(page => names[page].size) }
  found.truncate(most_matches)
  found
}

pub view Oddities() {
  live trails = oddities(desk.graph, desk.ties)

  if not @trails.is_empty() {
    <section class="oddities">
      <h2 class="eyebrow">"Worth asking about"</h2>
      <ul class="rows">
        for trail in @trails key trail.start {
          ends = trail.membership(desk.pasted) else continue
          <li>
            <a class="page-link" href={place.address_of(trail.turned_round(desk.pasted))}>
              {name_of(ends.page)}
              <span class="muted">" under "</span>
              {name_of(ends.category)}
            </a>
          </li>
        }
      </ul>
    </section>
  }
}
