// Every category above a page, or every article below it.
import fields
import icons { Icon }
import extra/data_table
import extra/data_table/selection
import ../desk
import ../place
import ../survey { relatives }
import ../trail { Trail }
import ./chain { Chain, DrawnChain }
import ./names { PageLink, name_of }
import ./plan_link { PlanLink }
import ./tick_bar { TickBar }

// `at` is the row's position among the relatives.
data Row { at: Int, name: Text, drifts: Text, links: Int }
Row is fields.Fields

pub view Overview(trail: Trail) {
  live is_up = trail.direction == :up
  live listed = relatives(desk.graph, desk.ties, trail.start, trail.direction)
  live rows = List.filled_by(@listed.size, at => row_for(at, @listed[at]))
  live columns = [
    data_table.column("name", if @is_up { "Category" } else { "Article" }),
    data_table.column("drifts", "Drifts on its shortest route"),
    data_table.column("links", "Links", numeric: true),
  ]
  live table = data_table.table(@rows, row => row.name, @columns)
  live marked = Set.of(desk.book.marked_under(desk.graph, trail.start))

  // The table's own selection won't do, since a search clears it.
  var ticks = selection.empty<Row>()
  live ticked = @rows.filter(row => @ticks.picked.has(row.name)).map(row => @listed[row.at].page)

  task untick_leavers {
    restart on @rows

    @ticks.keep_only(Set.of(@rows.map(row => row.name)))
  }

  fn tick(some_rows: [Row], is_ticked: Bool) {
    @ticks.set(some_rows.map(row => (row.name, row)), is_ticked)
  }

  <hgroup>
    if @is_up {
      <h1>"Where is "<PageLink page={trail.start}/>" filed?"</h1>
    } else {
      <h1>"What’s filed under "<PageLink page={trail.start}/>"?"</h1>
    }
    <p class="answer">{summary(@listed, @is_up)}</p>
  </hgroup>
  if place.category is some(category) and desk.count_marks(category) > 0 {
    <div class="to-plan"><PlanLink category={category} marks={desk.count_marks(category)}/></div>
  }
  if not @listed.is_empty() {
    <data_table.Search table={@table}/>
    if not @is_up {
      <TickBar
        category={trail.start}
        ticked={@ticked}
        matches={if @table.shown_query.is_filtered() { @table.total } else { none }}
        on.tick_all={tick(@table.matching_rows(), true)}
        on.clear={@ticks = selection.empty<Row>()}
      />
    }
    <data_table.Table table={@table} label={if @is_up { "Categories" } else { "Articles" }}>
      view cell(row, field) {
        relative = @listed.get(row.at) else return
        match field {
          "name" => {
            <span class="relative">
              if not @is_up {
                <label class="tick">
                  <input
                    type="checkbox"
                    aria-label="Tick {row.name}"
                    checked={@ticks.picked.has(row.name)}
                    on.change={tick([row], checked)}
                  />
                </label>
              }
              <a class="row-link page-link" href={place.address_of(relative.trail)}>{row.name}</a>
              if not @is_up and @marked.has(relative.page) {
                <span class="badge danger"><Icon name={icons.flag}/>"Wrong"</span>
              }
            </span>
          }
          "drifts" => if not row.drifts.is_empty() {
            <Drifts links={drifts_on(relative)}/>
          }
          else => "{row.links}"
        }
      }
    </data_table.Table>
    <data_table.Footer table={@table}/>
  }
}

view Drifts(links: [Int]) {
  <span class="drift-names">
    <Icon name={icons.zap}/>
    <span>
      for at, id in links key id {
        if at > 0 { "; " }
        <span><DrawnChain chain={Chain.of_link(id)}/></span>
      }
    </span>
  </span>
}

fn drifts_on(relative: survey.Relative) -> List<Int> {
  relative.trail.links.filter(id => desk.ties[id] == :drift)
}

fn row_for(at: Int, relative: survey.Relative) -> Row {
  drifts = drifts_on(relative).map(id => Chain.of_link(id).unseen_text()).join("; ")
  Row { at, name: name_of(relative.page), drifts, links: relative.trail.links.size }
}

fn summary(listed: [survey.Relative], is_up: Bool) -> Text {
  if listed.is_empty() {
    return if is_up { "It isn’t under any category." } else { "No article is under it." }
  }

  total = if is_up {
    listed.size.with_noun("category", "categories")
  } else {
    listed.size.with_noun("article", "articles")
  }

  direct = listed.count(relative => relative.trail.links.size == 1)
  inherited = listed.size - direct
  "{total}: {direct.with_commas()} direct and {inherited.with_commas()} inherited. Pick one to ask why."
}
