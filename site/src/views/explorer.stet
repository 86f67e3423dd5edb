// Climbs or descends from a page, a branch at a time.
import icons { Icon }
import extra/tree_view
import widgets/tabs
import ../branches { branches, is_loop, links_of, row_id, rows_above }
import ../desk
import ../graph { Direction }
import ../place
import ../routes { articles_under }
import ../scrolling
import ../trail { Trail }
import ./link_button { LinkButton }
import ./names { PageIcon, name_of }

pub view Explorer(trail: Trail) {
  <tabs.Tabs
    id="direction"
    aria-label="Direction"
    items={Direction.all}
    selected={trail.direction}
    on.select={if value != trail.direction { scrolling.browse(trail.turned_round(desk.pasted)) }}
  >
    view label(direction) {
      if direction == :up {
        <Icon name={icons.arrow_up}/>"Climb"
      } else {
        <Icon name={icons.arrow_down}/>"Descend"
      }
    }
  </tabs.Tabs>
  <tabs.Panel id="direction" class="explorer">
    <a class="page-link root" href={place.address_of(Trail { ..trail, links: [] })}>
      <PageIcon page={trail.start}/>{name_of(trail.start)}
    </a>
    <Branches key={"{trail.start} {trail.direction.name}"} trail={trail}/>
  </tabs.Panel>
}

view Branches(trail: Trail) {
  var open = rows_above(trail)
  live items = branches(desk.graph, Trail { ..trail, links: [] }, @open)

  task reveal_trail {
    restart on trail

    for id in rows_above(trail) {
      if not @open.has(id) { @open.push(id) }
    }
  }

  if @items.is_empty() {
    <p class="hint">
      if trail.direction == :up { "It isn’t in any category." } else { "Nothing is filed in it." }
    </p>
  } else {
    <tree_view.Tree
      class="branches"
      items={@items}
      label={if trail.direction == :up { "Categories above" } else { "Pages below" }}
      selected={row_id(trail.links)}
      selects_branches={true}
      open={@open}
      on.open={@open = value}
      on.select={scrolling.browse(Trail { ..trail, links: links_of(value) })}
    >
      view text(row) {
        <Branch trail={Trail { ..trail, links: links_of(row.id) }}/>
      }
      view buttons(row) {
        if links_of(row.id).last() is some(id) { <LinkButton id={id}/> }
      }
    </tree_view.Tree>
    <p class="hint">"Pick a row to ask why. A number counts a category’s articles, once each."</p>
  }
}

view Branch(trail: Trail) {
  id = trail.links.last() else return
  link = desk.graph.links[id]
  page = link.end(trail.direction)

  <span
    class="branch is-{link.state.name}"
    class.drifts={desk.ties[id] == :drift}
    title={name_of(page)}
  >
    if desk.ties[id] == :drift {
      <Icon name={icons.zap} aria-label="The subject drifts to"/>
    } else {
      <PageIcon page={page}/>
    }
    <span class="name">{name_of(page)}</span>
    if link.state == :locked {
      <span class="lock"><Icon name={icons.lock} aria-label="Locked"/></span>
    }
    <small>
      if link.state == :cut {
        "cut"
      } else if is_loop(desk.graph, trail) {
        "loop"
      } else if desk.pasted.pages[page].is_category {
        {articles_under(desk.graph, :standing, page).size.with_commas()}
      }
    </small>
  </span>
}
