// Where someone has got to by climbing or descending from a page.
import ./graph { Direction, Graph }

pub data Membership { page: Int, category: Int }

// `links` are in the order in which they were followed.
pub data Trail { start: Int, direction: Direction, links: List<Int> = [] }

// A category opens on its members, and an article, which has none, on its categories.
pub fn trail_at(graph: Graph, page: Int) -> Trail {
  Trail { start: page, direction: if graph.pages[page].is_category { :down } else { :up } }
}

pub fn Trail.pages(self, graph: Graph) -> List<Int> {
  [@start] + @links.map(id => graph.links[id].end(@direction))
}

// The links from the lowest page to the highest, whichever way they were followed.
pub fn Trail.route(self) -> List<Int> {
  if @direction == :up { @links } else { @links.reversed() }
}

// The same links, followed from the other end.
pub fn Trail.turned_round(self, graph: Graph) -> Trail {
  direction = if @direction == :up { Direction.down } else { Direction.up }
  Trail { start: @pages(graph)[@links.size], direction, links: @links.reversed() }
}

// The membership that the trail explains, once it has gone anywhere.
pub fn Trail.membership(self, graph: Graph) -> Membership? {
  route = @route()
  Membership {
    page: graph.links[try route.first()].child,
    category: graph.links[try route.last()].parent,
  }
}

// The trail as it's written in an address. No title can have a bar in it.
pub fn Trail.path(self, graph: Graph) -> Text {
  @pages(graph).map(page => graph.pages[page].full()).join("|")
}

// An address may be older than the links, so this follows a path only for as long as it's true.
pub fn read_trail(graph: Graph, path: Str, direction: Direction) -> Trail? {
  titles = path.split('|').list()
  start = try graph.pages.find_where(title => title.full() == titles[0])
  var trail = Trail { start, direction }, at = start
  for title in titles[1..] {
    onward = graph.links_from(at, direction)
    id = onward.first_where(it => graph.pages[graph.links[it].end(direction)].full() == title)
      else break
    at = graph.links[id].end(direction)
    if trail.pages(graph).has(at) { break }
    trail.links.push(id)
  }

  trail
}
