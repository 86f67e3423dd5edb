// Pages, and the links that file them in categories. A page or a link is known by its position in
// the graph's list. Categories may be filed in each other in a loop, as they are on real wikis.
import json { Json }

// An article and a category may have the same name, and are then two pages.
pub data Title { name: Text, is_category: Bool }
pub Title is Json

// The title as a wiki writes it.
pub fn Title.full(self) -> Text {
  if @is_category { "Category:{@name}" } else { @name }
}

// The category that has this article's name, or the article that has this category's.
pub fn Title.namesake(self) -> Title {
  claim result.name == @name and result.is_category != @is_category

  Title { name: @name, is_category: not @is_category }
}

// A page and a category that it's in, either by one link or by inheritance.
pub data Pair { page: Title, category: Title }
pub Pair is Json

pub fn Pair.for_namesake(self) -> Pair { Pair { page: @page.namesake(), category: @category } }

// A link that has been cut stays in the graph, so that it can be drawn and restored.
pub type State = open | locked | cut
pub type Direction = up | down
pub data Link { child: Int, parent: Int, state: State = :open }

// The page that a step along this link leaves from.
pub fn Link.start(self, direction: Direction) -> Int {
  if direction == :up { @child } else { @parent }
}

// The page that a step along this link arrives at.
pub fn Link.end(self, direction: Direction) -> Int {
  if direction == :up { @parent } else { @child }
}

pub fn Link.other_end(self, page: Int) -> Int {
  if page == @child { @parent } else { @child }
}

pub type Graph {
  pub readonly pages: List<Title>,
  pub readonly links: List<Link>,
  pub readonly touching: List<List<Int>>,  // For each page, the links that it's an end of.
}
  claim @touching.size == @pages.size
  claim every link in @links {
    0 <= link.child < @pages.size and 0 <= link.parent < @pages.size
  }
  claim every id, link in @links {
    @touching[link.child].has(id) and @touching[link.parent].has(id)
  }
  claim every page, ids in @touching {
    every id in ids {
      @links.get(id) is some(link) and (link.child == page or link.parent == page)
    }
  }

pub fn Graph.new(take pages: List<Title>, take links: List<Link>) -> Graph {
  require links.all(link => 0 <= link.child < pages.size and 0 <= link.parent < pages.size)
  claim result.pages == old pages and result.links == old links

  var touching = List.filled(pages.size, List<Int>())
  for id, link in links {
    touching[link.child].push(id)
    touching[link.parent].push(id)
  }

  Graph { pages, links, touching }
}

// Each title has one page, and each link is there once. So a count of pages is a count of titles,
// and a link can be saved by the titles at its ends.
pub spec fn Graph.has_no_repeats(self) -> Bool {
  @pages.all_distinct(title => title) and @links.all_distinct(link => (link.child, link.parent))
}

pub fn pair_of(graph: Graph, id: Int) -> Pair {
  claim result.page == graph.pages[graph.links[id].child]
  claim result.category == graph.pages[graph.links[id].parent]

  link = graph.links[id]
  Pair { page: graph.pages[link.child], category: graph.pages[link.parent] }
}

// The links to a page's own categories, or down to its own members, whatever their state.
pub fn Graph.links_from(self, page: Int, direction: Direction) -> List<Int> {
  @touching[page].filter(id => @links[id].start(direction) == page)
}

pub fn Graph.neighbors(self, page: Int, direction: Direction) -> List<Int> {
  @links_from(page, direction).map(id => @links[id].end(direction))
}

pub fn Graph.links_that_are(self, state: State) -> List<Int> {
  claim result.all_distinct(id => id) and every id in result { 0 <= id < @links.size }
  claim every id, link in @links { result.has(id) == (link.state == state) }

  List.filled_by(@links.size, id => id).filter(id => @links[id].state == state)
}

// Which links a route may use.
pub type Using =
  | pasted  // All of them, even those that have been cut.
  | standing
  | locked
  | standing_but(List<Int>)  // Those that would stand if these were cut too.

pub fn Graph.allows(self, using: Using, id: Int) -> Bool {
  require 0 <= id < @links.size
  spec is_standing = @links[id].state is :open | :locked
  claim if using is :pasted { result }
  claim if using is :standing { result == is_standing }
  claim if using is :locked { result == (@links[id].state is :locked) }
  claim if using is :standing_but(cut) {
    result == (is_standing and every other in cut { other != id })
  }

  state = @links[id].state
  match using {
    :pasted => true
    :standing => state != :cut
    :locked => state == :locked
    :standing_but(cut) => state != :cut and not cut.has(id)
  }
}
