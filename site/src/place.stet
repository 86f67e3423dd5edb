// Where she is in the graph. That's kept in the address, so that Back and bookmarks work.
import router
import ./desk
import ./graph { Direction }
import ./routes { shortest_route }
import ./survey { opening_trail }
import ./trail { Trail, read_trail, trail_at }

live direction = Direction.from_name(router.query("going") else "up") else :up
live asked = read_trail(desk.pasted, router.query("path") else "", @direction)

// This is none only while there are no links at all.
pub live trail: Trail? = if @asked is none { opening_trail(desk.pasted, desk.ties) } else { @asked }
pub live path = @trail?.path(desk.pasted) else ""
pub live membership = @trail?.membership(desk.pasted)

// The category whose table of articles is on show.
pub live category: Int? = if @trail is some(at)
    and at.links.is_empty()
    and at.direction == :down
    and desk.pasted.pages[at.start].is_category {
  at.start
} else {
  none
}

// The route to explain. It's the one that she followed, unless that's been cut and another stands.
pub live route = route_to_explain()

fn route_to_explain() -> List<Int> {
  followed = @trail?.route() else []
  ends = @membership else return []
  if followed.all(id => desk.graph.allows(:standing, id)) { return followed }
  shortest_route(desk.graph, :standing, ends.page, ends.category) else followed
}

pub fn address_of(to: Trail) -> Href { "?path={to.path(desk.pasted)}&going={to.direction.name}" }

pub fn page_address(page: Int) -> Href { address_of(trail_at(desk.pasted, page)) }

// On a narrow screen the plan is below the table, so this goes straight to it.
pub fn plan_address(of: Int) -> Href {
  "?path={trail_at(desk.pasted, of).path(desk.pasted)}&going=down#plan"
}

pub fn go(to: Trail) { router.push(address_of(to)) }
