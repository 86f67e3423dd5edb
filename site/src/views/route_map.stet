// A drawing of the routes from a page up to a category.
import extra/zoomable { Zoomable }
import ../between { between }
import ../chart { Card, Chart, card_height, lay_out }
import ../desk
import ../place
import ../routes { climb, descend }
import ../trail { Membership }
import ../wires { Wire }

// Past this, the drawing would be slow to make and too small to read.
const most_links = 400
const least_width = 460.0

pub view RouteMap(ends: Membership) {
  live shown = between(desk.pasted, ends, place.route)

  <figure class="route-map">
    if @shown.links.size > most_links {
      <p class="empty">"These routes have too many links to draw."</p>
    } else {
      <Zoomable label="Map of the routes">
        <Drawing ends={ends} chart={lay_out(desk.pasted, ends, @shown)}/>
      </Zoomable>
      <figcaption>
        <span class="key is-followed">"The route told below"</span>
        <span class="key drifts">"The subject drifts"</span>
        if @shown.left_out > 0 {
          <span>
            "Not drawn: {@shown.left_out.with_noun("category", "categories")} on other routes"
          </span>
        }
      </figcaption>
    }
  </figure>
}

view Drawing(ends: Membership, chart: Chart) {
  live above = climb(desk.graph, :standing, ends.page)
  live width = max(chart.width, least_width)

  <svg
    class="drawing"
    viewBox="{(chart.width - @width) / 2.0} 0 {@width} {chart.height}"
    style.max-height="{chart.height}px"
  >
    for wire in chart.wires { <Line wire={wire}/> }
    for card in chart.cards {
      <PageCard
        card={card}
        is_end={card.page == ends.page or card.page == ends.category}
        is_reached={@above.has(card.page)}
      />
    }
  </svg>
}

view Line(wire: Wire) {
  <path
    class="wire is-{desk.graph.links[wire.link].state.name}"
    class.drifts={desk.ties[wire.link] == :drift}
    class.is-followed={place.route.has(wire.link)}
    class.is-downward={wire.is_downward}
    d={wire.path()}
    data-link={desk.link_name(wire.link)}
  />
}

view PageCard(card: Card, is_end: Bool, is_reached: Bool) {
  // A link that began the view would be an HTML one, which an SVG doesn't draw.
  <g>
    <a
      class="page-card"
      class.is-end={is_end}
      class.is-lost={not is_reached}
      href={place.page_address(card.page)}
      aria-label={desk.name_of(card.page)}
    >
      <rect
        x={card.at.x - card.width / 2.0}
        y={card.at.y - card_height / 2.0}
        width={card.width}
        height={card_height}
        rx={if desk.pasted.pages[card.page].is_category { 4 } else { 14 }}
      />
      <text x={card.at.x} y={card.at.y}>{card.label}</text>
    </a>
  </g>
}
