// A drawing of the routes from a page up to a category.
import icons { Icon }
import extra/zoomable { Zoomable }
import ../between { Between, between }
import ../cards { Card }
import ../chart { Chart, lay_out }
import ../desk
import ../offer
import ../place
import ../routes { climb, descend }
import ../trail { Membership }
import ../wires { Wire }
import ./chain { Chain }
import ./link_button { LinkButton }

// Past this, the drawing would be slow to make and too small to read.
const most_links = 400

pub view RouteMap(ends: Membership) {
  live shown = between(desk.pasted, ends, place.route + offer.evidence)

  <figure class="route-map">
    if @shown.links.size > most_links {
      <p class="empty">"These routes have too many links to draw."</p>
    } else {
      <MapAndKey ends={ends} shown={@shown}/>
    }
  </figure>
}

view MapAndKey(ends: Membership, shown: Between) {
  live chart = lay_out(desk.pasted, ends, shown)

  knobless = @chart.wires.size - @chart.knobs.size

  <Zoomable label="Map of the routes"><Drawing ends={ends} chart={@chart}/></Zoomable>
  <figcaption>
    <span class="key is-followed">"The route told below"</span>
    <span class="key drifts">"The subject drifts"</span>
    if not offer.cut.is_empty() { <span class="key is-proposed">"Proposed cut"</span> }
    <span><Icon name={icons.lock_open}/>"Click to lock a link that must stay"</span>
    if knobless > 0 {
      <span class="crowded">
        "Too crowded: {knobless.with_noun("button", "buttons")} left out. "
        "Lock such a link in the tree."
      </span>
    }
    if shown.left_out > 0 {
      <span>"Not drawn: {shown.left_out.with_noun("category", "categories")} on other routes"</span>
    }
  </figcaption>
}

// The cards and knobs are HTML over the wires, so that they're real links and buttons. The style
// sheet scales their positions with the drawing.
view Drawing(ends: Membership, chart: Chart) {
  live above = climb(desk.graph, :standing_but(offer.cut), ends.page)

  <div class="drawing" style.--width={chart.width}>
    <svg viewBox="0 0 {chart.width} {chart.height}" aria-hidden="true">
      for wire in chart.wires { <WirePath wire={wire}/> }
    </svg>
    for card in chart.cards {
      <PageCard
        card={card}
        is_end={card.page == ends.page or card.page == ends.category}
        is_reached={@above.has(card.page)}
      />
    }
    for knob in chart.knobs {
      <span class="knob" style.--x={knob.at.x} style.--y={knob.at.y}>
        <LinkButton id={knob.link}/>
        if offer.cut.has(knob.link) { <span class="snip"><Icon name={icons.scissors}/></span> }
      </span>
    }
  </div>
}

view WirePath(wire: Wire) {
  <path
    class="wire is-{desk.graph.links[wire.link].state.name}"
    class.drifts={desk.ties[wire.link] == :drift}
    class.is-followed={place.route.has(wire.link)}
    class.is-proposed={offer.cut.has(wire.link)}
    class.is-downward={wire.is_downward}
    d={wire.path()}
    data-link={Chain.of_link(wire.link).unseen_text()}
  />
}

view PageCard(card: Card, is_end: Bool, is_reached: Bool) {
  title = desk.pasted.pages[card.page]

  <a
    class="page-card"
    class.is-article={not title.is_category}
    class.is-end={is_end}
    class.is-unreached={not is_reached}
    style.--x={card.at.x}
    style.--y={card.at.y}
    style.--card-width={card.width}
    href={place.page_address(card.page)}
    title={title.full()}
    dir="auto"
  >
    {title.name}
  </a>
}
