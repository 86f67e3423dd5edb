// Asks why a page is filed under a category, and answers.
import ../desk
import ../place
import ../routes { shortest_route }
import ../survey { count_drifts }
import ../trail { Membership }
import ./names { PageLink }
import ./route_map { RouteMap }
import ./steps { Steps }

pub view Question(asked: Membership) {
  <hgroup>
    <h1>
      "Why is "<PageLink page={asked.page}/>" filed under "<PageLink page={asked.category}/>"?"
    </h1>
    <p class="answer">{answer(asked)}</p>
  </hgroup>
  <RouteMap ends={asked}/>
  <section>
    <h2 class="eyebrow">"One route, step by step"</h2>
    <Steps route={place.route}/>
  </section>
}

fn answer(asked: Membership) -> Text {
  shortest = shortest_route(desk.graph, :standing, asked.page, asked.category)
  if shortest is none { return "It isn’t any more. Every route has been cut." }
  if shortest?.size == 1 { return "Someone filed it there directly." }

  drifts = count_drifts(desk.ties, place.route)
  ending = if drifts == 0 {
    "each of them keeps to the subject"
  } else {
    "the subject drifts at {drifts} of them"
  }

  "Nobody put it there. It’s inherited through {place.route.size} links, and {ending}."
}
