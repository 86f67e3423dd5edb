import ./between { between }
import ./helpers { SmallLink, crossing_links, distance_to_path, link, small_graph }
import ./reading/paste { read_links }

const ends = Membership { page: 0, category: 6 }

fn chart_of(links: [SmallLink]) -> Chart {
  graph = small_graph(links)
  lay_out(graph, ends, between(graph, ends, []))
}

fn Chart.place_of(self, page: Int) -> Point? { @cards.first_where(card => card.page == page)?.at }

test "a chain is drawn straight up" {
  chart = chart_of([link(0, 3), link(3, 6)])
  expect chart.cards.map(card => (card.page, card.at.y)) == [(0, 172.0), (3, 100.0), (6, 28.0)]
  expect chart.wires[0].path() == "M45.5 172.0 C45.5 136.0 45.5 136.0 45.5 100.0"
  expect chart.knobs[0].at == Point { x: 45.5, y: 136.0 }
}

test "links that cross, or that go both ways, have knobs of their own" {
  crossing = [link(0, 2), link(0, 3), link(2, 4), link(2, 5), link(3, 4), link(3, 5)]
  chart = chart_of(crossing + [link(4, 6), link(5, 6), link(4, 2)])
  expect chart.wires.filter(wire => wire.is_downward).map(wire => wire.link) == [8]
  expect chart.knobs.size == 9
  expect_sound_knobs(chart)
}

test "given room, no knob sits on another link's line" {
  graph = read_links(crossing_links).graph
  asked = Membership { page: 0, category: 3 }
  chart = lay_out(graph, asked, between(graph, asked, []))
  expect chart.knobs.size == 11
  for knob in chart.knobs {
    for wire in chart.wires.filter(it => it.link != knob.link) {
      expect distance_to_path(wire.path(), knob.at.x, knob.at.y) > 8.0
    }
  }
}

test "cards stay apart and in view, and each wire joins its own two" (extra: List<SmallLink>) {
  // The reader refuses a page that's filed in itself.
  links = [link(0, 3), link(3, 6)] + extra.filter(it => it.child != it.parent)
  chart = chart_of(links)
  for at, card in chart.cards {
    expect card.width / 2.0 < card.at.x < chart.width - card.width / 2.0
    expect (card.at.y == margin) == (card.page == 6) and margin <= card.at.y < chart.height
    for other in chart.cards[..at] {
      expect card.at.y != other.at.y or (card.at.x - other.at.x).abs() > card.width
    }
  }

  for wire in chart.wires {
    expect wire.points.first() == chart.place_of(links[wire.link].child)
    expect wire.points.last() == chart.place_of(links[wire.link].parent)
  }
}

// With its scissors, a knob is 28 wide and 28 tall. A card is as tall.
fn has_room(cards: [Card], knobs: [Knob], at: Point) -> Bool {
  knobs.all(it => (it.at.x - at.x).abs() > 28.0 or (it.at.y - at.y).abs() > 28.0)
    and cards.all(
      it => (it.at.x - at.x).abs() > it.width / 2.0 + 14.0 or (it.at.y - at.y).abs() > 28.0
    )
}

fn expect_sound_knobs(chart: Chart) {
  for at, knob in chart.knobs { expect has_room(chart.cards, chart.knobs[..at], knob.at) }
  for wire in chart.wires {
    match chart.knobs.filter(knob => knob.link == wire.link) {
      [knob] => expect distance_to_path(wire.path(), knob.at.x, knob.at.y) < 0.5
      others => {
        // It may go without only if the place for one is taken.
        y = wire.middle_y()
        middle = Point { x: wire.x_at(y) else panic("a wire passes its own middle"), y }
        expect others.is_empty() and not has_room(chart.cards, chart.knobs, middle)
      }
    }
  }
}

test "each knob is on its own wire, and clear of all the rest" (extra: List<SmallLink>) {
  links = [link(0, 3), link(3, 6)] + extra.filter(it => it.child != it.parent)
  expect_sound_knobs(chart_of(Set.of(links.map(it => link(it.child, it.parent))).keys()))
}

test "a map that's too crowded leaves a knob out" {
  loops = [link(3, 1), link(1, 4), link(4, 5), link(5, 4), link(5, 3), link(4, 2), link(2, 4)]
  chart = chart_of([link(0, 3), link(3, 6), link(3, 4), link(2, 1)] + loops)
  expect (chart.wires.size, chart.knobs.size) == (11, 10)
  expect_sound_knobs(chart)
}
