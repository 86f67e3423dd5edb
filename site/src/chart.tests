import ./between { between }
import ./helpers { SmallLink, distance_to_path, link, small_graph }
import ./wires { are_apart }

const ends = Membership { page: 0, category: 6 }

fn chart_of(links: [SmallLink]) -> Chart {
  graph = small_graph(links)
  lay_out(graph, ends, between(graph, ends, []))
}

fn Chart.place_of(self, page: Int) -> Point? { @cards.first_where(card => card.page == page)?.at }

test "a chain is drawn straight up" {
  chart = chart_of([link(0, 3), link(3, 6)])
  expect chart.cards.map(card => (card.page, card.at.y)) == [(0, 172.0), (3, 100.0), (6, 28.0)]
  expect chart.wires[0].path() == "M45.5 172.0 C45.5 136.0 45.5 136.0 45.5 100.0"
  expect chart.wires[0].knob == Point { x: 45.5, y: 136.0 }
}

test "links that cross, or that go both ways, have knobs of their own" {
  crossing = [link(0, 2), link(0, 3), link(2, 4), link(2, 5), link(3, 4), link(3, 5)]
  wires = chart_of(crossing + [link(4, 6), link(5, 6), link(4, 2)]).wires
  expect wires.filter(wire => wire.is_downward).map(wire => wire.link) == [8]
  for at, wire in wires {
    expect wires[..at].all(other => are_apart(other.knob, wire.knob))
  }
}

test "cards stay apart and in view, and each wire joins its own two" (extra: List<SmallLink>) {
  // The reader refuses a page that's filed in itself.
  links = [link(0, 3), link(3, 6)] + extra.filter(it => it.child != it.parent)
  chart = chart_of(links)
  for at, card in chart.cards {
    expect card.width / 2.0 < card.at.x < chart.width - card.width / 2.0
    expect (card.at.y == margin) == (card.page == 6) and margin <= card.at.y < chart.height
    for other in chart.cards[..at] {
      expect card.at.y != other.at.y or (card.at.x - other.at.x).abs() > card.width
    }
  }

  for wire in chart.wires {
    expect wire.points.first() == chart.place_of(links[wire.link].child)
    expect wire.points.last() == chart.place_of(links[wire.link].parent)
  }
}

// With its scissors, a knob is 28 wide and 28 tall. A card is as tall.
test "each knob is on its own wire, and clear of all the rest" (extra: List<SmallLink>) {
  links = [link(0, 3), link(3, 6)] + extra.filter(it => it.child != it.parent)
  chart = chart_of(Set.of(links.map(it => link(it.child, it.parent))).keys())
  for at, wire in chart.wires {
    (x, y) = (wire.knob.x, wire.knob.y)
    expect distance_to_path(wire.path(), x, y) < 0.5
    for other in chart.wires[..at] {
      expect (other.knob.x - x).abs() > 28.0 or (other.knob.y - y).abs() > 28.0
    }

    for card in chart.cards {
      expect (card.at.x - x).abs() > card.width / 2.0 + 14.0 or (card.at.y - y).abs() > 28.0
    }
  }
}
