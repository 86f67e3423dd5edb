import ./drift
import ./reading/paste { read_links }

// The way to "Teatime things" is the longest, but only the way to "Lava" drifts.
const text =
  "Cup > Teacups > Teacup sets > Tea sets > Teatime things\nCup > Pottery > Lava\nPumice > Lava"

fn surveyed(start: Int, direction: Direction) -> List<Text> {
  graph = read_links(text).graph
  listed = relatives(graph, drift.ties(graph), start, direction)
  listed.map(it => "{graph.pages[it.page].name} {it.drifts}/{it.trail.links.size}")
}

test "drifts count for more than distance" {
  expect surveyed(0, :up)[..3] == ["Lava 1/2", "Teatime things 0/4", "Tea sets 0/3"]
}

test "going down lists only articles" { expect surveyed(6, :down) == ["Cup 1/2", "Pumice 0/1"] }

test "an empty graph has no trail to open on" {
  expect opening_trail(read_links("").graph, []) is none
}
