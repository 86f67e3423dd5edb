// Lays routes out in rows, with the page at the bottom and the category at the top.
import ./between { Between }
import ./graph { Graph }
import ./trail { Membership }
import ./wires { Point, Wire, lay_wire }

pub const card_height = 28.0
const row_height = 72.0
const gap = 34.0
const margin = 28.0
const longest_label = 28

// A card's position is that of its middle.
pub data Card { key page: Int, label: Text, at: Point, width: F64 }
pub data Chart { cards: List<Card>, wires: List<Wire>, width: F64, height: F64 }

// A place in a row, for a card or for a link that passes by. Row 0 is at the bottom.
data Slot { row: Int, width: F64, x: F64 = 0.0, neighbors: List<Int> = [] }

pub fn lay_out(graph: Graph, ends: Membership, shown: Between) -> Chart {
  rows = choose_rows(graph, ends, shown)
  labels = shown.pages.map(page => shorten(graph.pages[page].name))
  var slots = List.filled_by(labels.size, at => Slot {
    row: rows[shown.pages[at]],
    width: width_of(labels[at]),
  })

  slot_of = Map.of(List.filled_by(labels.size, at => at), at => (shown.pages[at], at))
  var threads = List<List<Int>>()
  for id in shown.links {
    threads.push(
      thread(edit slots, slot_of[graph.links[id].child], slot_of[graph.links[id].parent])
    )
  }

  top = rows[ends.category]
  untangle(edit slots, top)
  left = (slots.map(slot => slot.x - slot.width / 2.0).min() else 0.0) - margin
  right = (slots.map(slot => slot.x + slot.width / 2.0).max() else 0.0) + margin
  points =
    slots.map(slot => Point { x: slot.x - left, y: margin + F64(top - slot.row) * row_height })

  var wires = List<Wire>()
  for at, id in shown.links {
    wires.push(lay_wire(id, threads[at].map(slot => points[slot]), wires))
  }

  cards = List.filled_by(labels.size, at => Card {
    page: shown.pages[at],
    label: labels[at],
    at: points[at],
    width: slots[at].width,
  })

  Chart { cards, wires, width: right - left, height: 2.0 * margin + F64(top) * row_height }
}

// Puts each page above all of its members, except along the one link that closes a loop.
fn choose_rows(graph: Graph, ends: Membership, shown: Between) -> Map<Int, Int> {
  var seen = Set.of([ends.category]), highest_first: List<Int> = [ends.category]
  visit(graph, shown.links, ends.page, edit seen, edit highest_first)

  var rows = Map<Int, Int>()
  for page in reverse highest_first {
    members = shown.links.map(id => graph.links[id]).filter(link => link.parent == page)
    lower = if page == ends.category {
      rows.values()
    } else {
      members.filter_map(link => rows.get(link.child))
    }

    rows[page] = (lower.max() else -1) + 1
  }

  rows
}

fn visit(graph: Graph, links: [Int], page: Int, edit seen: Set<Int>, edit finished: List<Int>) {
  if not seen.add(page) { return }
  for id in links {
    link = graph.links[id]
    if link.child == page { visit(graph, links, link.parent, edit seen, edit finished) }
  }

  finished.push(page)
}

// Gives a link a slot in each row that it passes, so that it never runs behind a card.
fn thread(edit slots: List<Slot>, from: Int, to: Int) -> List<Int> {
  rise = slots[to].row - slots[from].row
  var passed: List<Int> = [from]
  for step in 1..rise.abs() {
    passed.push(slots.size)
    slots.push(Slot { row: slots[from].row + step * rise.clamp(-1, 1), width: 0.0 })
  }

  passed.push(to)
  for at in 1..passed.size {
    slots[passed[at]].neighbors.push(passed[at - 1])
    slots[passed[at - 1]].neighbors.push(passed[at])
  }

  passed
}

// Sweeping up and down settles the order of each row, and the last rounds straighten the links.
fn untangle(edit slots: List<Slot>, top: Int) {
  for _ in 0..3 {
    for row in 0..=top { settle(edit slots, row, other => other < row) }
    for row in reverse 0..top { settle(edit slots, row, other => other > row) }
  }

  for _ in 0..2 {
    for row in 0..=top { settle(edit slots, row, _ => true) }
  }
}

// Moves a row's slots toward their neighbors in the rows that it heeds, as far as they can go
// without touching.
fn settle(edit slots: List<Slot>, row: Int, heeds: fn(Int) -> Bool) {
  var members = List.filled_by(slots.size, at => at).filter(at => slots[at].row == row)
  for at in members {
    pulls = slots[at].neighbors.filter(it => heeds(slots[it].row)).map(it => slots[it].x)
    if not pulls.is_empty() { slots[at].x = pulls.sum() / F64(pulls.size) }
  }

  members.sort_with((a, b) => slots[a].x < slots[b].x)
  for place, x in spread_out(members.map(at => slots[at])) { slots[members[place]].x = x }
}

// Pushing crowded slots to the right leaves room, and so does pushing them left. So does the
// average.
fn spread_out(row: [Slot]) -> List<F64> {
  var rightward = row.map(slot => slot.x), leftward = row.map(slot => slot.x)
  for at in 1..row.size {
    rightward[at] = max(rightward[at], rightward[at - 1] + spacing(row, at))
  }

  for at in reverse 1..row.size {
    leftward[at - 1] = min(leftward[at - 1], leftward[at] - spacing(row, at))
  }

  List.filled_by(row.size, at => (leftward[at] + rightward[at]) / 2.0)
}

fn spacing(row: [Slot], at: Int) -> F64 { (row[at - 1].width + row[at].width) / 2.0 + gap }

fn shorten(name: Str) -> Text {
  if name.char_count() <= longest_label { return name }
  var start = ""
  for char in name.chars {
    if start.char_count() < longest_label - 1 { start.push_char(char) }
  }

  "{start.trim()}…"
}

// This is an estimate, in which Chinese, Japanese and Korean characters are twice as wide.
fn width_of(label: Str) -> F64 {
  var width = 28.0
  for char in label.chars {
    width += if char >= '\u{2e80}' { 14.0 } else { 7.0 }
  }

  width
}
