// Lays routes out in rows, with the page at the bottom and the category at the top.
import ./between { Between }
import ./cards { Card, card_width }
import ./graph { Graph }
import ./knobs { Knob, place_knobs }
import ./trail { Membership }
import ./wires { Point, Wire, lay_wire }

const row_height = 72.0
const tallest_row = 144.0
const gap = 34.0
const margin = 28.0

pub data Chart { cards: List<Card>, wires: List<Wire>, knobs: List<Knob>, width: F64, height: F64 }

// A place in a row, for a card or for a link that passes by. Row 0 is at the bottom.
data Slot { row: Int, width: F64, x: F64 = 0.0, neighbors: List<Int> = [] }

pub fn lay_out(graph: Graph, ends: Membership, shown: Between) -> Chart {
  rows = choose_rows(graph, ends, shown)
  var slots = List<Slot>(), slot_of = Map<Int, Int>(), threads = Map<Int, List<Int>>()
  for page in shown.pages {
    slot_of[page] = slots.size
    slots.push(Slot { row: rows[page], width: card_width(graph.pages[page].name) })
  }

  for id in shown.links {
    link = graph.links[id]
    threads[id] = thread(edit slots, slot_of[link.child], slot_of[link.parent])
  }

  top = rows[ends.category]
  untangle(edit slots, top)
  width = move_into_view(edit slots)

  // The rows move apart if that's what it takes to give every wire a knob that's plainly its own.
  var rise = row_height
  loop {
    points = slots.map(slot => Point { x: slot.x, y: margin + F64(top - slot.row) * rise })
    wires = threads.map((id, passed) => lay_wire(id, passed.map(slot => points[slot])))
    cards = slot_of.map((page, slot) => Card { page, at: points[slot], width: slots[slot].width })
    knobs = place_knobs(wires, cards)
    if knobs.count(knob => knob.is_alone) == wires.size or rise >= tallest_row {
      return Chart { cards, wires, knobs, width, height: 2.0 * margin + F64(top) * rise }
    }

    rise += row_height / 2.0
  }
}

// Moves everything to begin at the left margin, and returns the width that it needs.
fn move_into_view(edit slots: List<Slot>) -> F64 {
  left = (slots.map(slot => slot.x - slot.width / 2.0).min() else 0.0) - margin
  right = (slots.map(slot => slot.x + slot.width / 2.0).max() else 0.0) + margin
  for edit slot in slots { slot.x -= left }
  right - left
}

// Puts each page above all of its members, except along the one link that closes a loop.
fn choose_rows(graph: Graph, ends: Membership, shown: Between) -> Map<Int, Int> {
  var seen = Set.of([ends.category]), highest_first: List<Int> = [ends.category]
  visit(graph, shown.links, ends.page, edit seen, edit highest_first)

  var rows = Map<Int, Int>()
  for page in reverse highest_first {
    members = shown.links.map(id => graph.links[id]).filter(link => link.parent == page)
    lower = if page == ends.category {
      rows.values()
    } else {
      members.filter_map(link => rows.get(link.child))
    }

    rows[page] = (lower.max() else -1) + 1
  }

  rows
}

fn visit(graph: Graph, links: [Int], page: Int, edit seen: Set<Int>, edit finished: List<Int>) {
  if not seen.add(page) { return }
  for id in links {
    link = graph.links[id]
    if link.child == page { visit(graph, links, link.parent, edit seen, edit finished) }
  }

  finished.push(page)
}

// Gives a link a slot in each row that it passes, so that it never runs behind a card.
fn thread(edit slots: List<Slot>, from: Int, to: Int) -> List<Int> {
  rise = slots[to].row - slots[from].row
  var passed: List<Int> = [from]
  for step in 1..rise.abs() {
    passed.push(slots.size)
    slots.push(Slot { row: slots[from].row + step * rise.clamp(-1, 1), width: 0.0 })
  }

  passed.push(to)
  for at in 1..passed.size {
    slots[passed[at]].neighbors.push(passed[at - 1])
    slots[passed[at - 1]].neighbors.push(passed[at])
  }

  passed
}

// Sweeping up and down settles the order of each row, and the last rounds straighten the links.
fn untangle(edit slots: List<Slot>, top: Int) {
  for _ in 0..3 {
    for row in 0..=top { settle(edit slots, row, other => other < row) }
    for row in reverse 0..top { settle(edit slots, row, other => other > row) }
  }

  for _ in 0..2 {
    for row in 0..=top { settle(edit slots, row, _ => true) }
  }
}

// Moves a row's slots toward their neighbors in the rows that it heeds, as far as they can go
// without touching.
fn settle(edit slots: List<Slot>, row: Int, heeds: fn(Int) -> Bool) {
  var members = List.filled_by(slots.size, at => at).filter(at => slots[at].row == row)
  for at in members {
    pulls = slots[at].neighbors.filter(it => heeds(slots[it].row)).map(it => slots[it].x)
    if not pulls.is_empty() { slots[at].x = pulls.sum() / F64(pulls.size) }
  }

  members.sort_with((a, b) => slots[a].x < slots[b].x)
  for place, x in spread_out(members.map(at => slots[at])) { slots[members[place]].x = x }
}

// Pushing crowded slots to the right leaves room, and so does pushing them left. So does the
// average.
fn spread_out(row: [Slot]) -> List<F64> {
  var rightward = row.map(slot => slot.x), leftward = row.map(slot => slot.x)
  for at in 1..row.size {
    rightward[at] = max(rightward[at], rightward[at - 1] + spacing(row, at))
  }

  for at in reverse 1..row.size {
    leftward[at - 1] = min(leftward[at - 1], leftward[at] - spacing(row, at))
  }

  List.filled_by(row.size, at => (leftward[at] + rightward[at]) / 2.0)
}

fn spacing(row: [Slot], at: Int) -> F64 { (row[at - 1].width + row[at].width) / 2.0 + gap }
