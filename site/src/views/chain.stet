// How a link, a mark or a route is named: its pages from the lowest up, with arrows between them.
//
// Between two names that read from right to left, a browser swaps the names and leaves the arrow,
// so that it points backward. Whatever she can see has to isolate each name, as `DrawnChain` and
// `for_tooltip` do. The names are private, so that no other file can join them its own way.
import ../desk
import ../graph { Pair, pair_of }
import ./names { name_of, name_of_title }

const arrow = " → "

pub type Chain { names: List<Text> }

pub fn Chain.of_pair(pair: Pair) -> Chain {
  Chain { names: [name_of_title(pair.page), name_of_title(pair.category)] }
}

pub fn Chain.of_link(id: Int) -> Chain { Chain.of_pair(pair_of(desk.pasted, id)) }

pub fn Chain.of_route(route: [Int]) -> Chain {
  pages = [desk.pasted.links[route[0]].child] + route.map(id => desk.pasted.links[id].parent)
  Chain { names: pages.map(page => name_of(page)) }
}

pub view DrawnChain(chain: Chain) {
  for at, name in chain.names key at {
    if at > 0 { {arrow} }
    <bdi class="page-name">{name}</bdi>
  }
}

// A tooltip can have no markup, so Unicode's own characters isolate the names, where that's needed.
pub fn Chain.for_tooltip(self) -> Text {
  may_swap = @names.any(name => name.chars.any(is_right_to_left))
  @names.map(name => if may_swap { "\u{2068}{name}\u{2069}" } else { name }).join(arrow)
}

// Plain text for screen readers and searches. If it were drawn, its arrows could point backward.
pub fn Chain.unseen_text(self) -> Text { @names.join(arrow) }

// Unicode keeps these blocks for such scripts, and their digits.
fn is_right_to_left(char: Char) -> Bool {
  char is '\u{590}'..='\u{8ff}' | '\u{fb1d}'..='\u{fdff}' | '\u{fe70}'..='\u{feff}'
    | '\u{10800}'..='\u{10fff}' | '\u{1e800}'..='\u{1efff}'
}
