// What Cut and Keep do. They're worked out by link number and saved by title, and the claims here
// join the two.
import ./cuts { is_cut }
import ./graph { Graph, Pair, Using, pair_of }
import ./losses { losses_elsewhere }
import ./preview { leavers, other_leavers, categories_left }
import ./reading/paste { read_links }
import ./routes {
  AnyRoute, is_route, is_under, route_has_only_allowed_links, route_shows_under, shortest_routes,
}
import ./sparing { plan_with, remedy_with }
import ./workbook { Workbook }

part proofs/outcome

// Cuts links that are given by their numbers in the pasted graph.
pub fn cut(edit book: Workbook, pasted: Graph, links: List<Int>) {
  spec before = (old book).apply_to(pasted)
  claim identical(book.locked, (old book).locked) and book.text == (old book).text
  claim book.wrong == (old book).wrong

  // If another tab has just locked one of the links, none is cut.
  claim if any id in links { (old book).locked.has(pair_of(pasted, id)) } {
    identical(book, old book)
  }

  // Just those links are cut, so every membership is as it would be without them.
  claim if pasted.has_no_repeats()
      and (every id in links { before.links.get(id)?.state == some(:open) }) {
    has_same_routes(book.apply_to(pasted), :standing, before, :standing_but(links))
  }

  book.cut_links(links.map(id => pair_of(pasted, id)))
}

// Locks a shortest route from each of the pages to a category.
pub fn keep(edit book: Workbook, pasted: Graph, pages: [Int], category: Int) {
  spec before = (old book).apply_to(pasted)
  claim identical(book.cut, (old book).cut) and book.text == (old book).text
  claim every link in (old book).locked { book.locked.has(link) }

  // Nothing else is locked.
  claim every link in book.locked {
    (old book).locked.has(link)
      or any route in shortest_routes(before, :standing, pages, category) {
        any id in route { link == pair_of(pasted, id) }
      }
  }

  // Locked links now connect each of them to it, so no cut can part them.
  claim every page in pages {
    if is_under(before, :standing, page, category) {
      is_under(book.apply_to(pasted), :locked, page, category)
    }
  }

  routes = shortest_routes(book.apply_to(pasted), :standing, pages, category)
  prove every at, page in pages {
    every earlier in routes[at] {
      0 <= earlier < before.links.size and before.allows(:standing, earlier)
    }
  } by {
    if is_under(before, :standing, page, category) {
      route_has_only_allowed_links(before, :standing, routes[at], page, category)
    }
  }

  links = links_on(routes)
  for done, id in links {
    invariant every link in book.locked {
      (old book).locked.has(link) or any earlier in links { link == pair_of(pasted, earlier) }
    }

    invariant every earlier in links[..done] { book.locked.has(pair_of(pasted, earlier)) }

    book.lock(pair_of(pasted, id))
  }

  proof routes_carry_over(
    before,
    :standing,
    book.apply_to(pasted),
    :locked,
    routes,
    pages,
    category,
  )
}

// Many routes end with the same links, so each is given once.
fn links_on(routes: [List<Int>]) -> List<Int> {
  claim every id: Int {
    result.has(id) == any route in routes { route.has(id) }
  }

  Set.of(routes.flat_map(route => route)).keys()
}

// From any workbook, cutting any cut that's proposed ends the membership. The category loses just
// the page and the previewed articles, and the page leaves just the category and the previewed
// others. The page never calls this. It takes the same steps, so that one claim can cover them all.
pub fn cut_does_as_previewed(
  take book: Workbook,
  page: Int,
  category: Int,
  suspects: Set<Int>,
  choice: Int,
) -> ProofOnly<Bool> {
  claim result

  pasted = read_links(book.text).graph
  before = book.apply_to(pasted)
  :cuttable(proposal) =
    remedy_with(before, book.is_sparing, page, category, suspects) else return proof_only(true)
  links = proposal.cuts.get(choice) else return proof_only(true)
  others = other_leavers(before, links, [page], category)
  left = categories_left(before, links, page, category)

  cut(edit book, pasted, links)
  after = book.apply_to(pasted)
  proof memberships_carry_over(after, :standing, before, :standing_but(links))
  proof memberships_carry_over(before, :standing_but(links), after, :standing)
  proof memberships_carry_over(after, :standing, before, :standing)
  proof_only(
    not is_under(after, :standing, page, category)
      and (every other, title in pasted.pages {
        title.is_category
          or is_under(after, :standing, other, category)
            == (is_under(before, :standing, other, category)
              and other != page
              and not others.has(other))
      })
      and (every other: Int {
        is_under(after, :standing, page, other)
          == (is_under(before, :standing, page, other)
            and other != category
            and not left.has(other))
      })
  )
}

// The same for any cut that a category's plan offers. Afterward a marked page is still under the
// category just if locks held it, and an unmarked article has left just if the preview said so.
pub fn plan_does_as_previewed(
  take book: Workbook,
  category: Int,
  suspects: Set<Int>,
  choice: Int,
) -> ProofOnly<Bool> {
  claim result

  pasted = read_links(book.text).graph
  before = book.apply_to(pasted)
  plan = plan_with(before, book.is_sparing, book.marked_under(before, category), category, suspects)
  links = plan.proposal.cuts.get(choice) else return proof_only(true)
  unmarked = other_leavers(before, links, plan.covered, category)

  cut(edit book, pasted, links)
  after = book.apply_to(pasted)
  proof memberships_carry_over(after, :standing, before, :standing_but(links))
  proof memberships_carry_over(before, :standing_but(links), after, :standing)
  proof memberships_carry_over(after, :standing, before, :standing)
  proof memberships_carry_over(before, :locked, after, :standing)
  proof_only(
    every page,
    title in pasted.pages {
      stays = is_under(after, :standing, page, category)
      if book.wrong.has(Pair { page: title, category: pasted.pages[category] }) {
        stays == is_under(before, :locked, page, category) and not unmarked.has(page)
      } else {
        title.is_category
          or unmarked.has(page) == (is_under(before, :standing, page, category) and not stays)
      }
    },
  )
}

// Whatever open links are cut for one category, any `other` loses just the articles that were
// listed for it, and gains none. The count shown for it is theirs, or it isn't shown if there are
// none.
pub fn others_lose_as_previewed(
  take book: Workbook,
  links: List<Int>,
  category: Int,
  other: Int,
) -> ProofOnly<Bool> {
  claim result

  pasted = read_links(book.text).graph
  before = book.apply_to(pasted)
  are_open = links.all(id => before.links.get(id)?.state == some(:open))
  if not are_open or other == category or not 0 <= other < before.pages.size {
    return proof_only(true)
  }

  shown = losses_elsewhere(before, links, category).first_where(loss => loss.category == other)
  listed = leavers(before, links, other)

  cut(edit book, pasted, links)
  after = book.apply_to(pasted)
  proof memberships_carry_over(after, :standing, before, :standing_but(links))
  proof memberships_carry_over(before, :standing_but(links), after, :standing)
  proof memberships_carry_over(after, :standing, before, :standing)
  proof_only(
    (shown?.count else 0) == listed.size
      and (shown is none) == listed.is_empty()
      and listed.all_distinct(page => page)
      and every page,
    title in pasted.pages {
      (was_in, stays) =
        (is_under(before, :standing, page, other), is_under(after, :standing, page, other))
      listed.has(page) == (not title.is_category and was_in and not stays) and (was_in or not stays)
    },
  )
}

// The two graphs have the same links, and may use the same ones.
pub spec fn has_same_routes(
  first: Graph,
  first_using: Using,
  second: Graph,
  second_using: Using,
) -> Bool {
  has_same_ends(first, second) and every id in 0..first.links.size {
    first.allows(first_using, id) == second.allows(second_using, id)
  }
}

spec fn has_same_ends(first: Graph, second: Graph) -> Bool {
  first.links.size == second.links.size and every id, link in first.links {
    link.child == second.links[id].child and link.parent == second.links[id].parent
  }
}
