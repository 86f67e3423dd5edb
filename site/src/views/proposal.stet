// A smallest cut, the others like it, and all that it would change.
import icons { Icon }
import ../desk
import ../offer
import ../preview
import ../routes { articles_under }
import ../sparing { is_own_link }
import ../trail { Membership }
import ./chain { Chain, DrawnChain }
import ./disclosure { Disclosure }
import ./link_button { LinkRow }
import ./losses_elsewhere { LossesElsewhere }
import ./names { PageLink, name_of }
import ./sparing_box { SparingBox }

pub view ProposedCut(asked: Membership) {
  <h2 class="is-cutting"><Icon name={icons.scissors}/>"Cutting {cut_size()} ends it"</h2>
  <CutAndPreview near={name_of(asked.page)} bystander={:other}/>
  <CategoriesLeft asked={asked}/>
  <CutButton/>
  if offer.cut.size > 1 { <WhyNotFewer/> }
}

pub fn cut_size() -> Text { offer.cut.size.with_noun("link", "links") }

// What to call the articles that a cut isn't meant for.
pub table Bystander | one: Str           | several: Str {
  other             | "other"            | "others"
  unmarked          | "unmarked article" | "unmarked articles"
}

// `near` names the pages that the cut is meant for.
pub view CutAndPreview(near: Str, bystander: Bystander) {
  aim = offer.aim else return

  <SparingBox/>
  <ul class="rows proposed" tabindex="-1">
    for id in offer.cut row_height 30 { <LinkRow id={id} is_unspared={is_unspared(id)}/> }
  </ul>
  <Unspared category={aim.category}/>
  if offer.cut.any(id => desk.ties[id] != :drift) {
    <p class="hint">"If a link here must stay, lock it, and the cut goes elsewhere."</p>
  }
  if offer.proposal.cuts.size > 1 {
    <Choices near={near} category={aim.category} bystander={bystander}/>
  }
  <Leavers aim={aim} bystander={bystander}/>
  <LossesElsewhere category={aim.category}/>
}

fn is_unspared(id: Int) -> Bool { desk.is_sparing and is_own_link(desk.pasted, id) }

// Says why the cut has an article's own link, though she asked to spare those.
view Unspared(category: Int) {
  count = offer.cut.count(id => is_unspared(id))

  if count > 0 {
    <p class="hint why-unspared">
      "{count.with_noun("own link", "own links")} can’t be spared. "
      if count == 1 { "It" } else { "Each" }
      " files an article straight in {name_of(category)}, or in a category that locks hold there."
    </p>
  }
}

pub view CutButton() {
  <button class="primary" id="cut" on.click={desk.cut_all(offer.cut)}>
    <Icon name={icons.scissors}/>"Cut {cut_size()}"
  </button>
}

// A bar for each cut, as tall as the number of other articles that it takes along.
view Choices(near: Str, category: Int, bystander: Bystander) {
  most = offer.leavers.map(pages => pages.size).max() else 0

  <div role="group" aria-labelledby="choices-heading">
    <h3 class="eyebrow" id="choices-heading">"Pick among equally small cuts"</h3>
    <p class="hint">"Each bar counts the {bystander.name} articles that would leave."</p>
    <div class="choices">
      for at, links in offer.proposal.cuts key at {
        count = offer.leavers.get(at)?.size else continue
        <button
          class="plain choice"
          aria-pressed={links == offer.cut}
          aria-label="Choice {at + 1} takes {count.with_noun(bystander.one, bystander.several)}"
          data-tip={links.map(id => Chain.of_link(id).for_tooltip()).join("; ")}
          on.click={offer.pick(links)}
        >
          {count.with_commas()}
          <span class="bar" style.height="{4 + count * 32 / max(most, 1)}px"></span>
        </button>
      }
    </div>
    <p class="hint ends">
      <span>"Near {near}"</span>
      <span>"Near {name_of(category)}"</span>
    </p>
  </div>
}

view Leavers(aim: offer.Aim, bystander: Bystander) {
  live before = articles_under(desk.graph, :standing, aim.category).size
  live after = articles_under(desk.graph, :standing_but(offer.cut), aim.category).size
  live leaving = preview.other_leavers(desk.graph, offer.cut, aim.pages, aim.category)
    .sorted_by(page => name_of(page))

  category = name_of(aim.category)

  <div class="preview">
    <h3 class="eyebrow">
      if @leaving.is_empty() {
        "No {bystander.name} article would leave"
      } else {
        "{@leaving.size.with_noun("{bystander.name} article", "{bystander.name} articles")} would leave"
      }
    </h3>
    <ul class="rows leavers" tabindex="-1">
      for page in @leaving row_height 30 {
        <li class="leaver">
          <PageLink page={page}/>
          <button
            class="ghost small"
            aria-label="Keep {name_of(page)}"
            data-tip="Lock its shortest route to {category}"
            on.click={desk.keep([page], aim.category)}
          >
            "Keep"
          </button>
        </li>
      }
    </ul>
    <p class="hint">
      "{category} would go from {@before.with_noun("article", "articles")} to {@after.with_commas()}."
    </p>
  </div>
}

view CategoriesLeft(asked: Membership) {
  live left = preview.categories_left(desk.graph, offer.cut, asked.page, asked.category)

  if not @left.is_empty() {
    <details class="categories-left">
      <summary>
        "{name_of(asked.page)} would also leave {@left.size.with_noun("other category", "other categories")}"
      </summary>
      <p class="hint">{@left.map(page => name_of(page)).join(" · ")}</p>
    </details>
  }
}

pub view WhyNotFewer() {
  routes = offer.proposal.routes

  <Disclosure class="why">
    view summary() { "Why not fewer?" }
    <p class="hint">
      if routes.size == 1 {
        "This route needs a cut."
      } else if desk.is_sparing {
        "These {routes.size.with_commas()} routes may share an article’s own link, if it’s spared. "
        "They share no other unlocked link, so each needs a cut of its own."
      } else {
        "These {routes.size.with_commas()} routes share no unlocked link, so each needs a cut of its own."
      }
    </p>
    <ol class="routes">
      for at, route in routes key at row_height 40 {
        <li class="hint" value={at + 1}><DrawnChain chain={Chain.of_route(route)}/></li>
      }
    </ol>
  </Disclosure>
}
