// A smallest cut, the others like it, and all that it would change.
import icons { Icon }
import ../desk
import ../plan
import ../preview
import ../routes { articles_under }
import ../trail { Membership }
import ./link_button { LinkRow }
import ./losses_elsewhere { LossesElsewhere }
import ./names { PageLink }

pub view ProposedCut(asked: Membership) {
  size = plan.cut.size.with_noun("link", "links")

  <h2 class="is-cutting"><Icon name={icons.scissors}/>"Cutting {size} ends it"</h2>
  <ul class="rows proposed">
    for id in plan.cut { <LinkRow id={id}/> }
  </ul>
  if plan.cut.any(id => desk.ties[id] != :drift) {
    <p class="hint">"If a link here must stay, lock it, and the cut goes elsewhere."</p>
  }
  if plan.proposal.cuts.size > 1 { <Choices asked={asked}/> }
  <Leavers asked={asked}/>
  <LossesElsewhere category={asked.category}/>
  <Losses asked={asked}/>
  <button class="primary" on.click={desk.cut_all(plan.cut)}>
    <Icon name={icons.scissors}/>"Cut {size}"
  </button>
  if plan.cut.size > 1 { <WhyNotFewer asked={asked}/> }
}

// A bar for each cut, as tall as the number of other articles that it takes along.
view Choices(asked: Membership) {
  most = plan.leavers.map(pages => pages.size).max() else 0

  <div role="group" aria-labelledby="choices-heading">
    <h3 class="eyebrow" id="choices-heading">"Pick among equally small cuts"</h3>
    <p class="hint">"Each bar counts the other articles that would leave."</p>
    <div class="choices">
      for at, links in plan.proposal.cuts key at {
        count = plan.leavers.get(at)?.size else continue
        <button
          class="plain choice"
          aria-pressed={links == plan.cut}
          aria-label="Choice {at + 1} takes {count.with_noun("other", "others")}"
          data-tip={links.map(id => desk.link_name(id)).join("; ")}
          on.click={plan.pick(links)}
        >
          {count.with_commas()}
          <span class="bar" style.height="{4 + count * 32 / max(most, 1)}px"></span>
        </button>
      }
    </div>
    <p class="hint ends">
      <span>"Near {desk.name_of(asked.page)}"</span>
      <span>"Near {desk.name_of(asked.category)}"</span>
    </p>
  </div>
}

view Leavers(asked: Membership) {
  live before = articles_under(desk.graph, :standing, asked.category).size
  live after = articles_under(desk.graph, :standing_but(plan.cut), asked.category).size
  live leaving = preview.other_leavers(desk.graph, plan.cut, [asked.page], asked.category)
    .sorted_by(page => desk.name_of(page))

  category = desk.name_of(asked.category)

  <div class="preview">
    <h3 class="eyebrow">
      if @leaving.is_empty() {
        "No other article would leave"
      } else {
        "{@leaving.size.with_noun("other article", "other articles")} would leave"
      }
    </h3>
    <ul class="rows leavers" tabindex="-1">
      for page in @leaving row_height 30 {
        <li class="leaver">
          <PageLink page={page}/>
          <button
            class="ghost small"
            aria-label="Keep {desk.name_of(page)}"
            data-tip="Lock its shortest route to {category}"
            on.click={desk.keep([page], asked.category)}
          >
            "Keep"
          </button>
        </li>
      }
    </ul>
    <p class="hint">
      "{category} would go from {@before.with_noun("article", "articles")} to {@after.with_commas()}."
    </p>
  </div>
}

view Losses(asked: Membership) {
  live lost = preview.other_losses(desk.graph, plan.cut, asked.page, asked.category)

  if not @lost.is_empty() {
    <details class="losses">
      <summary>
        "{desk.name_of(asked.page)} would also leave {@lost.size.with_noun("other category", "other categories")}"
      </summary>
      <p class="hint">{@lost.map(page => desk.name_of(page)).join(" · ")}</p>
    </details>
  }
}

view WhyNotFewer(asked: Membership) {
  <details class="why">
    <summary>"Why not fewer?"</summary>
    <p class="hint">
      "These {plan.proposal.routes.size} routes share no unlocked link, so each needs a cut of its own."
    </p>
    <ol>
      for at, route in plan.proposal.routes key at {
        pages = [asked.page] + route.map(id => desk.graph.links[id].parent)
        <li class="hint">{pages.map(page => desk.name_of(page)).join(" → ")}</li>
      }
    </ol>
  </details>
}
