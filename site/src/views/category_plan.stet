// One cut for all of a category's marks, and what becomes of those that it doesn't cover.
import icons { Icon }
import router
import ../desk
import ../offer
import ../plans { Plan }
import ../routes { shortest_route }
import ./disclosure { Disclosure }
import ./link_button { LinkRow }
import ./names { name_of }
import ./proposal { CutAndPreview, CutButton, WhyNotFewer, cut_size }
import ./sparing_box { SparingBox }

pub view CategoryPlan(category: Int) {
  plan = offer.plan else return
  (name, marks) = (name_of(category), desk.count_marks(category))
  absent = marks - plan.covered.size - plan.held.size - plan.ended.size

  <section
    class="offer plan stack"
    id="plan"
    tabindex="-1"
    aria-label="Plan for {name}"
    autofocus={router.fragment() == "plan"}
  >
    <p class="eyebrow">"Plan for {name}"</p>
    if not plan.covered.is_empty() {
      <h2 class="is-cutting">
        <Icon name={icons.scissors}/>
        "Cutting {cut_size()} ends {plan.covered.size.with_noun("mark", "marks")}"
      </h2>
      // The lists on the way there may have thousands of buttons.
      <button class="link skip" on.click={Window.focus("cut")}>"Skip to Cut"</button>
    } else if not plan.held.is_empty() {
      <h2 class="is-held"><Icon name={icons.lock}/>"No cut can end what’s left"</h2>
    } else if not plan.ended.is_empty() {
      <h2 class="success"><Icon name={icons.circle_check}/>"Nothing is left to cut"</h2>
      <p>"No marked page is under {name} any more."</p>
    } else if marks > 0 {
      <h2>"Nothing to cut"</h2>
      <p>"These links put none of the marked pages under {name}."</p>
    } else {
      <h2>"Nothing is marked yet"</h2>
      <p class="muted">
        "Tick the articles that have no business under {name}, and mark them. You’ll see the fewest "
        "links that take them all out, before anything changes."
      </p>
    }
    if marks > plan.covered.size { <Tally plan={plan} absent={absent}/> }
    if not plan.held.is_empty() { <Held pages={plan.held} category={category}/> }
    if not plan.covered.is_empty() {
      <CutAndPreview near="the marked pages" bystander={:unmarked}/>
      <CutButton/>
      <WhyNotFewer/>
    } else {
      <SparingBox/>
    }
  </section>
}

view Tally(plan: Plan, absent: Int) {
  (covered, held, ended) = (plan.covered.size, plan.held.size, plan.ended.size)

  <p class="row mark-counts">
    if covered > 0 {
      <span class="badge danger">"{covered.with_commas()} covered"</span>
    }
    if held > 0 {
      <span class="badge primary">"{held.with_commas()} held by locks"</span>
    }
    if ended > 0 {
      <span class="badge success">"{ended.with_commas()} ended"</span>
    }
    if absent > 0 {
      <span class="badge">"{absent.with_commas()} not in these links"</span>
    }
  </p>
}

view Held(pages: List<Int>, category: Int) {
  live by_name = pages.sorted_by(page => name_of(page))

  <div class="held">
    <h3 class="eyebrow">"Locked links alone hold"</h3>
    <ul class="rows" tabindex="-1">
      for page in @by_name row_height 28 {
        <li>
          <Disclosure>
            view summary() {
              <span class="held-name">{name_of(page)}</span>
              <span class="muted">"Its locks"</span>
            }
            <LockedRoute page={page} category={category}/>
          </Disclosure>
        </li>
      }
    </ul>
  </div>
}

view LockedRoute(page: Int, category: Int) {
  route = shortest_route(desk.graph, :locked, page, category) else return

  <ul class="rows">
    for id in route { <LinkRow id={id}/> }
  </ul>
}
