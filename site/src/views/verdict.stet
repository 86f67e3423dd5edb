// Lets her mark a membership as wrong, and then says what would end it.
import icons { Icon }
import ../desk
import ../offer
import ../routes { shortest_route }
import ../trail { Membership }
import ./link_button { LinkRow }
import ./names { name_of }
import ./plan_link { PlanLink }
import ./proposal { ProposedCut }
import ./sparing_box { SparingBox }

pub view Verdict(asked: Membership) {
  live is_filed = shortest_route(desk.graph, :standing, asked.page, asked.category) is not none
  live marks = desk.count_marks(asked.category)
  live has_other_marks = @marks > if desk.is_wrong(asked) { 1 } else { 0 }

  (page, category) = (name_of(asked.page), name_of(asked.category))

  <section class="offer verdict stack" tabindex="-1">
    match offer.remedy {
      some(:cuttable(_)) => <ProposedCut asked={asked}/>
      some(:held(route)) => {
        <h2 class="is-held"><Icon name={icons.lock}/>"No cut can end it"</h2>
        <p>"Locked links alone connect {page} to {category}. Unlock one of these to go on."</p>
        <ul class="rows">
          for id in route { <LinkRow id={id}/> }
        </ul>
      }
      none if @is_filed => {
        <h2>"Does it belong there?"</h2>
        <p class="muted">
          "If {page} has no business under {category}, mark it. You’ll see the fewest links to cut, "
          "and what else would leave, before anything changes."
        </p>
        <button class="primary" on.click={desk.mark_wrong([desk.titles_of(asked)])}>
          <Icon name={icons.flag}/>"Mark as wrong"
        </button>
      }
      else => {
        <h2 class="success"><Icon name={icons.circle_check}/>"Ended"</h2>
        <p>"{page} is no longer under {category}."</p>
      }
    }
    // A proposed cut has the checkbox above its links.
    if offer.cut.is_empty() { <SparingBox/> }
    if @has_other_marks { <PlanLink category={asked.category} marks={@marks}/> }
  </section>
}
