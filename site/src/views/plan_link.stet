// A link to a category's plan.
import icons { Icon }
import ../place
import ./names { name_of }

// A plan takes the focus as it appears, so only one that's on show already has to be given it.
pub view PlanLink(category: Int, marks: Int) {
  <a
    class="plan-link"
    href={place.plan_address(category)}
    on.click={if place.category == some(category) { Window.focus("plan") }}
  >
    <Icon name={icons.list_checks}/>
    <span class="plan-name">"Plan for {name_of(category)}"</span>
    <span class="muted">{marks.with_noun("mark", "marks")}</span>
  </a>
}
