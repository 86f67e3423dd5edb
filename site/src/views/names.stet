// How a page is named wherever it appears.
import icons { Icon }
import ../desk
import ../place

pub view PageLink(page: Int) {
  <a class="page-link" href={place.page_address(page)}>{desk.name_of(page)}</a>
}

pub view PlanLink(category: Int, marks: Int) {
  <a class="plan-link" href={place.plan_address(category)} on.click={focus_plan()}>
    <Icon name={icons.list_checks}/>
    <span class="plan-name">"Plan for {desk.name_of(category)}"</span>
    <span class="muted">{marks.with_noun("mark", "marks")}</span>
  </a>
}

// The link scrolls to the plan, but would leave the keyboard behind.
action focus_plan() {
  restart if running

  await next_draw()
  Window.focus("plan")
}

pub view PageIcon(page: Int) {
  <Icon
    class="page-icon"
    name={if desk.pasted.pages[page].is_category { icons.folder } else { icons.file_text }}
  />
}

pub view DriftBadge() {
  <span class="drift-badge" data-tip="The subject drifts at this link">
    <Icon name={icons.zap}/>"drift"
  </span>
}
