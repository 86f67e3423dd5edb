// How a page is named wherever it appears.
import icons { Icon }
import ../desk
import ../place

pub view PageLink(page: Int) {
  <a class="page-link" href={place.page_address(page)}><bdi>{desk.name_of(page)}</bdi></a>
}

// A link, a mark or a route, from the page up to the category. Each name is isolated, or two that
// read from right to left would change places round the arrow.
pub view Chain(names: [Text]) {
  for at, name in names key at {
    if at > 0 { " → " }
    <bdi class="page-name">{name}</bdi>
  }
}

// A plan takes the focus as it appears, so only one that's on show already has to be given it.
pub view PlanLink(category: Int, marks: Int) {
  <a
    class="plan-link"
    href={place.plan_address(category)}
    on.click={if place.category == some(category) { Window.focus("plan") }}
  >
    <Icon name={icons.list_checks}/>
    <span class="plan-name">"Plan for {desk.name_of(category)}"</span>
    <span class="muted">{marks.with_noun("mark", "marks")}</span>
  </a>
}

pub view PageIcon(page: Int) {
  <Icon
    class="page-icon"
    name={if desk.pasted.pages[page].is_category { icons.folder } else { icons.file_text }}
  />
}

pub view DriftBadge() {
  <span class="drift-badge" data-tip="The subject drifts at this link">
    <Icon name={icons.zap}/>"drift"
  </span>
}
