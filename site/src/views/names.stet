// How a page is named wherever it appears.
import icons { Icon }
import ../desk
import ../place

pub view PageLink(page: Int) {
  <a class="page-link" href={place.page_address(page)}>{desk.name_of(page)}</a>
}

pub view PageIcon(page: Int) {
  <Icon
    class="page-icon"
    name={if desk.pasted.pages[page].is_category { icons.folder } else { icons.file_text }}
  />
}

pub view DriftBadge() {
  <span class="drift-badge" data-tip="The subject drifts at this link">
    <Icon name={icons.zap}/>"drift"
  </span>
}
