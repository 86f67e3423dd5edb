// How a page is named wherever it appears.
import icons { Icon }
import ../desk
import ../graph { Title }
import ../place
import ../shown_names { article_names, shown_name }

// A mark or a lock is listed even when its page has left the links, so it has to be told apart too.
live remembered = (desk.book.wrong + desk.stray_locks).map(pair => pair.page)
live articles = article_names(desk.pasted.pages + @remembered)

pub fn name_of(page: Int) -> Text { name_of_title(desk.pasted.pages[page]) }

pub fn name_of_title(title: Title) -> Text { shown_name(title, @articles) }

pub view PageLink(page: Int) {
  <a class="page-link" href={place.page_address(page)}><bdi>{name_of(page)}</bdi></a>
}

pub view PageIcon(page: Int) {
  <Icon
    class="page-icon"
    name={if desk.pasted.pages[page].is_category { icons.folder } else { icons.file_text }}
  />
}
