// Works through random sessions on the page. Most compare what it shows with a slow model that
// knows pages only by the names on screen, and the last two only look for a panic.
import random
import test_tabs { BrowserTab, css, open_tab }
import ./helpers {
  flip_ticks, lock_proposed, losses_shown, mark, open_teaspoon_marked, proposed, sparing_box,
  use_links,
}

with test_tabs

const articles: List<Text> = ["Cup", "Jug", "Tea"]
const categories: List<Text> = ["Category:Tea", "Low", "Middle", "Side", "Top"]

// These have a namesake, a loop and several routes from each article.
const links: List<Text> = [
  "Cup → Low",
  "Cup → Side",
  "Jug → Low",
  "Jug → Category:Tea",
  "Tea → Category:Tea",
  "Tea → Middle",
  "Category:Tea → Middle",
  "Low → Middle",
  "Low → Side",
  "Side → Low",
  "Side → Top",
  "Middle → Top",
]

const paths: List<Text> = [
  "Cup|Category:Side|Category:Top",
  "Jug|Category:Low|Category:Middle|Category:Top",
  "Tea|Category:Middle|Category:Top",
]

data Model { page: Text, locked: List<Text> = [], cut: List<Text> = [], is_sparing: Bool = false }

fn is_joined(by_links: [Text], page: Str, category: Str) -> Bool {
  var reached: List<Text> = [page]
  for _ in categories {
    for next in categories {
      if reached.any(it => by_links.has("{it} → {next}")) and not reached.has(next) {
        reached.push(next)
      }
    }
  }

  reached.has(category)
}

fn without(all: [Text], some_of_them: [Text]) -> List<Text> {
  all.filter(it => not some_of_them.has(it))
}

fn Model.standing(self) -> List<Text> { without(links, @cut) }

// What no cut may have: the locks, and while she's sparing, each article's own links, as long as
// the article could be taken out without them.
fn Model.off_limits(self) -> List<Text> {
  if not @is_sparing { return @locked }
  @locked + articles.flat_map(article => links.filter(link => {
    link.starts_with("{article} → ") and not is_joined(@locked + [link], article, "Top")
  }))
}

// Whether cutting up to `budget` of the standing links could take all these pages out of Top.
fn can_end(pages: [Text], standing: [Text], off_limits: [Text], budget: Int) -> Bool {
  if not pages.any(page => is_joined(standing, page, "Top")) { return true }
  budget > 0
    and without(standing, off_limits)
      .any(link => can_end(pages, without(standing, [link]), off_limits, budget - 1))
}

fn listed(tab: BrowserTab, sheet: Str, size: Int) -> List<Text> {
  tab.click("{sheet} ({size})")
  tab.texts(css(".worklist .link-name")).sorted()
}

fn check_proposal(tab: BrowserTab, model: Model) {
  (before, chosen) = (model.standing(), proposed(tab))
  after = without(before, chosen)
  expect without(chosen, without(before, model.off_limits())) == []
  expect not is_joined(after, model.page, "Top")
  expect not can_end([model.page], before, model.off_limits(), chosen.size - 1)
  tab.click(css(".worklist [role='tab']:first-child"))
  badge = css(".worklist li:has([aria-label='Unmark {model.page} → Top']) .badge")
  expect tab.texts(badge) == ["{chosen.size} to cut"]

  (inside, staying) = (
    articles.filter(it => is_joined(before, it, "Top")),
    articles.filter(it => is_joined(after, it, "Top")),
  )
  leaving = without(inside, staying + [model.page])
  expect tab.texts(css(".leaver a")) == leaving
  expect tab.texts(css(".choice[aria-pressed='true']")).all(count => count == "{leaving.size}")
  expect tab.is_visible(
    "Top would go from {inside.size.with_noun("article", "articles")} to {staying.size}."
  )

  left = without(categories, ["Top"])
    .count(it => is_joined(before, model.page, it) and not is_joined(after, model.page, it))
  expect tab.texts(css(".categories-left summary"))
    == if left == 0 {
      []
    } else {
      ["{model.page} would also leave {left.with_noun("other category", "other categories")}"]
    }
}

fn check(tab: BrowserTab, model: Model) {
  expect listed(tab, "Locked", model.locked.size) == model.locked.sorted()
  expect listed(tab, "Cut", model.cut.size) == model.cut.sorted()

  heading = tab.texts(css(".verdict h2"))
  if not is_joined(model.standing(), model.page, "Top") {
    expect heading == ["Ended"]
  } else if is_joined(model.locked, model.page, "Top") {
    held = tab.texts(css(".verdict .link-name"))
    expect heading == ["No cut can end it"]
    expect without(held, model.locked) == [] and is_joined(held, model.page, "Top")
  } else {
    check_proposal(tab, model)
  }

  after = without(model.standing(), proposed(tab))
  for category in categories {
    card = ".page-card[title='Category:{category.strip_prefix("Category:") else category}']"
    if tab.count(css(card)) == 0 { continue }
    expect tab.count(css("{card}.is-unreached")) == Int(not is_joined(after, model.page, category))
  }
}

fn ask(tab: BrowserTab, edit model: Model, article: Int) {
  model.page = articles[article]
  tab.visit("/?path={paths[article]}")
  if tab.is_visible("Mark as wrong") { tab.click("Mark as wrong") }
}

fn toggle(tab: BrowserTab, edit model: Model, link: Text) {
  if tab.count(css(".wire[data-link='{link}']")) == 0 { return }
  verb = if model.cut.has(link) {
    "Restore"
  } else if model.locked.has(link) {
    "Unlock"
  } else {
    "Lock"
  }

  tab.press_in(css(".knob [aria-label='{verb} {link}']"), "enter")
  model.cut = without(model.cut, [link])
  model.locked = if verb == "Lock" { model.locked + [link] } else { without(model.locked, [link]) }
  if tab.is_visible("Mark as wrong") { tab.click("Mark as wrong") }
}

fn make_cut(tab: BrowserTab, edit model: Model, choice: Int) {
  if proposed(tab).is_empty() { return }
  choices = tab.count(css(".choice"))
  if choices > 0 { tab.click(css(".choice:nth-child({choice % choices + 1})")) }
  check(tab, model)
  chosen = proposed(tab)
  tab.click("Cut {chosen.size.with_noun("link", "links")}")
  model.cut.extend(chosen)
}

fn flip_sparing(tab: BrowserTab, edit model: Model) {
  tab.click(sparing_box)
  model.is_sparing = not model.is_sparing
}

test "after each step of a session, the page agrees with a plain list of links" {
  set_time_limit(3m)
  seed = each(0..7)
  var dice = random.new(seed), model = Model { page: "" }, lines = copy links
  tab = open_tab("/")
  use_links(tab, lines.join("\n"))
  ask(tab, edit model, 0)
  for turn in 0..20 {
    // The later sessions are sparing for two turns in three.
    if seed >= 4 and turn % 3 != 1 { flip_sparing(tab, edit model) }
    match dice.below(8) {
      0 | 1 => ask(tab, edit model, dice.below(articles.size))
      2 => make_cut(tab, edit model, dice.below(12))
      3 => {
        // The same links in another order have other numbers.
        dice.shuffle(edit lines)
        use_links(tab, lines.join("\n"))
      }
      else => toggle(tab, edit model, links[dice.below(links.size)])
    }

    check(tab, model)
  }
}

fn members(by_links: [Text], category: Str) -> List<Text> {
  articles.filter(it => is_joined(by_links, it, category))
}

fn check_plan(tab: BrowserTab, model: Model, marked: [Text]) {
  (before, chosen) = (model.standing(), proposed(tab))
  after = without(before, chosen)
  held = marked.filter(it => is_joined(model.locked, it, "Top"))
  covered = without(marked, held).filter(it => is_joined(before, it, "Top"))
  expect tab.texts(css(".held-name")) == held.sorted()
  expect chosen.is_empty() == covered.is_empty() and tab.count(css("#cut")) == min(covered.size, 1)
  if covered.is_empty() { return }

  expect tab.has_text(css(".plan h2"), "ends {covered.size.with_noun("mark", "marks")}")
  expect without(chosen, without(before, model.off_limits())) == []
  expect can_end(covered, after, model.locked, 0)
  expect not can_end(covered, before, model.off_limits(), chosen.size - 1)
  (inside, staying) = (members(before, "Top"), members(after, "Top"))
  expect tab.texts(css(".leaver a")) == without(inside, staying + marked)
  expect tab.is_visible(
    "Top would go from {inside.size.with_noun("article", "articles")} to {staying.size}."
  )

  losers = without(categories, ["Top"])
    .map(it => (it, without(members(before, it), members(after, it))))
    .filter(((_, lost)) => not lost.is_empty())
    .sorted_by(((name, lost)) => (-lost.size, name))
  expect losses_shown(tab)
    == losers.map(((name, lost)) => "{name}: {lost.size.with_noun("article", "articles")}")
  while tab.texts(css(".losers details:not([open]) .loser")).first() is some(name) {
    tab.click(css(".loser", text: name))
  }

  expect tab.texts(css(".lost-articles")) == losers.map(((_, lost)) => lost.join(" · "))
}

test "after each step of a session, a category's plan agrees with a plain list of links" {
  set_time_limit(3m)
  seed = each(0..6)
  var dice = random.new(seed), model = Model { page: "" }, marked: List<Text> = ["Low"]
  tab = open_tab("/")
  use_links(tab, links.join("\n"))
  mark(tab, "Category:Low|Category:Middle|Category:Top")
  tab.click(css(".worklist .plan-link"))
  for turn in 0..16 {
    if seed >= 3 and turn % 3 != 1 { flip_sparing(tab, edit model) }
    (inside, chosen) = (members(model.standing(), "Top"), proposed(tab))
    step = dice.below(8)
    if step < 4 and not inside.is_empty() {
      article = inside[dice.below(inside.size)]
      flip_ticks(tab, [article])
      tab.click(if step == 0 { "Unmark" } else { "Mark as wrong" })
      marked = without(marked, [article]) + if step == 0 { [] } else { [article] }
    } else if step < 7 and not chosen.is_empty() {
      link = chosen[dice.below(chosen.size)]
      lock_proposed(tab, link)
      model.locked.push(link)
    } else if not chosen.is_empty() {
      make_plan_cut(tab, edit model, marked, dice.below(12))
    } else if model.cut.pop() is some(link) {
      tab.click("Cut ({model.cut.size + 1})")
      tab.click(css(".worklist [aria-label='Restore {link}']"))
    } else if model.locked.pop() is some(link) {
      tab.click("Locked ({model.locked.size + 1})")
      tab.click(css(".worklist [aria-label='Unlock {link}']"))
    }

    check_plan(tab, model, marked)
    expect tab.texts(css(".row-link")).sorted() == members(model.standing(), "Top")
  }
}

fn make_plan_cut(tab: BrowserTab, edit model: Model, marked: [Text], choice: Int) {
  choices = tab.count(css(".choice"))
  if choices > 0 { tab.click(css(".choice:nth-child({choice % choices + 1})")) }
  check_plan(tab, model, marked)
  model.cut.extend(proposed(tab))
  tab.click(css("#cut"))
}

test "random clicks and typing never break the page" {
  set_time_limit(3m)
  tab = open_teaspoon_marked()
  tab.run_random_steps(80)
}

test "nor do they break a category's table and plan" {
  set_time_limit(3m)
  tab = open_tab("/?path=Category:Volcanic rocks&going=down")
  for label in ["Tick all", "Tick Basalt", "Mark as wrong"] { tab.click(label) }
  tab.run_random_steps(60)
}
