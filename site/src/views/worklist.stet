// All that she has marked, locked and cut.
import browser
import icons { Icon }
import widgets/tabs
import widgets/toasts
import ../desk
import ../graph { Pair, Title }
import ../handout
import ../place
import ../routes { shortest_route }
import ../trail { Membership, Trail }
import ./chain { Chain, DrawnChain }
import ./link_button { LinkRow }
import ./plan_link { PlanLink }

table Sheet | label: Str | when_empty: Str {
  wrong     | "Wrong"    | "Memberships that you mark as wrong are listed here."
  locked    | "Locked"   | "Lock a link that must stay, and no cut will include it."
  cut       | "Cut"      | "Links that you cut are listed here, as edits to make on the wiki."
}

pub view Worklist() {
  var sheet = Sheet.wrong
  live locked = desk.graph.links_that_are(:locked)
  live cut = desk.graph.links_that_are(:cut)

  fn size_of(which: Sheet) -> Int {
    match which {
      :wrong => desk.book.wrong.size
      :locked => @locked.size + desk.stray_locks.size
      :cut => @cut.size
    }
  }

  <section class="worklist">
    <tabs.Tabs
      id="worklist"
      aria-label="Your decisions"
      items={Sheet.all}
      selected={@sheet}
      on.select={@sheet = value}
    >
      view label(tab) { "{tab.label} ({size_of(tab)})" }
    </tabs.Tabs>
    <tabs.Panel id="worklist">
      if size_of(@sheet) == 0 { <p class="hint">{@sheet.when_empty}</p> }
      if @sheet == :wrong { <PlanLinks/> }
      <ul class="rows" tabindex="-1">
        match @sheet {
          :wrong => for pair in desk.book.wrong key key_of(pair) row_height 30 {
            <WrongRow pair={pair}/>
          }
          :locked => {
            for id in @locked row_height 30 { <LinkRow id={id}/> }
            for pair in desk.stray_locks key key_of(pair) { <StrayLockRow pair={pair}/> }
          }
          :cut => for id in @cut row_height 30 { <LinkRow id={id}/> }
        }
      </ul>
      if @sheet == :cut and not @cut.is_empty() { <Handouts/> }
    </tabs.Panel>
  </section>
}

// A category that has left the links has no table, and so no plan.
view PlanLinks() {
  for category, marks in marks_by_category() key category {
    <PlanLink category={category} marks={marks}/>
  }
}

fn marks_by_category() -> Map<Int, Int> {
  var marks = Map<Title, Int>()
  for pair in desk.book.wrong { marks.get_or_insert(pair.category, 0) += 1 }
  var listed = Map<Int, Int>()
  for title, count in marks {
    if desk.pasted.pages.find(title) is some(category) { listed[category] = count }
  }

  listed
}

fn key_of(pair: Pair) -> Text { "{pair.page.full()}|{pair.category.name}" }

view WrongRow(pair: Pair) {
  live membership = desk.membership_of(pair)
  live trail = if @membership is some(found) { trail_for(found) } else { none }

  <li>
    if @membership is some(membership) and @trail is some(trail) {
      <a class="page-link" href={place.address_of(trail)}>
        <DrawnChain chain={Chain.of_pair(pair)}/>
      </a>
      match desk.brief_remedy_for(membership) {
        :ended => <span class="badge success">"Ended"</span>
        :held(_) => <span class="badge primary">"Held by locks"</span>
        :cuttable(proposal) => <span class="badge danger">"{proposal.cuts[0].size} to cut"</span>
      }
    } else {
      <Absent pair={pair}/>
    }
    <button
      class="ghost icon small"
      aria-label="Unmark {Chain.of_pair(pair).unseen_text()}"
      data-tip="Unmark"
      on.click={desk.unmark([pair])}
    >
      <Icon name={icons.x}/>
    </button>
  </li>
}

view StrayLockRow(pair: Pair) {
  <li>
    <Absent pair={pair}/>
    <button
      class="ghost icon small is-held"
      aria-label="Unlock {Chain.of_pair(pair).unseen_text()}"
      data-tip="Unlock {Chain.of_pair(pair).for_tooltip()}"
      on.click={desk.unlock(pair)}
    >
      <Icon name={icons.lock}/>
    </button>
  </li>
}

view Absent(pair: Pair) {
  <span class="muted"><DrawnChain chain={Chain.of_pair(pair)}/></span>
  <span class="badge">"Not in these links"</span>
}

// This may use links that have been cut, so that she can look at a membership that she has ended.
fn trail_for(membership: Membership) -> Trail? {
  links = try shortest_route(desk.pasted, :pasted, membership.page, membership.category)
  Trail { start: membership.page, direction: :up, links }
}

view Handouts() {
  action copy_edits() {
    skip if running

    if await Clipboard.write(handout.edit_list(desk.graph)) {
      toasts.show("The edits are copied, as wikitext.", kind: :success)
    } else {
      toasts.show("This browser wouldn’t copy them.", kind: :error)
    }
  }

  <div class="row handouts">
    <button class="small" on.click={copy_edits()}>
      <Icon name={icons.copy_icon}/>"Copy the edits"
    </button>
    <button
      class="small"
      on.click={Files.download(File([handout.remaining_links(desk.graph)], "category-links.txt"))}
    >
      <Icon name={icons.download}/>"Download what’s left"
    </button>
  </div>
}
