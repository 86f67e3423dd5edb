// The button that shows a link's state, and locks, unlocks or restores it.
import icons { Icon }
import ../desk
import ../graph { State }
import ./chain { Chain, DrawnChain }

pub view LinkButton(id: Int) {
  state = desk.graph.links[id].state

  <button
    class="ghost icon small is-{state.name}"
    aria-label="{verb(state)} {Chain.of_link(id).unseen_text()}"
    data-tip="{verb(state)} {Chain.of_link(id).for_tooltip()}"
    on.click={desk.toggle_link(id)}
  >
    <Icon name={state_icon(state)}/>
  </button>
}

table verb(state: State) -> Str {
  :open   => "Lock"
  :locked => "Unlock"
  :cut    => "Restore"
}

pub table state_icon(state: State) -> icons.Drawing {
  :open   => icons.lock_open
  :locked => icons.lock
  :cut    => icons.rotate_ccw
}

pub view LinkRow(id: Int, is_unspared: Bool = false) {
  <li>
    <span class="link-name"><DrawnChain chain={Chain.of_link(id)}/></span>
    if desk.ties[id] == :drift { <DriftBadge/> }
    if is_unspared { <span class="badge unspared">"own link"</span> }
    <LinkButton id={id}/>
  </li>
}

view DriftBadge() {
  <span class="drift-badge" data-tip="The subject drifts at this link">
    <Icon name={icons.zap}/>"drift"
  </span>
}
