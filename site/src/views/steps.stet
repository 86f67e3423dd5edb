// One route, told a link at a time.
import icons { Icon }
import ../desk
import ../drift { Tie }
import ./link_button { LinkButton }
import ./names { PageLink, name_of }

pub view Steps(route: [Int]) {
  <ol class="steps">
    for id in route {
      link = desk.graph.links[id]
      tie = desk.ties[id]
      <li class="step is-{link.state.name}" class.drifts={tie == :drift}>
        <div>
          <p><PageLink page={link.child}/>" is in "<PageLink page={link.parent}/></p>
          <small>
            if tie == :drift { <Icon name={icons.zap}/> }
            {describe(tie)}
          </small>
        </div>
        <LinkButton id={id}/>
      </li>
    }
  </ol>
}

fn describe(tie: Tie) -> Text {
  match tie {
    :direct => "This is one of the article’s own categories."
    :word(word) => "Both names have a word like “{word}”."
    :member(page) => "{name_of(page)} is filed on both sides."
    :category(page) => "Both are linked to {name_of(page)}."
    :drift => "The subject drifts here. No word or nearby page ties these two."
  }
}
