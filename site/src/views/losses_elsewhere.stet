// The articles that the proposed cut would take out of categories that it isn't meant for.
import ../desk
import ../losses { Loss, losses_elsewhere }
import ../offer
import ../preview
import ./disclosure { Disclosure }
import ./names { name_of }

pub view LossesElsewhere(category: Int) {
  live listed = losses_elsewhere(desk.graph, offer.cut, category)
    .sorted_by(loss => (-loss.count, name_of(loss.category)))

  if @listed.is_empty() {
    <p class="hint">"No other category would lose an article."</p>
  } else {
    <Disclosure class="elsewhere">
      view summary() {
        "{@listed.size.with_noun("other category", "other categories")} would lose articles"
      }
      <ul class="rows losers">
        for loss in @listed key loss.category row_height 28 { <Loser loss={loss}/> }
      </ul>
    </Disclosure>
  }
}

view Loser(loss: Loss) {
  <li>
    <Disclosure>
      view summary() {
        <span class="loser">{name_of(loss.category)}</span>
        <span class="lost-count">{loss.count.with_noun("article", "articles")}</span>
      }
      names = preview.leavers(desk.graph, offer.cut, loss.category).map(page => name_of(page))
      <p class="hint lost-articles">{names.sorted().join(" · ")}</p>
    </Disclosure>
  </li>
}
