// The one setting that all verdicts and plans share.
import ../desk

pub view SparingBox() {
  <label class="sparing">
    <input type="checkbox" checked={desk.is_sparing} on.change={desk.set_sparing(checked)}/>
    "Spare articles' own categories"
  </label>
}
