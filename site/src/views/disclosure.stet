// Folds away something that may be long or slow to work out, and draws it only while it's open.
pub view Disclosure(summary: view(), children: view(), ...details) {
  var is_open = false

  <details open={@is_open} ...>
    <summary on.click.prevent={@is_open = not @is_open}>summary()</summary>
    if @is_open { children() }
  </details>
}
