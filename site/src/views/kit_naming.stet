// The dialog in which a kit is given a name.
import widgets/dialog
import ../rules/instrument { Name }

pub view KitNaming(title: Str, suggestion: Str, on.name: Name, on.close) {
  var typed: Text = suggestion

  fn submit() {
    on.name(Name.of(@typed.trim()) else return)
    on.close()
  }

  <dialog.Dialog aria-label={title} on.close={on.close()}>
    <form on.submit={submit()}>
      <h2>{title}</h2>
      <label>"Kit name" <input value={edit @typed} autofocus/></label>
      <footer>
        <button type="button" on.click={on.close()}>"Cancel"</button>
        <button class="primary" disabled={@typed.is_blank()}>"Save"</button>
      </footer>
    </form>
  </dialog.Dialog>
}
