// The controls that open a tariff, and that save the one on the clock.
import widgets/dialog
import widgets/toasts
import ../library
import ../rules/shelf { unsaved_label }
import ../shelf_store
import ../workbench

pub view TariffPicker() {
  <select
    aria-label="Open a tariff"
    value={library.open_name}
    on.change={if value is some(name) { library.open(name) }}
  >
    if library.open_name is none { <option value="">{unsaved_label}</option> }
    for named in library.all { <option value={named.name}>{named.name}</option> }
  </select>
}

pub view SaveButton() {
  var is_naming = false

  <button class="primary" on.click={@is_naming = true}>"Save tariff"</button>
  if @is_naming { <SaveDialog on.close={@is_naming = false}/> }
}

view SaveDialog(on.close) {
  var name = ""

  live name_use = shelf_store.shelf.use_of(@name)
  live can_save = @name_use is :free | :already_saved
  live parts: Text = if workbench.tariff.cap is none {
    "bands, prices and fee"
  } else {
    "bands, prices, fee and cap"
  }

  fn submit() {
    if not @can_save { return }
    if library.save_as(@name) {
      toasts.show("Saved, and added to the comparison below.", kind: :success)
    }

    on.close()
  }

  <dialog.Dialog aria-label="Save this tariff" on.close={on.close()}>
    <form on.submit={submit()}>
      <h2>"Save this tariff"</h2>
      <label>"Name" <input autofocus maxlength="40" value={edit @name}/></label>
      <p class="hint" role="status">
        match @name_use {
          :free | :blank => "Its {@parts} are kept in this browser."
          :reserved => "That's what the page calls a tariff until it's saved. Choose another."
          :example => "One of the examples has that name. Choose another."
          :already_saved => "You've saved a tariff by that name, and this will replace it."
        }
      </p>
      <footer>
        <button type="button" on.click={on.close()}>"Cancel"</button>
        <button class="primary" disabled={not @can_save}>
          if @name_use is :already_saved { "Replace" } else { "Save" }
        </button>
      </footer>
    </form>
  </dialog.Dialog>
}
