// Keeps a typed number in its place among the person's other changes. A field gives up its number
// as it's left, so this sees that it's left just before the next control acts.
import browser

// These act as they're pressed, which is before a mouse leaves the field. A finger never would.
const dragged = `input[type="range"], #clock`

// These act as they're let go. If the field were left any sooner, its number might rearrange the
// page and take them from under the pointer.
const clicked = "button, .switch"

pub fn keep_in_order(page: HTMLElement) {
  page.on_pointerdown(event => start_drag(event), capture: true)
  page.on_mousedown(event => start_click(event), capture: true)
  page.on_click(event => finish_click(event), capture: true)
}

fn start_drag(event: Event) {
  if pressed(event, dragged) is not none and open_field() is some(field) { field.blur() }
}

fn start_click(event: Event) {
  if pressed(event, clicked) is not none and open_field() is not none { event.prevent_default() }
}

fn finish_click(event: Event) {
  if pressed(event, clicked) is some(control) and open_field() is not none {
    control.focus(focus_visible: false, prevent_scroll: true)
  }
}

fn pressed(event: Event, selector: Str) -> Element? {
  event.target?.as<Element>()?.closest(selector)
}

fn open_field() -> Element? {
  document.query_selector(`input:focus:not([type="range"], [type="checkbox"])`)
}

// Goes round a slider and a field that set the same number. A press on the slider takes what's been
// typed, which moves the thumb away from the pointer. So until that number is taken, typing.css
// makes a press on the thumb count as a press on the track, which sets the number that's there.
pub view SliderWithField(children: view(), ...div) {
  var is_unentered = false

  <div
    class.unentered={@is_unentered}
    on.input={@is_unentered = true}
    on.change={@is_unentered = false}
    ...
  >
    children()
  </div>
}
