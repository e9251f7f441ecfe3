// A press that comes while she's typing saves the entry, and then does what its control showed.
//
// A field saves its entry when it loses the focus. Left to the browser, that comes at a bad time:
// - A mouse takes the focus as it goes down. Saving may then move the control out from under it,
//   enable it, or change what it's for, all before the click.
// - A finger takes the focus only after its tap. If that has replaced the field, the entry is lost.
// - A page that's closing never takes it.
//
// What a new control needs from here depends on its kind:
// - A button, a menu's item or a checkbox in a label needs nothing. The tasks below see to it.
// - A button whose job an edit can change, as an edit turns Pause into Play, is a `TwoWayButton`.
// - An area that acts when the pointer is lifted, as the played bars do, is an `ActsOnRelease`.
// - An area that acts as soon as a mouse goes down, as the written bars do, is an `ActsOnPress`.
import browser

const focused_field = "input:focus"

// A field keeps the focus while one of these is held down.
const acts_on_release = "button, label:has([type=checkbox]), [data-acts-on-release]"

// The entry is saved just before the control hears the click, when moving it can do no harm.
task save_after_a_press {
  window.on_mousedown(event => if control_left_for(event) is not none { event.prevent_default() })
  window.on_click(
    event => if control_left_for(event) is some(control) { move_focus_to(control) },
    capture: true,
  )

  await until false
}

var was_disabled = false

// A disabled button hears no mousedown, so the entry is saved at once. If that enables the button,
// as it does Undo, the rest of the press mustn't count.
task ignore_a_disabled_button {
  window.on_pointerdown(event => @was_disabled = pressed(event, ":disabled") is not none)
  window.on_click(
    event => if @was_disabled and event.detail > 0 { event.stop_propagation() },
    capture: true,
  )

  await until false
}

task save_before_leaving {
  loop {
    await Window.wait_for(["beforeunload", "pagehide"])
    save_entry()
  }
}

// `on.press` is given `is_on` as it was when the pointer went down, or as it is now for a key.
pub view TwoWayButton(is_on: Bool, on.press: Bool, children: view(), ...button) {
  var was_on: Bool? = none

  fn press(event: PointerEvent) {
    shown = @was_on.take()
    is_by_key = event.click_count == 0
    on.press(if is_by_key { is_on } else { shown else is_on })
  }

  <button on.pointerdown={@was_on = is_on} on.click={press(event)} ...>children()</button>
}

// `x` is from the area's left edge. It and the area's `width` are in pixels.
pub data PressPoint { pointer: Int, x: F64, width: F64 }

// Use `on.press` here, since an `on.pointerdown` would run only after the entry had been saved, and
// had moved things. The area then follows that pointer. A drag makes no click, so when it's lifted,
// note what it's over, await `save_entry_for`, and then act.
pub view ActsOnRelease(on.press: PressPoint, children: view(), ...div) {
  fn press(area: Element, event: browser.PointerEvent) {
    if event.button != 0 { return }
    area.set_pointer_capture(event.pointer_id)
    frame = area.get_bounding_client_rect()
    on.press(PressPoint {
      pointer: event.pointer_id,
      x: event.client_x - frame.left,
      width: frame.width,
    })
  }

  <div
    data-acts-on-release=""
    on.mount={element.on_pointerdown(event => press(element, event))}
    ...
  >
    children()
  </div>
}

// Gives an area the focus, and waits until the page shows what that has saved.
pub fn save_entry_for(area: Element) {
  move_focus_to(area)
  await next_draw()
}

// Where the mouse last went down in an `ActsOnPress`, unless she has scrolled it since.
var pressed_at: (F64, F64)? = none

// A mouse saves the entry by itself here, and this does the same for a finger. Saving may push
// something else under the pointer, so ask `has_moved` before taking that for a drag.
pub view ActsOnPress(children: view(), ...div) {
  fn press(event: PointerEvent) {
    if event.touch { return save_entry() }
    if event.button == 0 { @pressed_at = (event.client_x, event.client_y) }
  }

  <div on.pointerdown={press(event)} on.wheel={@pressed_at = none} ...>children()</div>
}

pub fn has_moved(event: PointerEvent) -> Bool { @pressed_at != (event.client_x, event.client_y) }

fn save_entry() {
  if document.query_selector(focused_field) is some(field) { field.blur() }
}

// This gives a control the focus as a press does, which saves any entry.
fn move_focus_to(control: Element) { control.focus(focus_visible: false, prevent_scroll: true) }

// The control that's being pressed, if a field has the focus.
fn control_left_for(event: Event) -> Element? {
  if document.query_selector(focused_field) is none { return none }
  pressed(event, acts_on_release)
}

fn pressed(event: Event, selector: Str) -> Element? {
  event.target?.as<Element>()?.closest(selector)
}
