// A field saves its entry when it loses the focus. A mouse takes the focus as it's pressed, but a
// finger takes it only after the tap has replaced the field, and a closing page never does.
import browser

const focused_field = "input:focus"

pub fn finish_typing() {
  if document.query_selector(focused_field) is some(field) { field.blur() }
}

// This gives a control the focus as a press does, which saves any entry.
pub fn move_focus_to(control: Element) { control.focus(focus_visible: false, prevent_scroll: true) }

task finish_before_leaving {
  loop {
    await Window.wait_for(["beforeunload", "pagehide"])
    finish_typing()
  }
}

// Saving an entry can move a control out from under the pointer. So the field keeps the focus until
// the press is over, and is saved just before the control hears the click.
task finish_after_a_press {
  window.on_mousedown(event => if control_left_for(event) is not none { event.prevent_default() })
  window.on_click(
    event => if control_left_for(event) is some(control) { move_focus_to(control) },
    capture: true,
  )

  await until false
}

var was_disabled = false

// A disabled button hears no mousedown, so its entry is saved at once. If that enables the button,
// as it does Undo, the rest of the press mustn't count.
task ignore_a_disabled_button {
  window.on_pointerdown(event => @was_disabled = pressed(event, ":disabled") is not none)
  window.on_click(
    event => if @was_disabled and event.detail > 0 { event.stop_propagation() },
    capture: true,
  )

  await until false
}

// The control that's being pressed, if a field has the focus.
fn control_left_for(event: Event) -> Element? {
  if document.query_selector(focused_field) is none { return none }
  pressed(event, "button, label:has([type=checkbox]), .looper")
}

fn pressed(event: Event, selector: Str) -> Element? {
  event.target?.as<Element>()?.closest(selector)
}
