// A field saves its entry when it loses the focus. A mouse takes the focus as it's pressed, but a
// finger takes it only after the tap has replaced the field, and a closing page never does.
import browser

pub fn finish_typing() {
  if document.query_selector("input:focus") is some(field) { field.blur() }
}

task finish_before_leaving {
  loop {
    await Window.wait_for(["beforeunload", "pagehide"])
    finish_typing()
  }
}
