// Keeps the playheads in sight, and shows each piece from its start.
import browser
import page

// The style sheet has the same test.
const small_screen = "(width < 56rem), (height < 36rem)"
const margin = 24.0

// How many drags are being held. A mouse and a finger may each have one.
var drags = 0

// Neither track follows its playhead until the task that awaits this is stopped.
pub fn hold_tracks_still() {
  @drags += 1
  on_exit(() => @drags -= 1)
  await until false
}

// On a small screen the page itself scrolls, and `scroll_into_view` would pull it away from
// whatever she's doing. So there, only the box is scrolled.
pub fn keep_in_sight(id: Str, box_id: Str) {
  await until @drags == 0
  if not Window.matches_media(small_screen) { return Window.scroll_into_view(id) }

  await next_draw()
  box = document.get_element_by_id(box_id) else return
  frame = box.get_bounding_client_rect()
  item = page.rect("#{id}") else return
  if item.x < frame.left or item.x > frame.right - 2.0 * margin {
    box.scroll_by(item.x - frame.left - margin, 0.0)
  }

  if item.y < frame.top or item.y + item.height > frame.bottom {
    box.scroll_by(0.0, item.y - frame.top)
  }
}

// This is for when another piece is opened. A box that scrolls through some part of the piece asks
// for it by having an id and `data-starts-afresh`.
pub fn put_back_at_start() {
  for (box_id, _) in Window.find("[data-starts-afresh]", "id") { Window.scroll(box_id, 0, 0) }
}
