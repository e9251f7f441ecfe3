// The written bars that are selected.
import ../rules/score { Span }
import ./library
import ./player

// The selection was begun at `anchor`, and has been stretched to `head`.
var anchor = 0
var head = 0

// An undo may take away the bars that were selected.
pub live span = Span.between(nearest_bar(@anchor), nearest_bar(@head))
pub live active = nearest_bar(@head)

fn nearest_bar(at: Int) -> Size { at.clamp(0, library.bars.size - 1) }

pub fn select(at: Int, extends: Bool = false) {
  @head = nearest_bar(at)
  if not extends { @anchor = @head }
}

// Selects a bar that may be out of sight.
pub fn show(at: Int, extends: Bool = false) {
  select(at, extends: extends)
  Window.scroll_into_view("bar-{@active + 1}")
}

pub fn loop_it() {
  if library.performance?.best_visit_to(@span) is some(visit) { player.loop_over(visit) }
}
