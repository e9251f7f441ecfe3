// The written bars that are selected.
import ../rules/edits
import ../rules/score { Span }
import ./library
import ./player

// The selection was begun at `anchor`, and has been stretched to `head`.
var anchor = 0
var head = 0

// An undo may take away the bars that were selected.
pub live span = Span.between(nearest_bar(@anchor), nearest_bar(@head))
pub live active = nearest_bar(@head)

fn nearest_bar(at: Int) -> Size { at.clamp(0, library.bars.size - 1) }

pub fn select(at: Int, extends: Bool = false) {
  @head = nearest_bar(at)
  if not extends { @anchor = @head }
}

// Selects a bar that may be out of sight.
pub fn show(at: Int, extends: Bool = false) {
  select(at, extends: extends)
  Window.scroll_into_view("bar-{@active + 1}")
}

pub fn loop_it() {
  if library.performance?.best_visit_to(@span) is some(visit) { player.loop_over(visit) }
}

pub fn can_add(count: Int) -> Bool { edits.has_room(library.score, count) }

// A piece always has at least one bar.
pub live can_delete = @span.count() < library.bars.size

pub fn add_before() { add(@span.first, 1) }
pub fn add_after(count: Size) { add(@span.last + 1, count) }

fn add(at: Size, count: Size) {
  if not can_add(count) { return }
  if library.try_change(score => edits.insert_bars(edit score, at, count)) { select_new(at, count) }
}

pub fn duplicate() {
  original = @span
  if not can_add(original.count()) { return }
  if library.try_change(score => edits.duplicate_bars(edit score, original)) {
    select_new(original.last + 1, original.count())
  }
}

pub fn delete() {
  if not @can_delete { return }
  unwanted = @span
  if library.try_change(score => edits.delete_bars(edit score, unwanted)) { select(unwanted.first) }
}

fn select_new(at: Size, count: Size) {
  select(at)
  show(at + count - 1, extends: true)
}
