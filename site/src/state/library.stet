// The pieces that are saved in this browser, and the one that's open.
import json { Json }
import storage
import extra/undo
import widgets/toasts
import ../rules/edits { GlideClash, Misfit, MovesJump, SharedNumber, set_bar }
import ../rules/examples
import ../rules/outcome { outcome_of }
import ../rules/refused_edits {
  explain_clash, explain_misfit, explain_moved_jump, explain_shared_number,
}
import ../rules/score { Bar, Score }

data Shelf { pieces: List<Score>, open: Size } where open < pieces.size
Shelf is Json { is_saved = true }

const first_shelf = Shelf { pieces: [examples.night_ferry, examples.minuet], open: 0 }

// After another tab has saved, an undo here would erase its work.
live saved = storage.slot("pieces", first_shelf, on.outside_change: @history.clear())
var history = undo.History<Shelf>.new(max_steps: 100)

pub live titles = @saved.value.pieces.map(piece => piece.shown_title())
pub live open_index = @saved.value.open
pub live score = @saved.value.pieces[@open_index]
pub live bars = @score.bars
pub live outcome = outcome_of(@bars)
pub live performance = if @outcome is :playable(playable) { some(playable) } else { none }
pub live problem = if @outcome is :refused(explanation) { some(explanation) } else { none }
pub live can_undo = @history.can_undo()
pub live can_redo = @history.can_redo()

task report_unreadable {
  run while @saved.is_unreadable

  toasts.show(
    "Your saved pieces couldn't be read, so these are the examples.",
    kind: :error,
    duration: 0s,
  )
}

pub fn change(make_change: fn(edit Score)) {
  change_shelf(shelf => make_change(edit shelf.pieces[shelf.open]))
}

// If the change is refused, this says why, changes nothing and returns false.
pub fn try_change(
  make_change: fn(edit Score) fails GlideClash | Misfit | MovesJump | SharedNumber,
) -> Bool {
  var changed = copy @score
  make_change(edit changed) catch refusal {
    reason = match refusal {
      GlideClash(clash) => explain_clash(@bars, clash)
      Misfit(misfit) => explain_misfit(@bars, misfit)
      MovesJump(moved) => explain_moved_jump(@bars, moved)
      SharedNumber(shared) => explain_shared_number(shared)
    }

    toasts.show(reason, kind: :error)
    return false
  }

  change(score => score = copy changed)
  true
}

pub fn change_bar(at: Size, make_change: fn(edit Bar)) {
  change(score => make_change(edit score.bars[at]))
}

// Unlike `change_bar`, this may be refused. It's for a bar's meter, length, fermata or number,
// which may not suit the other bars.
pub fn try_change_bar(at: Size, make_change: fn(edit Bar)) {
  var bar = copy @bars[at]
  make_change(edit bar)
  _ = try_change(score => set_bar(edit score, at, bar))
}

fn change_shelf(make_change: fn(edit Shelf)) {
  var shelf = copy @saved.value
  make_change(edit shelf)
  if shelf == @saved.value { return }
  @history.record(@saved.value)
  @saved.set(shelf)
}

pub fn step_back() {
  var shelf = copy @saved.value
  if @history.undo(edit shelf) { @saved.set(shelf) }
}

pub fn step_forward() {
  var shelf = copy @saved.value
  if @history.redo(edit shelf) { @saved.set(shelf) }
}

// Turning to another piece isn't a step to undo.
pub fn open_piece(index: Size) {
  @saved.set(Shelf { pieces: @saved.value.pieces, open: index })
}

pub fn add_piece(piece: Score) {
  change_shelf(shelf => {
    shelf.pieces.push(piece)
    shelf.open = shelf.pieces.size - 1
  })
}

// The last piece leaves a blank one in its place.
pub fn delete_piece() {
  var pieces = copy @saved.value.pieces
  _ = pieces.remove(@open_index)
  if pieces.is_empty() { pieces.push(examples.blank) }
  change_shelf(shelf => shelf = Shelf { pieces, open: min(shelf.open, pieces.size - 1) })
}
