// Lets a loop be made over the played bars, by a drag or by the keys, and shows it there.
import ../rules/performance { Performance }
import ../rules/score { Span }
import ../state/player
import ../state/practice
import ./scale { Scale }
import ./scrolling { hold_tracks_still }
import ./typing { finish_typing }

// These are in pixels.
const shortest_drag = 6.0
const handle_reach = 7.0

// The end of the loop that stays put is `anchor`. Until there's a `span`, the press is just a
// click.
data Drag { pointer: Int, from_x: F64, anchor: Size, span: Span? = none }

pub view Looper(performance: Performance, scale: Scale, children: view()) {
  var drag: Drag? = none

  task hold_still {
    run while @drag is not none

    await hold_tracks_still()
  }

  task cancel_on_escape {
    run while @drag is not none

    await Window.wait_for_key("Escape")
    @drag = none
  }

  task cancel_on_edit {
    restart on performance

    @drag = none
  }

  fn press(event: PointerEvent) {
    if event.button != 0 { return }
    if event.touch { finish_typing() }
    @drag = Drag { pointer: event.id, from_x: event.x, anchor: anchor_for(scale, event) }
  }

  fn stretch(event: PointerEvent) {
    if edit @drag is some(held) and held.pointer == event.id {
      if held.span is none and (event.x - held.from_x).abs() < shortest_drag { return }
      held.span = Span.between(held.anchor, bar_under(scale, event))
    }
  }

  fn release(event: PointerEvent) {
    if @drag?.pointer != event.id { return }
    match @drag.take()?.span {
      some(span) => player.loop_over(span)
      none => player.go_to(bar_under(scale, event))
    }
  }

  <div
    class="looper"
    role="group"
    aria-label="Playhead and loop"
    tabindex="0"
    on.keydown={press_key(performance, event)}
    on.pointerdown={press(event)}
    on.pointermove={stretch(event)}
    on.pointerup={release(event)}
    on.pointercancel={@drag = none}
  >
    children()
    shown = if @drag?.span is some(dragged) { some(dragged) } else { practice.passage }
    if shown is some(span) and span.last < performance.played.size {
      <div class="loop" style.left="{scale.left_of(span)}%" style.width="{scale.width_of(span)}%">
        <span id="loop-end"></span>
      </div>
    }
  </div>
}

// The keys move the playhead. With Shift they move the end of a loop, which starts out empty.
fn press_key(performance: Performance, event: KeyEvent) {
  first = practice.passage?.first else player.cursor
  from = if event.shift { practice.passage?.last else (first - 1) } else { player.cursor }
  final = performance.played.size - 1
  to = match event.key {
    "ArrowLeft" => from - 1
    "ArrowRight" => min(from + 1, final)
    "Home" => 0
    "End" => final
    else => return
  }

  event.prevent_default()
  if not event.shift {
    player.go_to(max(to, 0))
  } else if to >= first {
    player.loop_over(Span { first, last: to })
    Window.scroll_into_view("loop-end")
  } else if practice.passage is not none {
    player.go_to(first)
  }
}

fn bar_under(scale: Scale, event: PointerEvent) -> Size { scale.bar_at(event.x / event.width) }

// A press on either edge of the loop moves just that edge.
fn anchor_for(scale: Scale, event: PointerEvent) -> Size {
  if practice.passage is some(span) {
    left = scale.left_of(span) / 100.0 * event.width
    right = left + scale.width_of(span) / 100.0 * event.width
    if (event.x - left).abs() <= handle_reach { return span.last }
    if (event.x - right).abs() <= handle_reach { return span.first }
  }

  bar_under(scale, event)
}
