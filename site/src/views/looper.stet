// Lets a loop be dragged out over the played bars, and shows it there.
import ../rules/performance { Performance }
import ../rules/score { Span }
import ../state/player
import ../state/practice
import ./scale { left_of, width_of }
import ./typing { finish_typing }

// These are in pixels.
const shortest_drag = 6.0
const handle_reach = 7.0

// The end of the loop that stays put is `anchor`. Until there's a `span`, the press is just a
// click.
data Drag { pointer: Int, from_x: F64, anchor: Size, span: Span? = none }

pub view Looper(performance: Performance, children: view()) {
  var drag: Drag? = none

  task cancel_on_escape {
    run while @drag is not none

    await Window.wait_for_key("Escape")
    @drag = none
  }

  task cancel_on_edit {
    restart on performance

    @drag = none
  }

  fn press(event: PointerEvent) {
    if event.button != 0 { return }
    if event.touch { finish_typing() }
    @drag = Drag { pointer: event.id, from_x: event.x, anchor: anchor_for(performance, event) }
  }

  fn stretch(event: PointerEvent) {
    if edit @drag is some(held) and held.pointer == event.id {
      if held.span is none and (event.x - held.from_x).abs() < shortest_drag { return }
      held.span = Span.between(held.anchor, bar_under(performance, event))
    }
  }

  fn release(event: PointerEvent) {
    if @drag?.pointer != event.id { return }
    match @drag.take()?.span {
      some(span) => player.loop_over(span)
      none => player.go_to(bar_under(performance, event))
    }
  }

  <div
    class="looper"
    on.pointerdown={press(event)}
    on.pointermove={stretch(event)}
    on.pointerup={release(event)}
    on.pointercancel={@drag = none}
  >
    children()
    shown = if @drag?.span is some(dragged) { some(dragged) } else { practice.passage }
    if shown is some(span) and span.last < performance.played.size {
      <div
        class="loop"
        style.left="{left_of(performance, span)}%"
        style.width="{width_of(performance, span)}%"
      ></div>
    }
  </div>
}

fn bar_under(performance: Performance, event: PointerEvent) -> Size {
  time = event.x / event.width * F64(performance.length())
  performance.bar_at(time.to_int_clamped(0, performance.length()))
}

// A press on either edge of the loop moves just that edge.
fn anchor_for(performance: Performance, event: PointerEvent) -> Size {
  if practice.passage is some(span) {
    left = left_of(performance, span) / 100.0 * event.width
    right = left + width_of(performance, span) / 100.0 * event.width
    if (event.x - left).abs() <= handle_reach { return span.last }
    if (event.x - right).abs() <= handle_reach { return span.first }
  }

  bar_under(performance, event)
}
