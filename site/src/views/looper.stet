// Lets a loop be made over the played bars, by a drag or by the keys, and shows it there.
import browser
import ../rules/performance { Performance }
import ../rules/score { Span }
import ../state/library
import ../state/player
import ../state/practice
import ./scale { Scale }
import ./scrolling { hold_tracks_still }
import ./typing { ActsOnRelease, PressPoint, save_entry_for }

// These are in pixels.
const shortest_drag = 6.0
const handle_reach = 7.0

// The end of the loop that stays put is `anchor`. Until there's a `span`, the press is just a
// click.
data Drag { pointer: Int, from_x: F64, anchor: Size, span: Span? = none }

pub view Looper(performance: Performance, scale: Scale, children: view()) {
  var drag: Drag? = none

  task hold_still {
    run while @drag is not none or release.running

    await hold_tracks_still()
  }

  task cancel_on_escape {
    run while @drag is not none

    await Window.wait_for_key("Escape")
    @drag = none
  }

  task cancel_on_edit {
    restart on performance

    @drag = none
  }

  fn begin(press: PressPoint) {
    @drag = Drag { pointer: press.pointer, from_x: press.x, anchor: anchor_for(scale, press) }
  }

  fn stretch(event: PointerEvent) {
    if edit @drag is some(held) and held.pointer == event.id {
      if held.span is none and (event.x - held.from_x).abs() < shortest_drag { return }
      held.span = Span.between(held.anchor, bar_under(scale, event))
    }
  }

  // An entry may change the order of playing, so each end is kept as a written bar and a pass.
  action release(event: PointerEvent) {
    restart if running

    dragged = @drag.take()?.span
    span = dragged else Span.between(bar_under(scale, event), bar_under(scale, event))
    ends = [span.first, span.last].map(at => performance.played[at])
    await save_entry_for(document.element(".looper"))
    first = library.performance?.find(ends[0].written, ends[0].pass) else return
    last = library.performance?.find(ends[1].written, ends[1].pass) else return
    if dragged is none { player.go_to(first) } else { player.loop_over(Span.between(first, last)) }
  }

  <ActsOnRelease
    class="looper"
    role="group"
    aria-label="Playhead and loop"
    tabindex="0"
    on.keydown={press_key(performance, event)}
    on.press={begin(value)}
    on.pointermove={stretch(event)}
    on.pointerup={if @drag?.pointer == event.id { release(event) }}
    on.pointercancel={@drag = none}
  >
    children()
    shown = if @drag?.span is some(dragged) { some(dragged) } else { practice.passage }
    if shown is some(span) and span.last < performance.played.size {
      <div class="loop" style.left="{scale.left_of(span)}%" style.width="{scale.width_of(span)}%">
        <span id="loop-end"></span>
      </div>
    }
  </ActsOnRelease>
}

// The keys move the playhead. With Shift they move the end of a loop, which starts out empty.
fn press_key(performance: Performance, event: KeyEvent) {
  first = practice.passage?.first else player.cursor
  from = if event.shift { practice.passage?.last else (first - 1) } else { player.cursor }
  final = performance.played.size - 1
  to = match event.key {
    "ArrowLeft" => from - 1
    "ArrowRight" => min(from + 1, final)
    "Home" => 0
    "End" => final
    else => return
  }

  event.prevent_default()
  if not event.shift {
    player.go_to(max(to, 0))
  } else if to >= first {
    player.loop_over(Span { first, last: to })
    Window.scroll_into_view("loop-end")
  } else if practice.passage is not none {
    player.go_to(first)
  }
}

fn bar_under(scale: Scale, event: PointerEvent) -> Size { scale.bar_at(event.x / event.width) }

// A press on either edge of the loop moves just that edge.
fn anchor_for(scale: Scale, press: PressPoint) -> Size {
  (x, width) = (press.x, press.width)
  if practice.passage is some(span) {
    left = scale.left_of(span) / 100.0 * width
    right = left + scale.width_of(span) / 100.0 * width
    if (x - left).abs() <= handle_reach { return span.last }
    if (x - right).abs() <= handle_reach { return span.first }
  }

  scale.bar_at(x / width)
}
