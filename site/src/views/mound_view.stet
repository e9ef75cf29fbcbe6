// The canvas on which the mound is drawn, and dug with the pointer or the keys.
import browser
import ../game
import ../game/acting
import ../game/clock
import ../game/orders
import ../picture/aim { Aim, Gesture, after_arrow }
import ../picture/layout { Point }
import ../picture/scene { Easel }
import ../rules/sand { Move }

var gesture: Gesture? = none

// Only the pointer that began a gesture can move it or end it.
var held_by: Int? = none

// The kick that the keys have aimed. It gives way as soon as the pointer is used.
var keyed_kick: Move? = none

live aim: Aim? = if @keyed_kick is some(move) {
  :kick(move)
} else {
  @gesture?.aim(game.year.mound.sand)
}

fn paint(canvas: HTMLCanvasElement) {
  var easel: Easel? = none
  loop {
    _ = await Window.next_frame()
    if easel?.sheets.are_usable() != true { easel = Easel.set_up(canvas) }
    if easel is some(ready) {
      ready.draw(game.year, clock.tick_share, acting.animation, @aim)
    }
  }
}

fn point_of(event: PointerEvent) -> Point {
  scale = layout.width / event.width
  Point { x: event.x * scale, y: event.y * scale }
}

fn gesture_at(event: PointerEvent) -> Gesture {
  Gesture(point_of(event), is_mouse: not event.touch and not event.pen)
}

fn press(event: PointerEvent) {
  if event.button != 0 or (@held_by is some(id) and id != event.id) { return }
  @keyed_kick = none
  @held_by = event.id
  @gesture = gesture_at(event)
}

fn follow(event: PointerEvent) {
  if @held_by is none and not event.touch {
    @keyed_kick = none
    @gesture = gesture_at(event)
  } else if @held_by == event.id {
    if edit @gesture is some(dragged) { dragged.drag_to(point_of(event)) }
  }
}

fn release(event: PointerEvent) {
  if @held_by != event.id { return }
  match copy @aim {
    some(:kick(move)) => orders.kick(move)
    some(:probe) => orders.test_with_beak()
    none => {}
  }

  forget(event)
}

fn forget(event: PointerEvent) {
  if @held_by is some(id) and id != event.id { return }
  @held_by = none
  @gesture = none
}

fn drop_aim() {
  @gesture = none
  @held_by = none
  @keyed_kick = none
}

// A second finger, anywhere on the page, makes a pinch. Each finger's touchstart comes just after
// its pointerdown, so one that lands before all have lifted loses its own aim too.
fn watch_for_pinches() {
  window.on_touchstart(
    event => if event.touches.size > 1 { drop_aim() },
    capture: true,
    passive: true,
  )
}

fn press_key(event: KeyEvent) {
  if @held_by is not none or event.ctrl or event.alt or event.meta { return }
  match event.key {
    "ArrowLeft" => @keyed_kick = after_arrow(@keyed_kick, -1, event.shift)
    "ArrowRight" => @keyed_kick = after_arrow(@keyed_kick, 1, event.shift)
    "Enter" => if @keyed_kick is some(move) and not event.repeat { orders.kick(move) }
    else => return
  }

  event.prevent_default()
}

pub view MoundView() {
  // Winter takes the canvas away with no event to end what was being aimed.
  task forget_last_year { drop_aim() }

  <canvas
    role="img"
    aria-label="The mound in cross section, with sand {game.year.mound.cover()} deep over the chamber"
    aria-description={@aim?.tag(game.year)}
    tabindex="0"
    class.aiming={@aim is not none}
    on.mount={
      watch_for_pinches()
      await paint(element)
    }
    on.pointerdown={press(event)}
    on.pointermove={follow(event)}
    on.pointerup={release(event)}
    on.pointercancel={forget(event)}
    on.pointerleave={forget(event)}
    on.keydown={press_key(event)}
    on.blur={@keyed_kick = none}
  ></canvas>
}
