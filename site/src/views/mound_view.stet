// The canvas on which the mound is drawn, and dug with the pointer.
import browser
import ../game
import ../picture/aim { Gesture }
import ../picture/layout { Point }
import ../picture/scene { Easel }

var gesture: Gesture? = none

// Only the pointer that began a gesture can move it or end it.
var held_by: Int? = none

live aim = @gesture?.aim(game.year.mound.sand)

fn paint(canvas: HTMLCanvasElement) {
  var easel: Easel? = none
  loop {
    _ = await Window.next_frame()
    pixels = (F64(canvas.client_width) * window.device_pixel_ratio).to_int_clamped(300, 2000)
    if easel?.pixels_across != pixels { easel = Easel.set_up(canvas, pixels) }
    if easel is some(ready) { ready.draw(game.year, game.tick_share, game.stage, @aim) }
  }
}

fn point_of(event: PointerEvent) -> Point {
  scale = layout.width / event.width
  Point { x: event.x * scale, y: event.y * scale }
}

fn press(event: PointerEvent) {
  if event.button != 0 or (@held_by is some(id) and id != event.id) { return }
  @held_by = event.id
  @gesture = Gesture(point_of(event))
}

fn follow(event: PointerEvent) {
  if @held_by is none and not event.touch {
    @gesture = Gesture(point_of(event))
  } else if @held_by == event.id {
    if edit @gesture is some(dragged) { dragged.drag_to(point_of(event)) }
  }
}

fn release(event: PointerEvent) {
  if @held_by != event.id { return }
  match copy @aim {
    some(:kick(move)) => game.kick(move)
    some(:probe) => game.test_with_beak()
    none => {}
  }

  forget(event)
}

fn forget(event: PointerEvent) {
  if @held_by is some(id) and id != event.id { return }
  @held_by = none
  @gesture = none
}

pub view MoundView() {
  <canvas
    role="img"
    aria-label="The mound in cross section, with sand {game.year.mound.cover()} deep over the chamber"
    class.aiming={@aim is not none}
    on.mount={await paint(element)}
    on.pointerdown={press(event)}
    on.pointermove={follow(event)}
    on.pointerup={release(event)}
    on.pointercancel={forget(event)}
    on.pointerleave={forget(event)}
  ></canvas>
}
