// The canvas on which the mound is drawn, and dug with the pointer or the keys.
import browser
import ../game
import ../game/acting
import ../game/clock
import ../game/orders
import ../picture/aim { Gesture }
import ../picture/aiming { Aiming }
import ../picture/easel { Easel, paint }
import ../picture/layout { Point }
import ../picture/scene

fn gesture_at(event: PointerEvent) -> Gesture {
  scale = layout.width / event.width
  point = Point { x: event.x * scale, y: event.y * scale }
  Gesture(point, is_mouse: not event.touch and not event.pen)
}

pub view MoundView() {
  // This belongs to the view, so it goes when winter takes the canvas away.
  var aiming = Aiming.idle
  live aim = @aiming.aim(game.year.mound.sand)

  fn draw(easel: Easel) {
    scene.draw(easel, game.year, clock.tick_share, acting.animation, @aim)
  }

  fn press(event: PointerEvent) {
    if event.button == 0 { @aiming = @aiming.after_press(event.id, gesture_at(event)) }
  }

  fn follow(event: PointerEvent) {
    @aiming = @aiming.after_move(event.id, gesture_at(event), can_hover: not event.touch)
  }

  fn release(event: PointerEvent) {
    if not @aiming.is_pressed_by(event.id) { return }
    match copy @aim {
      some(:kick(move)) => orders.kick(move)
      some(:probe) => orders.test_with_beak()
      none => {}
    }

    @aiming = :idle
  }

  // A second finger, anywhere on the page, makes a pinch. Each finger's touchstart comes just after
  // its pointerdown, so one that lands before all have lifted loses its own aim too.
  fn watch_for_pinches() {
    window.on_touchstart(
      event => if event.touches.size > 1 { @aiming = :idle },
      capture: true,
      passive: true,
    )
  }

  fn press_key(event: KeyEvent) {
    if @aiming is :pressed(_, _) or event.ctrl or event.alt or event.meta { return }
    match event.key {
      "ArrowLeft" => @aiming = @aiming.after_arrow(-1, event.shift)
      "ArrowRight" => @aiming = @aiming.after_arrow(1, event.shift)
      "Enter" => if @aiming is :keyed(move, _) and not event.repeat { orders.kick(move) }
      else => return
    }

    event.prevent_default()
  }

  <canvas
    role="img"
    aria-label="The mound in cross section, with sand {game.year.mound.cover()} deep over the chamber"
    aria-description={@aim?.tag(game.year)}
    tabindex="0"
    class.aiming={@aim is not none}
    on.mount={
      watch_for_pinches()
      await paint(element, scene.prepare, (easel, _) => draw(easel))
    }
    on.pointerdown={press(event)}
    on.pointermove={follow(event)}
    on.pointerup={release(event)}
    on.pointercancel={@aiming = @aiming.after_leaving(event.id)}
    on.pointerleave={@aiming = @aiming.after_leaving(event.id)}
    on.keydown={press_key(event)}
    on.blur={@aiming = @aiming.after_blur()}
  ></canvas>
}
