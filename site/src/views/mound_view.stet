// The canvas on which the mound is drawn.
import browser
import ../game
import ../picture/scene { Easel }

fn paint(canvas: HTMLCanvasElement) {
  var easel: Easel? = none
  loop {
    _ = await Window.next_frame()
    pixels = (F64(canvas.client_width) * window.device_pixel_ratio).to_int_clamped(300, 2000)
    if easel?.pixels_across != pixels { easel = Easel.set_up(canvas, pixels) }
    if easel is some(ready) { ready.draw(game.year, game.tick_share, game.stage) }
  }
}

pub view MoundView() {
  <canvas
    role="img"
    aria-label="The mound in cross section, with {game.year.mound.cover()} cells of sand over the chamber"
    on.mount={await paint(element)}
  ></canvas>
}
