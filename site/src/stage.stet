// The canvas, and the loop that keeps it moving.
import browser
import ./bench
import ./layout
import ./lens { Lens }
import ./paint/brush { Pen }
import ./paint/comb
import ./paint/faucet
import ./paint/glass
import ./paint/loupe
import ./paint/room
import ./paint/signs
import ./paint/sleeve
import ./paint/spoon
import ./paint/water
import ./pointers
import ./stream { Stream }

// More pixels than this cost time and can't be seen.
const sharpest_ratio = 2.5

pub view Stage() {
  <div class="stage" class.darkened={bench.camera.sight == :strobe}>
    <canvas id="room" aria-hidden="true" on.mount={await keep_room_painted(element)}></canvas>
    <canvas
      id="scene"
      role="img"
      aria-label={description(bench.camera.latest().stream)}
      class="over-{pointers.hovered.name}"
      class.holding={pointers.is_holding}
      on.pointerdown={pointers.press(event)}
      on.pointermove={pointers.move(event)}
      on.pointerup={pointers.release(event)}
      on.pointercancel={pointers.let_go(event)}
      on.mount={await animate(element)}
    ></canvas>
  </div>
}

// What a screen reader says of the picture.
fn description(seen: Stream) -> Str {
  if not seen.is_attached() { return "A faucet that isn't running" }
  aside = seen.threads[0].bottom().at.x - layout.lip.x
  if aside < -8.0 {
    return "A stream that bends to the left, and breaks into drops"
  }

  if aside > 8.0 {
    return "A stream that bends to the right, and breaks into drops"
  }

  "A stream that falls straight down, and breaks into drops"
}

// The room is on a canvas of its own, behind the water. It's only painted when its size changes, or
// when the window is zoomed or moved to a sharper screen.
fn keep_room_painted(canvas: HTMLCanvasElement) {
  pen = canvas.get_context("2d") else return
  var painted_for = (0, 0, 0.0)
  loop {
    size = (Int(canvas.client_width), Int(canvas.client_height), window.device_pixel_ratio)
    if size != painted_for { paint_room(canvas, pen) }
    painted_for = size
    _ = await Window.next_frame()
  }
}

fn paint_room(canvas: HTMLCanvasElement, pen: Pen) {
  visible = start_picture(canvas, pen).visible()
  room.paint(pen, visible)
  sleeve.paint(pen, visible)
}

fn animate(canvas: HTMLCanvasElement) {
  pen = canvas.get_context("2d") else return
  loop {
    now = await Window.next_frame()
    fitted = start_picture(canvas, pen)
    bench.advance(now, fitted.visible())
    paint_scene(pen, fitted)
  }
}

fn paint_water(pen: Pen) {
  if bench.camera.sight == :eye and not bench.is_paused {
    for exposure in bench.camera.exposures { water.paint_glimpse(pen, exposure.stream) }
  } else {
    water.paint(pen, bench.camera.latest().stream)
    water.paint_charges(pen, bench.camera.latest().stream)
  }
}

fn paint_scene(pen: Pen, fitted: Lens) {
  visible = fitted.visible()
  seen = bench.camera.latest()
  paint_water(pen)

  // The loupe has nothing to show with no water in the air, or when the break is only a blur.
  if bench.camera.sight != :eye and not seen.stream.is_empty() {
    loupe.paint(pen, bench.loupe, seen.stream)
  }

  glass.paint(pen, bench.kitchen.glasses, bench.kitchen.ticks)
  faucet.paint(pen, bench.kitchen.faucet)
  spoon.paint(pen, seen.faucet)
  pen.clear_rect(visible.left, layout.sink_edge - 1.0, visible.right - visible.left, layout.height)
  comb.paint(pen, bench.kitchen.comb)

  // The sign's dot shows over the comb, so that the comb's middle can be lined up with it.
  if bench.sign is some(sign) { signs.paint(pen, sign, fitted.scale) }
}

// Wipes a canvas, gives it as many pixels as it covers, and has its pen draw in the scene's units.
fn start_picture(canvas: HTMLCanvasElement, pen: Pen) -> Lens {
  ratio = min(window.device_pixel_ratio, sharpest_ratio)
  fitted = lens.fit(F64(canvas.client_width), F64(canvas.client_height))
  pixels = fitted.size * ratio
  (width, height) =
    (pixels.x.round().to_int_clamped(1, 9999), pixels.y.round().to_int_clamped(1, 9999))
  if canvas.width != width { canvas.width = width }
  if canvas.height != height { canvas.height = height }
  pen.reset_transform()
  pen.clear_rect(0, 0, width, height)
  pen.scale(ratio, ratio)
  pen.translate(fitted.origin.x, fitted.origin.y)
  pen.scale(fitted.scale, fitted.scale)
  pen.line_cap = :round
  pen.line_join = :round
  fitted
}
