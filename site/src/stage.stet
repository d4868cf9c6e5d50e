// The canvas, and the loop that keeps it moving.
import browser
import ./bench
import ./lens { Lens }
import ./paint/brush { Pen }
import ./paint/water

// After a longer gap between frames, as when the tab was hidden, the water carries on from where it
// was.
const longest_frame_ms = 50.0

// More pixels than this cost time and can't be seen.
const sharpest_ratio = 2.5

pub view Stage() {
  <div class="stage">
    <canvas
      id="scene"
      role="img"
      aria-label="A stream of water"
      on.mount={await animate(element)}
    ></canvas>
  </div>
}

fn animate(canvas: HTMLCanvasElement) {
  pen = canvas.get_context("2d") else return
  var last_frame = await Window.next_frame()
  loop {
    now = await Window.next_frame()
    bench.advance((now - last_frame).clamp(0.0, longest_frame_ms))
    last_frame = now
    _ = start_picture(canvas, pen)
    water.paint(pen, bench.kitchen.stream)
  }
}

// Wipes a canvas, gives it as many pixels as it covers, and has its pen draw in the scene's units.
fn start_picture(canvas: HTMLCanvasElement, pen: Pen) -> Lens {
  ratio = min(window.device_pixel_ratio, sharpest_ratio)
  fitted = lens.fit(F64(canvas.client_width), F64(canvas.client_height))
  pixels = fitted.size * ratio
  (width, height) =
    (pixels.x.round().to_int_clamped(1, 9999), pixels.y.round().to_int_clamped(1, 9999))
  if canvas.width != width { canvas.width = width }
  if canvas.height != height { canvas.height = height }
  pen.reset_transform()
  pen.clear_rect(0, 0, width, height)
  pen.scale(ratio, ratio)
  pen.translate(fitted.origin.x, fitted.origin.y)
  pen.scale(fitted.scale, fitted.scale)
  pen.line_cap = :round
  pen.line_join = :round
  fitted
}
