// Paints the spoon that keeps the beat, and the ring of each tap.
import browser
import math { pi, tau }
import ../faucet { Faucet }
import ../vector { Vector }
import ./brush { Pen, down }

// The spoon swings about the end of its handle, and strikes the bend of the pipe.
const handle_end = Vector { x: 372.0, y: 92.0 }
const strike = Vector { x: 512.0, y: 72.0 }
const length = 128.0
const ringing_slices = 9

pub fn paint(pen: Pen, tap: Faucet) {
  if tap.since_tap < ringing_slices { paint_ring(pen, F64(tap.since_tap) / F64(ringing_slices)) }
  beat = tap.beat else return
  lift = (pi * min(F64(tap.since_tap) / F64(beat), 1.0)).sin()
  pen.save()
  pen.translate(handle_end.x, handle_end.y)
  pen.rotate(-0.2 - 0.17 * lift)
  paint_spoon(pen)
  pen.restore()
}

fn paint_spoon(pen: Pen) {
  pen.fill_style = down(pen, -13.0, 13.0, ["#fff", "#d5dfe2", "#75878d"])
  pen.begin_path()
  pen.arc(0, 0, 6.5, pi / 2.0, 1.5 * pi)
  pen.quadratic_curve_to(50, -1.5, length - 18.0, -2.2)
  pen.line_to(length - 18.0, 2.2)
  pen.quadratic_curve_to(50, 1.5, 0, 6.5)
  pen.fill()
  pen.begin_path()
  pen.ellipse(length, 0, 21, 13, 0, 0, tau)
  pen.fill()
  pen.fill_style = down(pen, -11.0, 11.0, ["#66787e", "#b4c2c6", "#f4f8f9"])
  pen.begin_path()
  pen.ellipse(length, 0, 18.5, 10.5, 0, 0, tau)
  pen.fill()
}

// `age` goes from 0 at the tap to 1 when it has died away.
fn paint_ring(pen: Pen, age: F64) {
  pen.stroke_style = "rgb(255 232 176 / {0.8 * (1.0 - age)})"
  pen.line_width = 2.5
  for radius in [20.0, 31.0] {
    pen.begin_path()
    pen.arc(strike.x, strike.y, radius + 18.0 * age, -0.62 * pi, -0.2 * pi)
    pen.stroke()
  }
}
