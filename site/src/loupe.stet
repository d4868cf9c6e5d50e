// A magnifying glass, which follows the place where the stream is breaking.
import ./layout { lip }
import ./stream { Stream }
import ./vector { Vector }

pub const center = Vector { x: 660.0, y: 385.0 }
pub const radius = 108.0
pub const power = 2.5

// Pinches are scattered up and down, so it drifts toward them and doesn't jump to each.
const lag_ms = 900.0

// A neck is pointed out once its radius is less than this.
const notable_radius = 2.6

pub type Loupe { pub readonly focus: Vector = Vector { x: lip.x, y: 380.0 } }

pub fn Loupe.new() -> Loupe { Loupe {} }

pub fn Loupe.follow(edit self, seen: Stream, ms: F64) {
  pinch = seen.last_pinch else return
  @focus = @focus.toward(pinch.at, 1.0 - (-ms / lag_ms).exp())
}

// Where a point of the scene appears in the loupe.
pub fn Loupe.enlarged(self, at: Vector) -> Vector { center + (at - @focus) * power }

// The thinnest place on each thread that's close to breaking.
pub fn necks(seen: Stream) -> List<Vector> {
  seen.threads.filter_map(thread => {
    slice = thread.thinnest()
    is_neck = 0 < slice < thread.slices.size - 1 and thread.radius(slice) < notable_radius
    if is_neck { thread.middle(slice) } else { none }
  })
}
