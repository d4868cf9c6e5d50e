// The shapes of threads and drops, in one form, so that they can be painted alike.
import math { pi }
import ./drop { Drop }
import ./thread { Thread }
import ./vector { Vector }

const ribs_in_a_drop = 20

// A line across the water. `reach` goes from its middle to its right edge.
pub data Rib { at: Vector, reach: Vector = Vector {} }

// The point on a rib that's between its left edge, at -1, and its right edge, at 1.
pub fn Rib.point(self, across: F64) -> Vector { @at + @reach * across }

pub fn of_thread(thread: Thread) -> List<Rib> {
  middles = List.filled_by(thread.slices.size, slice => rib_of(thread, slice))
  top = rounded_tip(thread.top().at, middles[0])
  bottom = rounded_tip(thread.bottom().at, middles[middles.size - 1])
  top + middles + bottom.reversed()
}

// A slice's radius is blended with its neighbors', so that the steps between them don't show.
fn rib_of(thread: Thread, slice: Int) -> Rib {
  last = thread.slices.size - 1
  beside = thread.radius(max(slice - 1, 0)) + thread.radius(min(slice + 1, last))
  radius = 0.6 * thread.radius(slice) + 0.2 * beside
  along = thread.joints[min(slice + 3, last) + 1].at - thread.joints[max(slice - 3, 0)].at
  Rib { at: thread.middle(slice), reach: Vector { x: along.y, y: -along.x }.direction() * radius }
}

// The ribs from a thread's very end to the slice that's nearest to it.
fn rounded_tip(end: Vector, nearest: Rib) -> List<Rib> {
  [Rib { at: end }, Rib { at: end.toward(nearest.at, 0.25), reach: nearest.reach * 0.55 }]
}

// A drop that's stretched is narrower too, so that it holds the same water.
pub fn of_drop(drop: Drop) -> List<Rib> {
  tallness = 1.0 + drop.stretch
  (half_height, half_width) = (drop.radius() * tallness, drop.radius() / tallness.sqrt())
  List.filled_by(ribs_in_a_drop + 1, rib => {
    angle = pi * F64(rib) / F64(ribs_in_a_drop)
    Rib {
      at: drop.at - Vector { y: half_height * angle.cos() },
      reach: Vector { x: half_width * angle.sin() },
    }
  })
}
