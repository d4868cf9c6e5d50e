// The shapes of threads and drops, in one form, so that they can be painted alike.
import math { pi }
import ./drop { Drop }
import ./thread { Thread }
import ./vector { Vector }

const ribs_in_a_drop = 14

// A line across the water. `reach` goes from its middle to its right edge.
pub data Rib { at: Vector, reach: Vector = Vector {} }

// The point on a rib that's between its left edge, at -1, and its right edge, at 1.
pub fn Rib.point(self, across: F64) -> Vector { @at + @reach * across }

pub fn of_thread(thread: Thread) -> List<Rib> {
  var ribs: List<Rib> = [Rib { at: thread.top().at }]
  count = thread.slices.size
  for slice in 0..count {
    along = thread.joints[min(slice + 4, count)].at - thread.joints[max(slice - 3, 0)].at
    square_to_it = Vector { x: along.y, y: -along.x }.direction()
    ribs.push(Rib { at: thread.middle(slice), reach: square_to_it * thread.radius(slice) })
  }

  ribs.push(Rib { at: thread.bottom().at })
  ribs
}

// A drop that's stretched is narrower too, so that it holds the same water.
pub fn of_drop(drop: Drop) -> List<Rib> {
  tallness = 1.0 + drop.stretch
  (half_height, half_width) = (drop.radius() * tallness, drop.radius() / tallness.sqrt())
  List.filled_by(ribs_in_a_drop + 1, rib => {
    angle = pi * F64(rib) / F64(ribs_in_a_drop)
    Rib {
      at: drop.at - Vector { y: half_height * angle.cos() },
      reach: Vector { x: half_width * angle.sin() },
    }
  })
}
