// Times "Back away first". A bent stream lies across the comb's way down to the break, so the comb
// has to stand off until that water has fallen.
import ./kitchen { Kitchen }

// Water takes this many ticks to fall from the spout to below the lowest break.
const straightening_ticks = 1000

// Any further right than this, the comb is near enough to keep the stream bent.
const backed_away_x = 280.0

// Any higher than this, the comb is beside the top of the stream, and not down by the break.
const bending_y = 270.0

pub type Backing {
  // The tick by which the water that the comb has bent will have fallen out of its way.
  straight_at: Int = 0,
}

pub fn Backing.new() -> Backing { Backing {} }

pub fn Backing.is_over(self, scene: Kitchen) -> Bool { scene.ticks >= @straight_at }

// Starts the wait again if the comb is by the stream. `has_bent` is whether that lesson is done.
pub fn Backing.note(edit self, scene: Kitchen, has_bent: Bool) {
  is_near = scene.comb.at.x > backed_away_x
  is_high = scene.comb.at.y < bending_y

  // After bending and waiting, a comb that comes in low is doing just as it was told.
  is_scattering = has_bent and @is_over(scene) and not is_high
  if is_near and not is_scattering { @straight_at = scene.ticks + straightening_ticks }
}
