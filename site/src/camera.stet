// The ways of looking at the water. The camera runs the kitchen's clock, and keeps what it has
// seen.
import ./faucet { Beat, Faucet, ticks_per_slice }
import ./glass { Glasses }
import ./kitchen { Kitchen }
import ./motion { tick_seconds }
import ./stream { Stream }

// `speed` is how many times faster than slow motion the water runs.
pub table Sight | label: Str    | speed: F64 {
  eye           | "Naked eye"   | 6.0
  slow          | "Slow motion" | 1.0
  strobe        | "Strobe"      | 5.0
}

// How many ticks late each flash of the strobe is. Late flashes catch each bead a little lower than
// the one before it, and early ones a little higher.
pub type Drift = Int where earliest_flash <= it <= latest_flash
pub const earliest_flash = -8
pub const latest_flash = 8

// The eye blurs together this many glimpses, taken this many ticks apart.
const glimpses = 12
const ticks_per_glimpse = 12

pub type Exposure {
  pub readonly stream: Stream,
  pub readonly faucet: Faucet,
  pub readonly glasses: Glasses,
}
  // The books are read from one moment, so they add up even while a picture is held.
  claim @stream.landed.water == @glasses.blue.water + @glasses.amber.water + @glasses.drained

pub type Camera {
  pub readonly sight: Sight = :slow,
  pub drift: Drift = 0,
  // The latest is last. The strobe's picture is held until its next flash, so nothing flickers.
  pub readonly exposures: List<Exposure>,
  since_exposure: Int = 0,
  // The part of a tick that earlier frames had no room for.
  spare_ticks: F64 = 0.0,
}
  claim @exposures.size >= 1

fn exposure_of(scene: Kitchen) -> Exposure {
  Exposure { stream: scene.stream, faucet: scene.faucet, glasses: scene.glasses }
}

pub fn Camera.new(scene: Kitchen) -> Camera { Camera { exposures: [exposure_of(scene)] } }

pub fn Camera.latest(self) -> read Exposure { @exposures[@exposures.size - 1] }

pub fn Camera.switch_to(edit self, sight: Sight) {
  @sight = sight
  @exposures.remove_range(0, @exposures.size - 1)
}

// Lets the water run for one frame. The strobe flashes in time with `beat`.
pub fn Camera.watch(edit self, edit scene: Kitchen, ms: F64, beat: Beat) {
  due = @spare_ticks + @sight.speed * ms / 1000.0 / tick_seconds
  @spare_ticks = due - due.floor()
  ticks = due.to_int_clamped(0, 1000)
  match @sight {
    :slow => {
      scene.flow(ticks)
      @exposures = [exposure_of(scene)]
    }
    :eye => @expose_every(edit scene, ticks, ticks_per_glimpse, glimpses)
    :strobe => @expose_every(edit scene, ticks, @ticks_per_flash(beat), 1)
  }
}

// A frame of a pause. The comb can still be moved, so the picture has to be of the water as it is.
pub fn Camera.hold(edit self, edit scene: Kitchen, beat: Beat) {
  claim @exposures.size == 1 and identical(@exposures[0].stream, scene.stream)

  // Under the strobe the pause begins at the next flash, so that the beads don't jump.
  if @sight == :strobe and @since_exposure > 0 {
    scene.flow(max(@ticks_per_flash(beat) - @since_exposure, 0))
    @since_exposure = 0
  }

  @exposures = [exposure_of(scene)]
}

fn Camera.ticks_per_flash(self, beat: Beat) -> Int { beat * ticks_per_slice + @drift }

fn Camera.expose_every(edit self, edit scene: Kitchen, ticks: Int, interval: Int, kept: Int) {
  require kept >= 1

  for _ in 0..ticks {
    scene.flow(1)
    @since_exposure += 1
    if @since_exposure < interval { continue }
    @since_exposure = 0
    @exposures.push(exposure_of(scene))
    if @exposures.size > kept { _ = @exposures.remove(0) }
  }
}
