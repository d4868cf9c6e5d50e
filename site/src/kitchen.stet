// The whole experiment, which knows nothing about the page.
import ./faucet { Faucet, Percent, ticks_per_slice }
import ./layout { lip }
import ./motion { tick_seconds }
import ./stream { Stream }
import ./vector { Vector }

// This is far weaker than the real thing, so that many beads fit in the picture.
const gravity = 35.0

// Gravity changes the water's speed slowly, so it needn't be applied at every tick.
const ticks_per_push = 4

pub type Kitchen {
  pub faucet: Faucet,
  pub readonly stream: Stream = Stream(),
  pub readonly ticks: Int = 0,
}

pub fn Kitchen.new(opening: Percent) -> Kitchen { Kitchen { faucet: Faucet(opening) } }

// Moves the water on.
pub fn Kitchen.flow(edit self, ticks: Int) {
  for _ in 0..ticks {
    if @ticks % ticks_per_slice == 0 { @pour() }
    if @ticks % ticks_per_push == 0 {
      @push()
      @stream.collide()
      @collect()
    }

    @stream.advance(lip.y)
    @ticks += 1
  }
}

fn Kitchen.pour(edit self) {
  top = @faucet.next_slice() else return
  @stream.pour(top, @faucet.radius, lip.y)
}

fn Kitchen.push(edit self) {
  @stream.accelerate(F64(ticks_per_push) * tick_seconds, lip.y, (_, _) => Vector { y: gravity })
}

fn Kitchen.collect(edit self) { _ = @stream.collect(at => at.y > layout.sink_level) }
