// The whole experiment, which knows nothing about the page.
import ./comb { Comb, Weather }
import ./faucet { Faucet, Percent, ticks_per_slice }
import ./glass { Glass }
import ./layout { Area, lip }
import ./motion { tick_seconds }
import ./stream { Stream }
import ./vector { Vector }

// This is far weaker than the real thing, so that many beads fit in the picture.
const gravity = 35.0

// Gravity and charge change the water's speed slowly, so they needn't be applied at every tick.
const ticks_per_push = 4

// The comb moves less than its own length in this many pixels, so it can't jump over the stream.
const longest_comb_step = 120.0

pub type Kitchen {
  pub faucet: Faucet,
  pub weather: Weather = :dry,
  pub readonly comb: Comb = Comb(layout.comb_rest),
  pub readonly stream: Stream = Stream(),
  pub readonly glass: Glass = Glass(),
  pub readonly ticks: Int = 0,
}
  // The glass only ever holds water that has come from the stream.
  claim @glass.water <= @stream.landed.water

pub fn Kitchen.new(opening: Percent) -> Kitchen { Kitchen { faucet: Faucet(opening) } }

// Moves the water on.
pub fn Kitchen.flow(edit self, ticks: Int) {
  for _ in 0..ticks {
    if @ticks % ticks_per_slice == 0 { @pour() }
    if @ticks % ticks_per_push == 0 {
      @push()
      @stream.collide()
      @wet_comb()
      @collect()
    }

    @stream.advance(lip.y)
    @ticks += 1
  }
}

fn Kitchen.pour(edit self) {
  top = @faucet.next_slice() else return
  @stream.pour(top, @faucet.radius, lip.y)
}

fn Kitchen.push(edit self) {
  seconds = F64(ticks_per_push) * tick_seconds
  held = copy @comb
  @stream.recharge(lip.y, (at, radius, height) => held.induced_charge(at, radius, height))
  @stream.accelerate(seconds, lip.y, (at, water) => held.pull(at, water) + Vector { y: gravity })
  @stream.repel(seconds)
}

// A thread slips between the comb's teeth, so only thinning ever breaks it. Drops stick.
fn Kitchen.wet_comb(edit self) {
  held = copy @comb
  if not @stream.touches((at, radius) => held.touches(at, radius)) { return }
  @comb.soak()
  _ = @stream.collect(at => held.touches(at, 0.0))
}

fn Kitchen.collect(edit self) {
  for x in [layout.glass.left, layout.glass.right] {
    @stream.bounce_off(Vector { x, y: layout.glass.top })
  }

  tumbler = copy @glass
  @glass.fill(@stream.collect(at => tumbler.catches(at)))
  _ = @stream.collect(at => at.y > layout.sink_level)
}

pub fn Kitchen.empty_glass(edit self) { @glass = Glass() }

// The comb is worked by hand, so it goes by real time and not by the water's.
pub fn Kitchen.carry_comb(edit self, toward: Vector, ms: u16) {
  step = (toward - @comb.at).limited_to(longest_comb_step)
  @comb.at += step
  pixels = u16(step.length().round().to_int_clamped(0, 999))
  if @is_comb_on(layout.sleeve) { @comb.rub_on_wool(pixels, @weather) }
  if @is_comb_on(layout.towel) { @comb.wipe(pixels) }
  @comb.air(ms, @weather)
  @wet_comb()
}

pub fn Kitchen.is_comb_on(self, cloth: Area) -> Bool {
  cloth.grown(comb.half_length - 15.0, comb.half_height).has(@comb.at)
}
