// The whole experiment, which knows nothing about the page.
import ./challenges { Challenge, Contest, amber_station, blue_station }
import ./comb { Comb, Weather }
import ./faucet { Faucet, Percent, ticks_per_slice }
import ./glass { Glasses, Place, Tint }
import ./layout { Area, lip }
import ./motion { tick_seconds }
import ./stream { Stream }
import ./vector { Vector }

// This is far weaker than the real thing, so that many beads fit in the picture.
const gravity = 35.0

// Gravity and charge change the water's speed slowly, so they needn't be applied at every tick.
pub const ticks_per_push = 4

// The comb moves no more than this many pixels in a frame, however far the pointer has jumped.
const longest_comb_step = 120.0

pub type Kitchen {
  pub faucet: Faucet,
  pub weather: Weather = :dry,
  pub readonly comb: Comb = Comb(layout.comb_rest),
  pub readonly stream: Stream = Stream(),
  pub readonly glasses: Glasses = Glasses(),
  pub readonly contest: Contest = Contest(),
  pub readonly ticks: Int = 0,
}
  // Every unit that has landed is in the blue glass, is in the amber one or has drained away.
  claim @stream.landed.water == @glasses.blue.water + @glasses.amber.water + @glasses.drained
  // A challenge ends as soon as it's won, and "Both sides" keeps the glasses where it stood them.
  claim if @contest.running() is some(challenge) { not challenge.is_won(@glasses) }
  claim if @contest.locks_glasses() { @glasses.blue.place == 440 and @glasses.amber.place == 560 }
  // A comb that water is touching is wet, whichever of the two moved last.
  claim if is_in_water(@comb, @stream) { @comb.is_wet() }

pub fn Kitchen.new(opening: Percent) -> Kitchen { Kitchen { faucet: Faucet(opening) } }

// Whether any drop, or any slice of any thread, is touching the comb. The comb passes in front of
// the glasses, so it can't touch water that's in one.
spec fn is_in_water(held: Comb, water: Stream) -> Bool {
  (any drop in water.drops {
    held.touches(drop.at, drop.radius()) and not drop.side.is_in_glass()
  })
    or any thread in water.threads {
      any slice in 0..thread.slices.size {
        held.touches(thread.middle(slice), thread.radius(slice)) and not thread.is_in_glass(slice)
      }
    }
}

// Whether any of them was touching it on its way from `start`.
spec fn was_in_water(held: Comb, start: Vector, water: Stream) -> Bool {
  (any drop in water.drops {
    held.touched_since(start, drop.at, drop.radius()) and not drop.side.is_in_glass()
  })
    or any thread in water.threads {
      any slice in 0..thread.slices.size {
        held.touched_since(start, thread.middle(slice), thread.radius(slice))
          and not thread.is_in_glass(slice)
      }
    }
}

// Whether each total that a fresh count goes by is at least what it used to be.
pub spec fn totals_have_not_fallen(
  water: Stream,
  glasses: Glasses,
  old_water: Stream,
  old_glasses: Glasses,
) -> Bool {
  water.landed.charge >= old_water.landed.charge and glasses.have_only_gained_since(old_glasses)
}

spec fn is_cut_off(scene: Kitchen) -> Bool {
  scene.faucet.opening == 0 and scene.faucet.radius == 0.0 and not scene.stream.is_attached()
}

// Moves the water on.
pub fn Kitchen.flow(edit self, ticks: Int) {
  claim totals_have_not_fallen(@stream, @glasses, old @stream, old @glasses)

  // Once the faucet has run dry and the last thread has let go, the pipes give and take no charge.
  claim if is_cut_off(old self) { @stream.charge_drawn == old @stream.charge_drawn }

  // All that the water can do to the comb is to soak it, and then it draws no more charge.
  claim identical(@comb, old @comb) or @comb.wetness == comb.soaked
  claim if (old @comb).is_wet() { @stream.charge_drawn <= old @stream.charge_drawn }

  for _ in 0..ticks {
    invariant totals_have_not_fallen(@stream, @glasses, old @stream, old @glasses)
    invariant if is_cut_off(old self) {
      is_cut_off(self) and @stream.charge_drawn == old @stream.charge_drawn
    }

    // The water never dries the comb, so one that was wet draws no charge at any tick.
    invariant if (old @comb).is_wet() {
      @comb.is_wet() and @stream.charge_drawn <= old @stream.charge_drawn
    }

    @tick()
  }
}

// As a method of its own, it has to restore the kitchen's claims after every tick, and not just
// once in a frame.
fn Kitchen.tick(edit self) {
  claim totals_have_not_fallen(@stream, @glasses, old @stream, old @glasses)

  if @ticks % ticks_per_slice == 0 { pour(edit @stream, edit @faucet) }
  if @ticks % ticks_per_push == 0 {
    push(edit @stream, @comb)
    locate(edit @stream, @glasses)
    @stream.collide()
    land_in_glasses_and_sink(edit @stream, edit @glasses, @ticks)
    @contest.judge(@glasses, @ticks)
  }

  @stream.advance(lip.y)
  held = copy @comb
  @glasses.drain(wet(edit @comb, edit @stream, (at, radius) => held.touches(at, radius)))
  @ticks += 1
}

fn pour(edit water: Stream, edit source: Faucet) {
  top = source.next_slice() else return
  water.pour(top, source.radius, lip.y)
}

fn push(edit water: Stream, held: Comb) {
  claim water.is_attached() == (old water).is_attached()
  claim water.is_attached() or water.charge_drawn == old water.charge_drawn
  claim if held.is_wet() { water.charge_drawn <= old water.charge_drawn }

  seconds = F64(ticks_per_push) * tick_seconds
  water.recharge((at, radius, height) => held.induced_charge(at, radius, height))
  water.accelerate(seconds, lip.y, (at, load) => held.pull(at, load) + Vector { y: gravity })
  water.repel(seconds)
}

// A thread slips between the comb's teeth, so only thinning ever breaks it. Drops stick, and
// this returns how much water they were.
fn wet(edit held: Comb, edit water: Stream, is_touched: fn(Vector, F64) -> Bool) -> Int {
  claim identical(water.threads, old water.threads)

  if not water.touches(is_touched) { return 0 }
  held.soak()

  // A drop wets the comb with its skin, but only sticks once its middle is on the comb. So it's
  // tried as a point here, and one that just grazes the comb falls on.
  water.land_drops((at, side) => is_touched(at, 0.0) and not side.is_in_glass()).water
}

fn locate(edit water: Stream, glasses: Glasses) {
  water.locate((at, was) => glasses.side_of(at, was))
}

spec fn counted(glasses: Glasses) -> Int {
  glasses.blue.little + glasses.blue.large + glasses.amber.little + glasses.amber.large
}

fn land_in_glasses_and_sink(edit water: Stream, edit glasses: Glasses, now: Int) {
  // No drop is counted twice, in one glass or in both: each that's counted has left the air.
  claim counted(glasses) - counted(old glasses) <= (old water).drops.size - water.drops.size
  claim if water.is_attached() { (old water).is_attached() }
  claim totals_have_not_fallen(water, glasses, old water, old glasses)

  for tint in Tint.all {
    tumbler = copy glasses.get(tint)
    water.bounce_off(tint, tumbler.area())
    glasses.fill(
      tint,
      water.land_drops_and_ends((at, side) => side == :inside(tint) and at.y > tumbler.surface()),
      now,
    )
  }

  glasses.drain(water.land_drops_and_ends((at, _) => at.y > layout.sink_level).water)
}

// No drop is left inside that glass to be counted later, and nor is a loose piece of thread.
spec fn is_tipped_out(scene: Kitchen, tint: Tint) -> Bool {
  (every drop in scene.stream.drops { scene.glasses.side_of(drop.at, drop.side) != :inside(tint) })
    and every piece in scene.stream.threads {
      piece.is_hanging or any joint in piece.joints {
        scene.glasses.side_of(joint.at, joint.side) != :inside(tint)
      }
    }
}

// It also tips out the water that's still falling inside, which may only just have passed the rim.
pub fn Kitchen.empty_glass(edit self, tint: Tint) {
  claim totals_have_not_fallen(@stream, @glasses, old @stream, old @glasses)

  claim is_tipped_out(self, tint)

  // All that it held and all that's tipped out has drained, and neither glass counts any of it.
  spec was = (old @glasses).get(tint)
  claim @glasses.get(tint).water == 0 and @glasses.get(tint).place == was.place
  claim @glasses.get(tint).little == 0 and @glasses.get(tint).large == 0
  claim @glasses.get(tint.other()) == (old @glasses).get(tint.other())
  claim @glasses.drained - old @glasses.drained
    == was.water + @stream.landed.water - old @stream.landed.water

  // It takes no drop that's anywhere else, and leaves the comb alone.
  claim identical(
    @stream.drops,
    (old @stream).drops.filter(drop => (old @glasses).side_of(drop.at, drop.side) != :inside(tint)),
  )

  claim identical(@comb, old @comb)

  tipped = @stream.land_whole_pieces((at, was) => @glasses.side_of(at, was) == :inside(tint))
  @glasses.drain(tipped)
  @glasses.empty(tint)
}

spec fn has_no_drop_in_glass(scene: Kitchen) -> Bool {
  every drop in scene.stream.drops { not scene.glasses.side_of(drop.at, drop.side).is_in_glass() }
}

pub fn Kitchen.slide_glass(edit self, tint: Tint, toward: Place) {
  claim totals_have_not_fallen(@stream, @glasses, old @stream, old @glasses)

  // It changes nothing that a glass holds, and cuts no thread.
  claim glass.holds_the_same(@glasses, old @glasses)
  claim stream.has_same_loads(@stream, old @stream)

  // However far it goes, it scoops up no drop: one that's in a glass afterward was already in that
  // glass, or had just come down between its walls as they stood.
  claim every i, drop in (old @stream).drops {
    if @stream.drops[i].side is :inside(holder) {
      drop.side == :inside(holder) or (old @glasses).side_of(drop.at, drop.side) == :inside(holder)
    }
  }

  // Each drop is either marked as carried, or is just where it was and has never been carried.
  claim every i, drop in (old @stream).drops {
    @stream.drops[i].was_carried
      or (identical(@stream.drops[i].at, drop.at) and not drop.was_carried)
  }

  claim if has_no_drop_in_glass(old self) { has_no_drop_in_glass(self) }

  if @contest.locks_glasses() { return }

  // Water that has only just passed the rims goes by where the glasses stood as it did.
  locate(edit @stream, @glasses)
  from = copy @glasses.get(tint).place
  @glasses.slide(tint, toward)
  @stream.carry(:inside(tint), F64(@glasses.get(tint).place - from))

  // A thread that's left behind no longer has the glass between it and the comb.
  locate(edit @stream, @glasses)

  // `wet` would also take the drops that stick, and a slide has to leave as much in the air as
  // there was. The next tick or frame takes them.
  if @stream.touches((at, radius) => @comb.touches(at, radius)) { @comb.soak() }
}

pub fn Kitchen.start(edit self, challenge: Challenge) {
  claim totals_have_not_fallen(@stream, @glasses, old @stream, old @glasses)

  claim @contest.attempt == challenges.Attempt { challenge, started_at: @ticks }
  claim every tint: Tint {
    @glasses.get(tint).water == 0
      and @glasses.get(tint).little == 0
      and @glasses.get(tint).large == 0
  }

  // No drop is left in either, even where they've been stood somewhere else.
  claim has_no_drop_in_glass(self)
  claim identical(@faucet, old @faucet) and identical(@comb.at, old @comb.at)

  @contest.give_up()
  @empty_glass(:blue)
  @empty_glass(:amber)
  if challenge == :both_sides {
    // Amber may be in blue's way at first.
    @slide_glass(:blue, blue_station)
    @slide_glass(:amber, amber_station)
    @slide_glass(:blue, blue_station)
  }

  @contest.start(challenge, @ticks)
}

pub fn Kitchen.give_up(edit self) { @contest.give_up() }

// The comb is worked by hand, so it goes by real time and not by the water's.
pub fn Kitchen.carry_comb(edit self, toward: Vector, ms: u16) {
  claim totals_have_not_fallen(@stream, @glasses, old @stream, old @glasses)

  // It's soaked if there was water anywhere on its way. If there wasn't, it gets no wetter, and the
  // water is left alone.
  claim if was_in_water(@comb, old @comb.at, old @stream) {
    @comb.wetness == comb.soaked
  } else {
    @comb.wetness <= old @comb.wetness and identical(@stream, old @stream)
  }

  // It never cuts a thread or takes water from one, and it makes no drops.
  claim identical(@stream.threads, (old @stream).threads)
  claim @stream.drops.size <= (old @stream).drops.size

  start = copy @comb.at
  step = (toward - start).limited_to(longest_comb_step)
  @comb.at += step
  if is_on(@comb.at, layout.sleeve) { @comb.rub_on_wool(step.length(), @weather) }
  if is_on(@comb.at, layout.towel) { @comb.wipe(step.length()) }
  @comb.air(ms, @weather)
  held = copy @comb
  stuck = wet(edit @comb, edit @stream, (at, radius) => held.touched_since(start, at, radius))
  @glasses.drain(stuck)
}

fn is_on(comb_at: Vector, cloth: Area) -> Bool {
  cloth.grown(comb.half_length - 15.0, comb.half_height).has(comb_at)
}
