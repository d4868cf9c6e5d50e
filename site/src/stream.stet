// All the water that's in the air, and the books that account for it.
import ./drop { Drop, charge_in_drop, water_in_drop }
import ./glass { Catch, Side, Tint }
import ./layout { Area }
import ./load { Load, Units }
import ./thread { Joint, Thread, charge_in, water_in }
import ./vector { Vector }

// Where a thread broke, and what each piece was left with.
pub type Pinch {
  pub readonly at: Vector,
  pub readonly whole: Load,
  pub readonly upper: Load,
  pub readonly lower: Load,
}
  claim @upper.water + @lower.water == @whole.water
  claim @upper.charge + @lower.charge == @whole.charge

pub type Stream {
  pub readonly threads: List<Thread> = [],
  pub readonly drops: List<Drop> = [],
  pub readonly water_poured: Int = 0,
  pub readonly charge_drawn: Int = 0,
  pub readonly landed: Load = Load {},
  pub readonly starts: Int = 0,
  pub readonly pinches: Int = 0,
  pub readonly last_pinch: Pinch? = none,
}
  // Every unit that has come from the faucet is in a thread, is in a drop or has landed.
  claim @water_poured == @threads.sum(water_in) + @drops.sum(water_in_drop) + @landed.water
  claim @charge_drawn == @threads.sum(charge_in) + @drops.sum(charge_in_drop) + @landed.charge
  // Nothing but a pinch, or the faucet starting up, ever makes another piece.
  claim @threads.size + @drops.size <= @starts + @pinches
  // If a thread is hanging from the spout, it's the first of `threads`.
  claim every i in 1..@threads.size { not @threads[i].is_hanging }

pub fn Stream.new() -> Stream { Stream {} }

// Adds up the threads and the drops, without looking at the books.
pub fn Stream.falling(self) -> Load {
  claim result.water == @water_poured - @landed.water
  claim result.charge == @charge_drawn - @landed.charge

  load.total(@threads.map(thread => thread.load())).plus(load.total(@drops.map(drop => drop.load)))
}

pub fn Stream.is_empty(self) -> Bool { @threads.is_empty() and @drops.is_empty() }

// Whether a thread is hanging from the spout.
pub fn Stream.is_attached(self) -> Bool {
  claim result == any thread in @threads { thread.is_hanging }

  @threads.size > 0 and @threads[0].is_hanging
}

// Adds one slice of the given radius, inside the spout. It goes on top of the thread that's there,
// or else starts a new one.
pub fn Stream.pour(edit self, top: Joint, radius: F64, lip: F64) {
  if @is_attached() {
    slice = load.cylinder(radius, @threads[0].top().at.y - top.at.y)
    @threads[0].feed(top, slice)
    @water_poured += slice.water
  } else {
    bottom = Joint { ..top, at: Vector { x: top.at.x, y: (top.at.y + lip) / 2.0 } }
    slice = load.cylinder(radius, bottom.at.y - top.at.y)
    @threads.insert(0, Thread(top, slice, bottom))
    @water_poured += slice.water
    @starts += 1
  }
}

// Water conducts, so the thread that hangs from the faucet can draw charge from the pipes and give
// it back. A piece that has broken off is cut off from them, and keeps what it had.
pub fn Stream.recharge(edit self, wanted: fn(Vector, F64, F64) -> Units) {
  claim identical(@drops, old @drops) and @threads.size == (old @threads).size
  claim every i, thread in old @threads { thread.is_hanging or identical(@threads[i], thread) }

  if not @is_attached() { return }
  before = @threads[0].load().charge
  @threads[0].recharge(wanted)
  @charge_drawn += Int(@threads[0].load().charge) - before
}

// Each slice and each drop has the same water and charge in one as in the other.
pub spec fn has_same_loads(one: Stream, other: Stream) -> Bool {
  one.threads.size == other.threads.size
    and one.drops.size == other.drops.size
    and (every i, thread in one.threads { thread.slices == other.threads[i].slices })
    and every i, drop in one.drops { drop.load == other.drops[i].load }
}

// Charged drops push each other apart.
pub fn Stream.repel(edit self, seconds: F64) {
  claim has_same_loads(self, old self)

  for later in 1..@drops.size {
    if @drops[later].load.charge == 0 { continue }
    for earlier in 0..later {
      impulse = @drops[earlier].repulsion_from(@drops[later]) * seconds
      @drops[earlier].velocity += impulse / @drops[earlier].load.volume()
      @drops[later].velocity -= impulse / @drops[later].load.volume()
    }
  }
}

// Whether `is_touched` is true of any slice or drop that isn't in a glass, given its middle and its
// radius.
pub fn Stream.touches(self, is_touched: fn(Vector, F64) -> Bool) -> Bool {
  spec by_drop = any drop in @drops {
    is_touched(drop.at, drop.radius()) and not drop.side.is_in_glass()
  }

  spec by_thread = any thread in @threads {
    any slice in 0..thread.slices.size {
      is_touched(thread.middle(slice), thread.radius(slice)) and not thread.is_in_glass(slice)
    }
  }

  claim result == (by_drop or by_thread)

  @threads.any(thread => thread.touches(is_touched))
    or @drops.any(drop => is_touched(drop.at, drop.radius()) and not drop.side.is_in_glass())
}

// Speeds up all the water that has left the spout. `acceleration` is given a place, and the water
// there.
pub fn Stream.accelerate(
  edit self,
  seconds: F64,
  lip: F64,
  acceleration: fn(Vector, Load) -> Vector,
) {
  claim has_same_loads(self, old self)

  for index in 0..@threads.size { @threads[index].accelerate(seconds, lip, acceleration) }
  for index in 0..@drops.size {
    @drops[index].velocity += acceleration(@drops[index].at, @drops[index].load) * seconds
  }
}

// Moves everything on by one tick.
pub fn Stream.advance(edit self, lip: F64) {
  // The books are left alone, so however it pinches, just as much is still in the air.
  claim @water_poured == old @water_poured and @charge_drawn == old @charge_drawn
  claim @landed == old @landed

  // The drops that were there keep what they had.
  claim @drops.size >= (old @drops).size
  claim every i, drop in old @drops { @drops[i].load == drop.load }
  claim if @is_attached() { (old self).is_attached() }

  for index in 0..@drops.size { @drops[index].advance() }
  for index in 0..@threads.size { @threads[index].advance(lip) }
  for index in reverse 0..@threads.size {
    @pinch(index)
    @round_off(index)
  }
}

spec fn holds(thread: Thread, amount: Load) -> Bool {
  amount.water == water_in(thread) and amount.charge == charge_in(thread)
}

fn Stream.pinch(edit self, index: Int) {
  require 0 <= index < @threads.size

  // The record of a pinch is of the thread that broke, and of the two pieces that it left.
  spec broken = (old @threads)[index]
  claim if @pinches == old @pinches {
    identical(self, old self)
  } else {
    @last_pinch is some(record)
      and holds(broken, record.whole)
      and holds(@threads[index], record.upper)
      and holds(@threads[@threads.size - 1], record.lower)
  }

  piece = @threads[index].pinch() else return
  at = @threads[index].bottom().at.toward(piece.top().at, 0.5)
  (upper, lower) = (@threads[index].load(), piece.load())
  @last_pinch = Pinch { at, whole: upper.plus(lower), upper, lower }
  @threads.push(piece)
  @pinches += 1
}

fn Stream.round_off(edit self, index: Int) {
  require 0 <= index < @threads.size

  if @threads[index].is_hanging { return }
  ball = drop.from_thread(@threads[index]) else return
  _ = @threads.remove(index)
  @drops.push(ball)
}

// Drops that have run into each other either become one or bounce apart.
pub fn Stream.collide(edit self) {
  claim identical(@threads, old @threads) and @drops.size <= (old @drops).size

  // Only merging changes what a drop holds.
  claim if @drops.size == (old @drops).size { has_same_loads(self, old self) }

  for later in reverse 1..@drops.size {
    earlier = @drops[..later].find_where(other => other.touches(@drops[later])) else continue
    (first, second) = (@drops[earlier], @drops[later])
    if first.would_merge(second) {
      @drops[earlier] = first.merged_with(second)
      _ = @drops.remove(later)
    } else {
      @drops[earlier].velocity += first.rebound(second)
      @drops[later].velocity += second.rebound(first)
    }
  }
}

pub fn Stream.bounce_off(edit self, tint: Tint, walls: Area) {
  claim has_same_loads(self, old self)

  for index in 0..@drops.size { @drops[index].bounce_off(tint, walls) }
}

// Notes which side of the glasses' walls everything is on. `side_of` is given a place, and the side
// that the water there was on.
pub fn Stream.locate(edit self, side_of: fn(Vector, Side) -> Side) {
  claim has_same_loads(self, old self) and @is_attached() == (old self).is_attached()
  claim every i, drop in old @drops {
    identical(@drops[i], Drop { ..drop, side: side_of(drop.at, drop.side) })
  }

  for index in 0..@threads.size { @threads[index].locate(side_of) }
  for index in 0..@drops.size {
    @drops[index].side = side_of(@drops[index].at, @drops[index].side)
  }
}

// Moves the pieces that are on one side, as a glass does with what's in it.
pub fn Stream.carry(edit self, side: Side, distance: F64) {
  claim has_same_loads(self, old self)
  claim every i, drop in old @drops {
    @drops[i].side == drop.side and identical(@drops[i].at.y, drop.at.y)
  }

  claim every i, drop in old @drops { @drops[i].was_carried or identical(@drops[i], drop) }

  if distance == 0.0 { return }
  for index in 0..@threads.size { @threads[index].carry(side, distance) }
  for index in 0..@drops.size {
    if @drops[index].side != side { continue }
    @drops[index].at.x += distance
    @drops[index].was_carried = true
  }
}

// Water leaves the air in three ways, each of which books it as landed. This one takes just the
// drops that have reached somewhere, as the comb does, and counts them.
pub fn Stream.land_drops(edit self, has_landed: fn(Vector, Side) -> Bool) -> Catch {
  claim result.water == @landed.water - old @landed.water and @landed.charge >= old @landed.charge
  claim identical(@drops, (old @drops).filter(drop => not has_landed(drop.at, drop.side)))

  // Each drop that's counted has been taken out of the air, so it can't be counted again.
  claim result.little + result.large <= (old @drops).size - @drops.size

  var caught = Catch {}
  for index in reverse 0..@drops.size {
    invariant identical(
      @drops,
      (old @drops)[..index]
        + (old @drops)[index..].filter(drop => not has_landed(drop.at, drop.side)),
    )

    if not has_landed(@drops[index].at, @drops[index].side) { continue }
    landing = @drops.remove(index)
    @landed = @landed.plus(landing.load)
    caught.water += landing.load.water
    if landing.is_remnant { continue }
    if landing.is_large() { caught.large += 1 } else { caught.little += 1 }
  }

  caught
}

// Lands the drops and the threads' lower ends that have reached somewhere, as a glass or the sink
// does, and returns what they were. It can't cut a thread in two.
pub fn Stream.land_drops_and_ends(edit self, has_landed: fn(Vector, Side) -> Bool) -> Catch {
  claim result.water == @landed.water - old @landed.water and @landed.charge >= old @landed.charge
  claim if @is_attached() { (old self).is_attached() }

  before = @landed.water
  as_drops = @land_drops(has_landed)
  for index in reverse 0..@threads.size { @land_lower_end(index, has_landed) }
  Catch { ..as_drops, water: @landed.water - before }
}

// Lands the drops that are somewhere and the loose threads that are wholly there, as tipping out a
// glass does. It returns how much water they were.
pub fn Stream.land_whole_pieces(edit self, is_there: fn(Vector, Side) -> Bool) -> Int {
  claim result == @landed.water - old @landed.water and @landed.charge >= old @landed.charge
  claim identical(@drops, (old @drops).filter(drop => not is_there(drop.at, drop.side)))
  claim identical(
    @threads,
    (old @threads).filter(thread => thread.is_hanging or not thread.is_wholly(is_there)),
  )

  before = @landed.water
  _ = @land_drops(is_there)
  for index in reverse 0..@threads.size {
    invariant identical(
      @threads,
      (old @threads)[..index] + (old @threads)[index..].filter(
        thread => thread.is_hanging or not thread.is_wholly(is_there)
      ),
    )

    if @threads[index].is_hanging or not @threads[index].is_wholly(is_there) { continue }
    @landed = @landed.plus(@threads.remove(index).load())
  }

  @landed.water - before
}

// It takes every slice that has arrived, or a fast thread would go through the bottom of a glass.
fn Stream.land_lower_end(edit self, index: Int, has_landed: fn(Vector, Side) -> Bool) {
  require 0 <= index < @threads.size

  while has_landed(@threads[index].bottom().at, @threads[index].bottom().side) {
    if @threads[index].slices.size == 1 {
      @landed = @landed.plus(@threads.remove(index).load())
      return
    }

    @landed = @landed.plus(@threads[index].take_lowest_slice())
  }
}
