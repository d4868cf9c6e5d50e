import ./advice
import ./faucet { Beat, Percent }
import ./glass { Place, Tint }
import ./hand { Hand }
import ./load { Load }
import ./loupe { Loupe }
import ./setups
import ./signs { Sign }
import ./vector { Vector }

const frame_ms = 20

// The progress of someone who has done this many lessons, in order.
pub fn after_first(count: Int) -> Progress { Progress { done: Lesson.all[..count] } }

// Someone who goes where the coach's signs point, in real time and with the water running.
data Pupil {
  scene: Kitchen,
  watcher: Camera,
  hand: Hand = Hand(),
  follower: Loupe = Loupe(),
  progress: Progress = Progress(),
  // A comb dries by itself, so a look at the end would miss a wetting.
  has_got_wet: Bool = false,
  most_lean: F64 = 0.0,
}

fn Pupil.new() -> Pupil {
  var scene = Kitchen(10)
  scene.flow(1500)
  Pupil { watcher: Camera(scene), scene }
}

// Each frame is as in `bench.advance`.
fn Pupil.wait(edit self, ms: Int) {
  for _ in 0..ms / frame_ms {
    setups.guide_comb(edit @scene, edit @hand, ms: frame_ms)
    @watcher.watch(edit @scene, F64(frame_ms), 18)
    @follower.follow(@watcher.latest().stream, F64(frame_ms))
    @progress.note(@scene, @watcher)
    if @scene.comb.is_wet() { @has_got_wet = true }
    @most_lean = max(@most_lean, lean(@scene))
  }
}

fn Pupil.drag(edit self, to: Vector, ms: Int) {
  (from, frames) = (copy @hand.target, ms / frame_ms)
  for frame in 1..=frames {
    @hand.point_to(from.toward(to, F64(frame) / F64(frames)))
    @wait(frame_ms)
  }
}

fn Pupil.sign(self, lesson: Lesson) -> Vector {
  (signs.for_lesson(lesson, @scene, @follower.focus.y) else panic("it has no sign")).target
}

fn Pupil.stroke(edit self, middle: Vector) {
  @drag(middle + Vector { x: if @hand.target.x < middle.x { 40.0 } else { -40.0 } }, 200)
}

// Stops as soon as the coach is satisfied.
fn Pupil.charge(edit self) {
  @drag(@sign(:charge), 500)
  for _ in 0..20 {
    if not @progress.has_done(:charge) { @stroke(@sign(:charge)) }
  }
}

fn Pupil.shown(self) -> Sign {
  signs.showing(@progress, @scene, false, @follower.focus.y) else panic("no sign is showing")
}

// Goes to each new sign and waits there, until the lesson is done or ten seconds of waiting are up.
fn Pupil.follow(edit self, lesson: Lesson, drag_ms: Int) {
  var obeyed: Literal = ""
  for _ in 0..100 {
    if @progress.has_done(lesson) { return }
    sign = @shown()
    if sign.words != obeyed {
      // A click this near the comb would pick it up, and wouldn't bring it to the sign.
      expect not @scene.comb.touches(sign.target, 26.0)
      @drag(sign.target, drag_ms)
      obeyed = sign.words
    }

    @wait(100)
  }
}

// Someone who has done the first two lessons, and has left the faucet going like this.
fn charged_pupil(opening: Percent, beat: Beat?) -> Pupil {
  var pupil = Pupil()
  pupil.scene.faucet.opening = 60
  pupil.wait(frame_ms)
  pupil.scene.faucet.opening = opening
  pupil.scene.faucet.beat = beat
  pupil.charge()
  pupil
}

// How widely the large drops are spread as they pass the glass's rim, over the next ten seconds. It
// leaves out a tenth of them on each side.
fn Pupil.measure_fan(edit self) -> F64 {
  var places = List<F64>()
  for _ in 0..10_000 / frame_ms {
    for drop in @scene.stream.drops {
      fall = drop.velocity.y * F64(frame_ms) / 1000.0
      if is_large(drop) and drop.at.y <= layout.rim_level < drop.at.y + fall {
        places.push(drop.at.x)
      }
    }

    @wait(frame_ms)
  }

  places.sort()
  places[places.size - 1 - places.size / 10] - places[places.size / 10]
}

// This has its own figure, so that a slip in `Drop.is_large` would show.
fn is_large(drop: Drop) -> Bool { drop.radius() > 6.0 }

// How far to either side of the spout the large drops have got.
fn lean(scene: Kitchen) -> F64 {
  scene.stream.drops.filter(is_large).map(drop => (drop.at.x - 500.0).abs()).max() else 0.0
}

test "following each lesson's advice finishes that lesson, and no other" {
  var pupil = Pupil()
  pupil.wait(5000)
  expect pupil.progress.next() == :open
  pupil.scene.faucet.opening = 60
  pupil.wait(5000)
  expect pupil.progress.next() == :charge
  pupil.charge()
  pupil.wait(5000)
  expect pupil.progress.next() == :bend
  pupil.follow(:bend, 1000)
  pupil.wait(6000)
  expect pupil.progress.next() == :scatter
  pupil.follow(:scatter, 1000)
  expect pupil.progress.next() == :tap
  pupil.scene.faucet.beat = 18
  pupil.wait(3000)
  expect pupil.progress.next() == :strobe
  pupil.watcher.switch_to(:strobe)
  pupil.watcher.drift = 3
  pupil.wait(1000)
  expect pupil.progress.next() == :climb
  pupil.watcher.drift = -3
  pupil.wait(1000)
  expect pupil.progress.next() == :fill

  // Finding this place is the last lesson, so no sign gives it away.
  pupil.drag(Vector { x: 372.0, y: 215.0 }, 1000)
  for _ in 0..50 {
    pupil.wait(100)
    expect pupil.progress.has_done(:fill) == (pupil.scene.glasses.blue.water == glass.capacity)
  }

  expect pupil.progress.next() is none and not pupil.has_got_wet
}

test "the signs bend and scatter the stream with a dry comb, whatever the flow, beat and pace" {
  set_time_limit(120s)
  opening: Percent = each(25, 60, 100)
  beat: Beat? = each(none, some(14), some(30))
  var ready = charged_pupil(opening, beat)

  // The first of these is a click on the wall, which brings the comb at once.
  drag_ms = each(frame_ms, 500, 1000, 3000)
  ready.follow(:bend, drag_ms)
  expect ready.most_lean >= 60.0

  // One pupil goes straight on, and another stops to admire the bend.
  for pause_ms in [0, 6000] {
    var pupil = copy ready
    pupil.wait(pause_ms)
    expect pupil.progress.next() == :scatter
    pupil.follow(:scatter, drag_ms)
    pupil.wait(2000)
    expect not pupil.has_got_wet
    expect pupil.progress.has_done(:scatter)
  }
}

test "someone who has had to charge the comb again is led from the sleeve to a dry scatter" {
  set_time_limit(120s)
  var pupil = charged_pupil(each(25, 60, 100), each(none, some(14), some(30)))
  pupil.follow(:bend, 1000)
  pupil.scene.weather = :damp
  pupil.wait(10_000)
  pupil.scene.weather = :dry
  sleeve = pupil.shown().target
  pupil.drag(sleeve, 500)
  while advice.snag(pupil.progress, pupil.scene, false) == :uncharged { pupil.stroke(sleeve) }
  pupil.follow(:scatter, each(frame_ms, 1000))
  expect pupil.progress.has_done(:scatter) and not pupil.has_got_wet
}

test "someone who has filled the glass while bending can still scatter the fewest drops" {
  set_time_limit(120s)
  var pupil = charged_pupil(each(60, 80, 100), faucet.slowest_beat)
  pupil.watcher.switch_to(:eye)
  pupil.follow(:bend, 1000)
  pupil.wait(6000)
  expect pupil.progress.has_done(:fill)
  pupil.follow(:scatter, each(frame_ms, 1000, 3000))
  expect pupil.progress.has_done(:scatter) and not pupil.has_got_wet
}

test "at every beat, scattering needs only a comb that's at its sign, however gently it came" {
  set_time_limit(120s)
  beat: Beat = each(faucet.quickest_beat..=faucet.slowest_beat)
  var pupil = charged_pupil(each(25, 60, 100), beat)
  pupil.wait(4000)
  pupil.drag(pupil.sign(:scatter), 1000)

  // Whatever its arrival stirred up has landed by now, and doesn't count.
  pupil.wait(4000)
  pupil.progress = Progress()
  pupil.wait(2000)
  expect pupil.progress.has_done(:scatter)
}

test "wherever the stream was bent from, the coach waits for the comb to back away" {
  var pupil = charged_pupil(60, none)
  pupil.drag(each(Vector { x: 325.0, y: 220.0 }, Vector { x: 340.0, y: 320.0 }), 1000)
  pupil.wait(8000)
  expect pupil.shown().words == "Back away first"
  pupil.drag(pupil.shown().target, frame_ms)
  pupil.wait(1800)
  expect pupil.shown().words == "Back away first"
  pupil.wait(400)
  expect pupil.shown().words == "Now down here"
}

test "at every beat, following the coach bends the stream 60 pixels and then scatters it" {
  set_time_limit(120s)
  var pupil = charged_pupil(each(5, 25, 60, 100), each(faucet.quickest_beat..=faucet.slowest_beat))
  pupil.follow(:bend, 1000)
  expect pupil.progress.next() == :scatter and pupil.most_lean >= 60.0
  pupil.follow(:scatter, 1000)
  expect pupil.progress.has_done(:scatter) and not pupil.has_got_wet
}

type Offset = Int where -200 <= it <= 200
type Level = Int where 60 <= it <= 700

test "a drop counts as bent from 60 pixels, whatever the beat and wherever the comb is" (
  aside: Offset,
  comb_aside: Offset,
  comb_level: Level,
  beat: Beat?,
) {
  comb_at = Vector { x: 500.0 + F64(comb_aside), y: F64(comb_level) }
  for offset in [F64(aside), -60.0, -59.9, 59.9, 60.0] {
    var scene = setups.lone_drop(comb_at, Vector { x: 500.0 + offset, y: 800.0 })
    scene.faucet.beat = beat
    expect Lesson.bend.is_met(scene, Camera(scene)) == (offset.abs() >= 60.0)
  }
}

test "scattering counts from a place that fans the drops out, and not from one that hardly does" {
  (x, is_wide) = each((320.0, false), (340.0, true))
  var pupil = charged_pupil(60, none)
  pupil.drag(Vector { x, y: 460.0 }, 500)
  pupil.wait(2000)
  expect (pupil.measure_fan() > 70.0) == is_wide
  expect pupil.progress.has_done(:scatter) == is_wide
}

test "the bend lesson can be finished at its sign by someone who has already tried the strobe" {
  var pupil = Pupil()
  pupil.scene.faucet.opening = 60
  pupil.scene.faucet.beat = 18
  pupil.watcher.switch_to(:strobe)
  pupil.charge()
  pupil.follow(:bend, 1000)
  expect pupil.progress.has_done(:bend)
}

test "a lean of 40 pixels doesn't count as bending, and the coach leads on from there" {
  var scene = setups.opened(0, 18)
  setups.tease(edit scene, 305.0, 220.0)

  // The water can come at any point of the beat.
  scene.flow(each(0..18) * faucet.ticks_per_slice)
  scene.faucet.opening = 60
  var pupil = Pupil { watcher: Camera(scene), scene }
  pupil.hand.point_to(pupil.scene.comb.at)
  pupil.wait(8000)
  expect 30.0 < lean(pupil.scene) < 50.0 and pupil.progress.next() == :bend
  pupil.follow(:bend, each(frame_ms, 1000))
  expect pupil.progress.has_done(:bend) and not pupil.has_got_wet
}

test "a new stream that's well bent counts within its first four seconds" {
  var scene = Kitchen(60)
  setups.tease(edit scene, 365.0, 170.0)
  while not is_bent(scene) and scene.ticks < 2000 { scene.flow(10) }
  expect is_bent(scene) and scene.faucet.has_just_started()
}

test "the coach doesn't say that the drops are scattered until they've spread out" {
  var pupil = charged_pupil(each(25, 60, 100), none)
  pupil.drag(pupil.sign(:scatter), frame_ms)
  for _ in 0..500 {
    if not pupil.progress.has_done(:scatter) { pupil.wait(frame_ms) }
  }

  large = pupil.scene.stream.drops.filter(is_large)
  expect pupil.progress.has_done(:scatter)
  expect large.any(one => large.any(other => other.at.x - one.at.x >= 100.0))
}

test "at the coach's last sign for scattering, the drops fan out over 100 pixels" {
  set_time_limit(120s)
  var pupil = charged_pupil(60, none)
  pupil.wait(each(0, 1000, 2000))
  drag_ms = each(frame_ms, 500, 1000, 3000)
  pupil.follow(:bend, drag_ms)
  pupil.follow(:scatter, drag_ms)
  expect pupil.progress.has_done(:scatter)
  fan = pupil.measure_fan()
  expect fan >= 100.0 and not pupil.has_got_wet
}

fn bend_sign(beat: Beat?) -> Vector {
  (signs.for_lesson(:bend, setups.opened(60, beat), 0.0) else panic("it has no sign")).target
}

// Whether a full comb that's kept still finishes the bend lesson. It's there before the water is.
fn bends_from(at: Vector, opening: Percent, beat: Beat?) -> Bool {
  var scene = setups.opened(opening, beat)
  setups.tease(edit scene, at.x, at.y)
  scene.flow(2000)
  for _ in 0..8 {
    if Lesson.bend.is_met(scene, Camera(scene)) { return true }
    scene.flow(100)
  }

  false
}

test "at every beat, keeping the comb at its sign bends the stream enough, and leaving it doesn't" {
  set_time_limit(120s)
  opening: Percent = each(5, 60, 100)
  beat: Beat = each(faucet.quickest_beat..=faucet.slowest_beat)
  expect bends_from(bend_sign(beat), opening, beat)
  expect not bends_from(layout.comb_rest, opening, beat)
}

test "bending the stream to the right counts too" {
  beat: Beat? = each(none, some(18))
  sign = bend_sign(beat)
  expect bends_from(Vector { x: 2.0 * lip.x - sign.x, y: sign.y }, 60, beat)
}

test "the charge lesson waits for a full comb" {
  var pupil = Pupil()
  while pupil.scene.comb.percent_charged() < 100 {
    expect not pupil.progress.has_done(:charge)
    pupil.stroke(pupil.sign(:charge))
  }

  expect pupil.progress.has_done(:charge)
}

test "the strobe's lessons need the strobe, a beat and running water" {
  var scene = Kitchen(each(0, 60)), watcher = Camera(scene)
  scene.faucet.beat = each(none, some(18))
  watcher.switch_to(each(:slow, :strobe))
  watcher.drift = -3
  has_all = scene.faucet.opening == 60 and scene.faucet.beat == 18 and watcher.sight == :strobe
  expect Lesson.strobe.is_met(scene, watcher) == has_all
  expect Lesson.climb.is_met(scene, watcher) == has_all
}

test "rubbing a wet comb where its sign points dries it" {
  var pupil = Pupil()
  pupil.drag(Vector { x: 480.0, y: 230.0 }, 500)
  expect advice.snag(pupil.progress, pupil.scene, false) == :wet
  towel = (signs.for_snag(:wet) else panic("it has no sign")).target
  pupil.drag(towel, 500)
  for _ in 0..8 { pupil.stroke(towel) }
  expect advice.snag(pupil.progress, pupil.scene, false) is none
}

test "either glass counts for filling, if it's at least 130 from the spout's line" {
  (tint, place, counts) = each(
    (Tint.blue, 370, true),
    (Tint.blue, 371, false),
    (Tint.amber, 629, false),
    (Tint.amber, 630, true),
  )

  var glasses = glass.Glasses()
  glasses.slide(tint, place)
  glasses.fill(tint, glass.Catch { water: glass.capacity }, 0)
  expect is_well_filled(glasses.get(tint)) == counts
}

// Lets the water run, and checks at every tick that it looks neither bent nor scattered.
fn expect_no_lesson(edit scene: Kitchen, ticks: Int) {
  for _ in 0..ticks {
    expect not is_bent(scene) and not is_scattered(scene)
    scene.flow(1)
  }
}

test "however the glasses are slid, a stream with no comb is never bent or scattered" (
  opening: Percent,
  beat: Beat?,
  slides: List<(Tint, Place, u8)>,
) {
  set_time_limit(120s)
  var scene = setups.running(opening, beat: beat)
  for (tint, place, ticks) in slides[..min(slides.size, 6)] {
    scene.slide_glass(tint.other(), if tint == :blue { 700 } else { 250 })
    scene.slide_glass(tint, 500)
    expect_no_lesson(edit scene, 100 + Int(ticks))
    scene.slide_glass(tint, place)
    expect_no_lesson(edit scene, Int(ticks))
  }
}

test "a piece of thread that's carried aside doesn't count once it has become a drop" {
  var scene = setups.lone_thread(500.0, each(10..=24))
  scene.slide_glass(:blue, 500)
  while scene.stream.threads is [piece] and piece.top().at.y <= layout.rim_level { scene.flow(1) }
  scene.slide_glass(:blue, 300)
  expect_no_lesson(edit scene, 500)
}

type Column = Int where 280 <= it <= 360

test "wherever the comb is, no slide finishes bending or scattering" (
  comb_column: Column,
  comb_level: Level,
  beat: Beat?,
  from: Offset,
) {
  set_time_limit(120s)
  var scene = setups.opened(60, beat)
  setups.tease(edit scene, F64(comb_column), F64(comb_level))
  scene.slide_glass(:blue, 470 + from / 4)
  scene.flow(1500)
  for _ in 0..20 {
    scene.flow(50)
    for to in [250, 550] {
      var slid = copy scene
      slid.slide_glass(:blue, to)
      expect (is_bent(scene) or not is_bent(slid))
        and (is_scattered(scene) or not is_scattered(slid))
    }
  }
}

// Highly charged large drops in a slanting file. The lowest is inside blue, 60 from the spout's
// line.
fn charged_file(drops: Int, beat: Beat?) -> Kitchen {
  falling = List.filled_by(drops, i => Drop {
    load: Load { water: 20_000, charge: 400 },
    at: Vector { x: 440.0 + 3.0 * F64(i), y: 760.0 - 50.0 * F64(i) },
    velocity: Vector { y: 200.0 },
  })

  var scene = setups.with_drops(falling, blue: 450)
  scene.faucet.beat = beat
  scene
}

test "a drop in a glass counts as any other does, until that glass is moved" {
  var scene = charged_file(5, 18)
  scene.slide_glass(:amber, 700)
  scene.slide_glass(:blue, 450)
  expect scene.stream.drops[0].side == :inside(:blue) and is_bent(scene) and is_scattered(scene)
  scene.slide_glass(:blue, 449)
  expect not is_bent(scene) and not is_scattered(scene)
}

test "a drop that's carried aside doesn't widen the fan" {
  var scene = charged_file(6, none)
  scene.slide_glass(:blue, 250)
  expect not is_scattered(scene)
}
