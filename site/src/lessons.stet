// Things to try, in order, and how to tell that each has been done.
import ./backing { Backing }
import ./camera { Camera }
import ./drop { Drop }
import ./faucet { Faucet }
import ./glass { Glass, Tint }
import ./kitchen { Kitchen }
import ./layout { lip }
import ./vector { Vector }

pub table Lesson | title: Str          | advice: Str {
  open           | "Open the faucet"   | "It's only trickling. Click or drag its lever, and watch ripples grow until they pinch."
  charge         | "Charge the comb"   | "Drag the comb to the wool sleeve, and rub it to and fro until it's fully charged."
  bend           | "Bend the stream"   | "Hold the comb beside the top of the stream, and edge closer until it leans well over. Don't touch!"
  scatter        | "Scatter the drops" | "Back away, then ease the comb in beside the break. The drops leave charged, and repel each other."
  tap            | "Tap out a beat"    | "Click the spout in rhythm. Your taps set the spacing of the beads, and a spoon keeps your beat."
  strobe         | "Stop time"         | "Choose Strobe. It flashes once for each tap, so every bead is caught where the last one was."
  climb          | "Make water climb"  | "Slide the flash timing to the left. Each flash comes early, and the beads seem to rise."
  fill           | "Fill the glass"    | "Hold the comb high and close, and steer the string of beads into the glass."
}

// Something that's in the way of the experiment. Its advice is given in place of a lesson's.
pub table Snag | title: Str               | advice: Str {
  paused       | "The water is paused"    | "Press Play to let it fall again."
  wet          | "The comb got wet"       | "Its charge has drained away. Rub it dry on the towel, and then charge it again."
  shut         | "The faucet is shut"     | "Click or drag its lever to get the water going."
  damp         | "It's a damp day"        | "The charge creeps away almost as fast as you can rub. That's why it never worked at home."
  uncharged    | "Charge the comb again"  | "It needs a full charge for what comes next. Rub it on the wool sleeve until it reads 100%."
  too_close    | "Too close to the spout" | "Water that's caught so near doesn't count. Stand the glass further off."
  too_slow     | "Tap a little faster"    | "A slow beat makes few little drops, or none. Tap more quickly, or slide Spacing to the left."
}

pub fn Lesson.is_met(self, scene: Kitchen, watcher: Camera) -> Bool {
  is_strobing =
    watcher.sight == :strobe and scene.faucet.beat is not none and scene.faucet.opening > 0
  match self {
    :open => scene.faucet.is_well_open()
    // The signs that follow are placed for a full comb.
    :charge => scene.comb.percent_charged() == 100
    :bend => is_bent(scene)
    :scatter => is_scattered(scene)
    :tap => scene.faucet.beat is not none
    :strobe => is_strobing
    :climb => is_strobing and watcher.drift < 0
    :fill => is_well_filled(scene.glasses.blue) or is_well_filled(scene.glasses.amber)
  }
}

fn is_well_filled(tumbler: Glass) -> Bool { tumbler.is_full() and not tumbler.was_too_close }

// The glasses that won't count for filling until they're emptied.
pub fn too_close(scene: Kitchen) -> List<Tint> {
  Tint.all.filter(tint => scene.glasses.get(tint).was_too_close)
}

// This is 3.3 taps a second. Any slower, and the strand between two beads can make a large drop.
const slowest_sorting_beat = 19

fn is_too_slow(scene: Kitchen) -> Bool {
  scene.contest.running() is some(:little_only | :sort)
    and scene.faucet.beat is some(beat)
    and beat > slowest_sorting_beat
}

// The large drops that are where the comb has sent them, and not where a glass has.
fn shows_pull(drop: Drop) -> Bool { drop.is_large() and not drop.was_carried }

// The drop at the tip of a new stream flies far wider than those behind it, so it isn't enough.
fn is_bent(scene: Kitchen) -> Bool {
  claim if result {
    any drop in scene.stream.drops { not drop.was_carried and (drop.at.x - 500.0).abs() >= 60.0 }
  }

  needed = if scene.faucet.has_just_started() { 2 } else { 1 }
  scene.stream.drops.count(drop => shows_pull(drop) and (drop.at.x - lip.x).abs() >= 60.0) >= needed
}

// Newly charged drops take a moment to spread out enough to be seen. A beat can make them so alike
// that they never do.
fn is_scattered(scene: Kitchen) -> Bool {
  claim if result { scene.stream.drops.count(drop => not drop.was_carried) >= 5 }

  places = scene.stream.drops
    .filter(drop => shows_pull(drop) and is_highly_charged(drop))
    .map(drop => drop.at.x)
    .sorted()
  places.size >= 5
    and (scene.faucet.beat is not none or places[places.size - 1] - places[0] >= 100.0)
}

// A drop only gets this much charge if the comb is close beside it when it breaks off.
fn is_highly_charged(drop: Drop) -> Bool { drop.load.charge * 1000 >= drop.load.water * 20 }

// A small sign in the scene, which points at what the coach is talking about.
pub data Sign { words: Literal, at: Vector, target: Vector }

const lever_sign = Sign {
  words: "Lift the lever",
  at: Vector { x: 668.0, y: 218.0 },
  target: Vector { x: 704.0, y: 152.0 },
}

const sleeve_sign = pointing_up("Rub the comb here", Vector { x: 130.0, y: 625.0 })

// It's nearly level with the bend. On a steeper way out, the comb would fling drops onto itself.
const backing_sign = marking_place("Back away first", Vector { x: 200.0, y: 260.0 })

// It stands well to the left, so that it doesn't hide the stream.
fn marking_place(words: Literal, target: Vector) -> Sign {
  Sign { words, at: target - Vector { x: 50.0, y: 52.0 }, target }
}

fn pointing_up(words: Literal, target: Vector) -> Sign {
  Sign { words, at: target + Vector { y: 52.0 }, target }
}

// A beat can break the thread early, which leaves less of it to pull on.
fn bending_place(source: Faucet) -> Vector {
  if source.beat is none { Vector { x: 325.0, y: 220.0 } } else { Vector { x: 365.0, y: 170.0 } }
}

// With no beat the break wanders, so this stays at its average level, which falls as the faucet is
// opened. A thin stream then throws its specks further, so the comb keeps further from it.
fn scattering_place(source: Faucet, break_level: F64) -> Vector {
  closest = 357.0
  if source.beat is not none { return Vector { x: closest, y: break_level + 15.0 } }
  opening = F64(source.opening)
  Vector { x: min(315.0 + 0.7 * opening, closest), y: 325.0 + 2.35 * opening }
}

pub fn Lesson.sign(self, scene: Kitchen, break_level: F64) -> Sign? {
  match self {
    :open => lever_sign
    :charge => sleeve_sign
    :bend => marking_place("Hold it here", bending_place(scene.faucet))
    :scatter => marking_place("Now down here", scattering_place(scene.faucet, break_level))
    :tap => Sign {
      words: "Tap, tap, tap",
      at: Vector { x: 615.0, y: 190.0 },
      target: Vector { x: 572.0, y: 96.0 },
    }
    :strobe | :climb => none
    :fill => {
      wall = scene.glasses.blue.area().left
      Sign {
        words: "Aim for the glass",
        at: Vector { x: wall - 133.0, y: 730.0 },
        target: Vector { x: wall - 4.0, y: 765.0 },
      }
    }
  }
}

fn Snag.sign(self) -> Sign? {
  match self {
    :wet => pointing_up("Dry it here", Vector { x: 108.0, y: 315.0 })
    :shut => lever_sign
    :uncharged => sleeve_sign
    :paused | :damp | :too_close | :too_slow => none
  }
}

pub type Progress {
  // The lessons can be done in any order, and one that's done stays done.
  done: List<Lesson> = [],
  pub readonly backing: Backing = Backing(),
}

pub fn Progress.new() -> Progress { Progress {} }

pub fn Progress.has_done(self, lesson: Lesson) -> Bool { @done.has(lesson) }

pub fn Progress.next(self) -> Lesson? { Lesson.all.first_where(lesson => not @has_done(lesson)) }

// The lesson that the coach is giving. A challenge takes its place.
fn Progress.lesson(self, scene: Kitchen) -> Lesson? {
  if scene.contest.attempt is none { @next() } else { none }
}

pub fn Progress.note(edit self, scene: Kitchen, watcher: Camera) {
  @backing.note(scene, @has_done(:bend))
  for lesson in Lesson.all {
    if not @has_done(lesson) and lesson.is_met(scene, watcher) { @done.push(lesson) }
  }
}

pub fn Progress.snag(self, scene: Kitchen, is_paused: Bool) -> Snag? {
  spec is_challenged = scene.contest.attempt is not none
  spec is_sent_to_stream = is_challenged or @next() is some(:bend | :scatter | :fill)

  // No lesson or challenge that takes the comb to the stream is given unless it's fully charged.
  claim if result is none | some(:too_close) and is_sent_to_stream {
    scene.comb.percent_charged() == 100
  }

  // It asks for a charge at no other time, and only when nothing else is in the way.
  claim if result == :uncharged {
    is_sent_to_stream
      and scene.comb.percent_charged() < 100
      and not (is_paused or scene.comb.is_wet() or scene.faucet.opening == 0)
      and scene.weather == :dry
  }

  // A glass that won't count is pointed out while filling is next, once nothing else is in the way.
  claim if result is none | some(:too_close) {
    (result == :too_close)
      == (not is_challenged
        and @next() == :fill
        and (scene.glasses.blue.was_too_close or scene.glasses.amber.was_too_close))
  }

  // No hint for catching little drops is given at 3.1 taps a second or slower, as Spacing reads it.
  spec is_beat_wrong = scene.contest.running() is some(:little_only | :sort)
    and scene.faucet.beat is some(beat)
    and faucet.taps_a_second(beat) < 3.15
  claim if is_beat_wrong { result is not none }

  // It asks for a faster beat just then, once nothing else is in the way.
  claim (result == :too_slow)
    == (is_beat_wrong
      and scene.comb.percent_charged() == 100
      and not (is_paused or scene.comb.is_wet() or scene.faucet.opening == 0)
      and scene.weather == :dry)

  if is_paused { return :paused }
  if scene.comb.is_wet() { return :wet }
  if scene.faucet.opening == 0 { return :shut }
  if scene.weather == :damp { return :damp }
  lesson = @lesson(scene)
  needs_pull = scene.contest.attempt is not none or lesson is some(:bend | :scatter | :fill)
  if needs_pull and scene.comb.percent_charged() < 100 { return :uncharged }
  if is_too_slow(scene) { return :too_slow }
  if lesson == :fill and not too_close(scene).is_empty() { :too_close } else { none }
}

// The sign that the coach is showing.
pub fn Progress.sign(self, scene: Kitchen, is_paused: Bool, break_level: F64) -> Sign? {
  // Whatever it's for, no sign points between the sleeve and the stream unless the comb is ready.
  claim if result is some(shown) and layout.sleeve.right < shown.target.x < lip.x {
    scene.comb.percent_charged() == 100 and not scene.comb.is_wet()
  }

  // During a challenge, only a snag has a sign.
  claim if scene.contest.attempt is not none and @snag(scene, is_paused) is none { result is none }

  if @snag(scene, is_paused) is some(snag) { return snag.sign() }
  lesson = try @lesson(scene)
  if lesson == :scatter and not @backing.is_over(scene) { return backing_sign }
  lesson.sign(scene, break_level)
}
