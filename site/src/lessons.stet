// Things to try, in order, and how to tell that each has been done.
import ./camera { Camera }
import ./drop { Drop }
import ./kitchen { Kitchen }
import ./layout { lip }
import ./vector { Vector }

pub table Lesson | title: Str          | advice: Str {
  open           | "Open the faucet"   | "It's only trickling. Click or drag its lever, and watch ripples grow until they pinch."
  charge         | "Charge the comb"   | "Drag the comb to the wool sleeve, and rub it to and fro until it's fully charged."
  bend           | "Bend the stream"   | "Hold the comb beside the top of the stream, and watch it lean over. Don't touch!"
  scatter        | "Scatter the drops" | "Ease the comb down to where the thread breaks. The drops leave charged, and repel each other."
  tap            | "Tap out a beat"    | "Click the spout in rhythm. Each tap makes one large drop, and a spoon keeps your beat."
  strobe         | "Stop time"         | "Choose Strobe. It flashes once for each tap, so every bead is caught where the last one was."
  climb          | "Make water climb"  | "Slide the flash timing to the left. Each flash comes early, and the beads seem to rise."
  fill           | "Fill the glass"    | "Hold the comb high and close, and steer the string of beads into the glass."
}

// Something that's in the way of the experiment. Its advice is given in place of a lesson's.
pub table Snag | title: Str              | advice: Str {
  paused       | "The water is paused"   | "Press Play to let it fall again."
  wet          | "The comb got wet"      | "Its charge has drained away. Rub it dry on the towel, and then charge it again."
  shut         | "The faucet is shut"    | "Click or drag its lever to get the water going."
  damp         | "It's a damp day"       | "The charge creeps away almost as fast as you can rub. That's why it never worked at home."
  uncharged    | "Charge the comb again" | "It needs a full charge for what comes next. Rub it on the wool sleeve until it reads 100%."
}

pub fn Lesson.is_met(self, scene: Kitchen, watcher: Camera) -> Bool {
  is_strobing =
    watcher.sight == :strobe and scene.faucet.beat is not none and scene.faucet.opening > 0
  match self {
    :open => scene.faucet.is_well_open()
    // The signs that follow are placed for a full comb.
    :charge => scene.comb.percent_charged() == 100
    :bend => is_bent(scene)
    :scatter => scene.stream.drops.count(is_highly_charged) >= 5
    :tap => scene.faucet.beat is not none
    :strobe => is_strobing
    :climb => is_strobing and watcher.drift < 0
    :fill => scene.glass.percent_full() == 100
  }
}

// A quick beat bends less from the sign than a slow one does from where the comb starts. So while
// there's a beat, a smaller bend counts if the comb is where the lesson asks for it.
fn is_bent(scene: Kitchen) -> Bool {
  is_by_the_top = scene.comb.at.y < 280.0 and (scene.comb.at.x - lip.x).abs() < 220.0
  enough = if scene.faucet.beat is not none and is_by_the_top { 15.0 } else { 45.0 }
  scene.stream.drops.any(drop => drop.radius() > 6.0 and (drop.at.x - lip.x).abs() > enough)
}

// A drop only gets this much charge if the comb is near it when it breaks off.
fn is_highly_charged(drop: Drop) -> Bool {
  drop.radius() > 6.0 and drop.load.charge * 1000 >= drop.load.water * 17
}

// A small sign in the scene, which points at what the coach is talking about.
pub data Sign { words: Literal, at: Vector, target: Vector }

const lever_sign = Sign {
  words: "Lift the lever",
  at: Vector { x: 668.0, y: 218.0 },
  target: Vector { x: 704.0, y: 152.0 },
}

const sleeve_sign = pointing_up("Rub the comb here", 130.0, 625.0)

// It stands well to the left, so that it doesn't hide the stream.
fn marking_place(words: Literal, x: F64, y: F64) -> Sign {
  Sign { words, at: Vector { x: x - 50.0, y: y - 52.0 }, target: Vector { x, y } }
}

fn pointing_up(words: Literal, x: F64, y: F64) -> Sign {
  Sign { words, at: Vector { x, y: y + 52.0 }, target: Vector { x, y } }
}

// From any closer, the comb would bend the stream so far that the way down to the next sign would
// lead into the drops.
pub fn Lesson.sign(self, break_level: F64) -> Sign? {
  match self {
    :open => lever_sign
    :charge => sleeve_sign
    :bend => marking_place("Hold it here", 305.0, 220.0)
    :scatter => marking_place("Now down here", 320.0, break_level)
    :tap => Sign {
      words: "Tap, tap, tap",
      at: Vector { x: 615.0, y: 190.0 },
      target: Vector { x: 572.0, y: 96.0 },
    }
    :strobe | :climb => none
    :fill => Sign {
      words: "Aim for the glass",
      at: Vector { x: 185.0, y: 730.0 },
      target: Vector { x: 314.0, y: 765.0 },
    }
  }
}

fn Snag.sign(self) -> Sign? {
  match self {
    :wet => pointing_up("Dry it here", 108.0, 315.0)
    :shut => lever_sign
    :uncharged => sleeve_sign
    :paused | :damp => none
  }
}

// The lessons can be done in any order, and one that's done stays done.
pub type Progress { done: List<Lesson> = [] }

pub fn Progress.new() -> Progress { Progress {} }

pub fn Progress.has_done(self, lesson: Lesson) -> Bool { @done.has(lesson) }

pub fn Progress.next(self) -> Lesson? { Lesson.all.first_where(lesson => not @has_done(lesson)) }

pub fn Progress.note(edit self, scene: Kitchen, watcher: Camera) {
  for lesson in Lesson.all {
    if not @has_done(lesson) and lesson.is_met(scene, watcher) { @done.push(lesson) }
  }
}

pub fn Progress.snag(self, scene: Kitchen, is_paused: Bool) -> Snag? {
  // No lesson that takes the comb to the stream is given unless the comb is fully charged.
  claim if result is none and @next() is some(:bend | :scatter | :fill) {
    scene.comb.percent_charged() == 100
  }

  // It asks for a charge at no other time, and only when nothing else is in the way.
  claim if result == :uncharged {
    @next() is some(:bend | :scatter | :fill)
      and scene.comb.percent_charged() < 100
      and not (is_paused or scene.comb.is_wet() or scene.faucet.opening == 0)
      and scene.weather == :dry
  }

  if is_paused { return :paused }
  if scene.comb.is_wet() { return :wet }
  if scene.faucet.opening == 0 { return :shut }
  if scene.weather == :damp { return :damp }
  needs_pull = @next() is some(:bend | :scatter | :fill)
  if needs_pull and scene.comb.percent_charged() < 100 { :uncharged } else { none }
}

// The sign that the coach is showing.
pub fn Progress.sign(self, scene: Kitchen, is_paused: Bool, break_level: F64) -> Sign? {
  // Whatever it's for, no sign points between the sleeve and the stream unless the comb is ready.
  claim if result is some(shown) and layout.sleeve.right < shown.target.x < lip.x {
    scene.comb.percent_charged() == 100 and not scene.comb.is_wet()
  }

  if @snag(scene, is_paused) is some(snag) { return snag.sign() }
  (try @next()).sign(break_level)
}
