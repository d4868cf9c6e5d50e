// Things to try, in order, and how to tell that each has been done.
import ./backing { Backing }
import ./camera { Camera }
import ./drop { Drop }
import ./glass { Glass }
import ./kitchen { Kitchen }
import ./layout { lip }

pub table Lesson | title: Str          | advice: Str {
  open           | "Open the faucet"   | "It's only trickling. Click or drag its lever, and watch ripples grow until they pinch."
  charge         | "Charge the comb"   | "Drag the comb to the wool sleeve, and rub it to and fro until it's fully charged."
  bend           | "Bend the stream"   | "Hold the comb beside the top of the stream, and edge closer until it leans well over. Don't touch!"
  scatter        | "Scatter the drops" | "Back away, then ease the comb in beside the break. The drops leave charged, and repel each other."
  tap            | "Tap out a beat"    | "Click the spout in rhythm. Your taps set the spacing of the beads, and a spoon keeps your beat."
  strobe         | "Stop time"         | "Choose Strobe. It flashes once for each tap, so every bead is caught where the last one was."
  climb          | "Make water climb"  | "Slide the flash timing to the left. Each flash comes early, and the beads seem to rise."
  fill           | "Fill the glass"    | "Hold the comb high and close, and steer the string of beads into the glass."
}

pub fn Lesson.is_met(self, scene: Kitchen, watcher: Camera) -> Bool {
  is_strobing =
    watcher.sight == :strobe and scene.faucet.beat is not none and scene.faucet.opening > 0
  match self {
    :open => scene.faucet.is_well_open()
    // The signs that follow are placed for a full comb.
    :charge => scene.comb.percent_charged() == 100
    :bend => is_bent(scene)
    :scatter => is_scattered(scene)
    :tap => scene.faucet.beat is not none
    :strobe => is_strobing
    :climb => is_strobing and watcher.drift < 0
    :fill => is_well_filled(scene.glasses.blue) or is_well_filled(scene.glasses.amber)
  }
}

fn is_well_filled(tumbler: Glass) -> Bool { tumbler.is_full() and not tumbler.was_too_close }

// Only these count toward bending and scattering. A carried drop is where a glass has put it.
fn is_large_and_uncarried(drop: Drop) -> Bool { drop.is_large() and not drop.was_carried }

// The drop at the tip of a new stream flies far wider than those behind it, so it isn't enough.
fn is_bent(scene: Kitchen) -> Bool {
  claim if result {
    any drop in scene.stream.drops { not drop.was_carried and (drop.at.x - 500.0).abs() >= 60.0 }
  }

  needed = if scene.faucet.has_just_started() { 2 } else { 1 }
  scene.stream.drops.count(drop => is_large_and_uncarried(drop) and is_far_out(drop)) >= needed
}

fn is_far_out(drop: Drop) -> Bool { (drop.at.x - lip.x).abs() >= 60.0 }

// Newly charged drops take a moment to spread out enough to be seen. A beat can make them so alike
// that they never do.
fn is_scattered(scene: Kitchen) -> Bool {
  claim if result { scene.stream.drops.count(drop => not drop.was_carried) >= 5 }

  places = scene.stream.drops
    .filter(drop => is_large_and_uncarried(drop) and is_highly_charged(drop))
    .map(drop => drop.at.x)
    .sorted()
  places.size >= 5
    and (scene.faucet.beat is not none or places[places.size - 1] - places[0] >= 100.0)
}

// A drop only gets this much charge if the comb is close beside it when it breaks off.
fn is_highly_charged(drop: Drop) -> Bool { drop.load.charge * 1000 >= drop.load.water * 20 }

pub type Progress {
  // The lessons can be done in any order, and one that's done stays done.
  done: List<Lesson> = [],
  pub readonly backing: Backing = Backing(),
}

pub fn Progress.new() -> Progress { Progress {} }

pub fn Progress.has_done(self, lesson: Lesson) -> Bool { @done.has(lesson) }

pub fn Progress.next(self) -> Lesson? { Lesson.all.first_where(lesson => not @has_done(lesson)) }

pub fn Progress.note(edit self, scene: Kitchen, watcher: Camera) {
  @backing.note(scene, @has_done(:bend))
  for lesson in Lesson.all {
    if not @has_done(lesson) and lesson.is_met(scene, watcher) { @done.push(lesson) }
  }
}
