// Picks what the coach talks about. Its words and its sign both go by this.
import ./challenges { Challenge }
import ./faucet
import ./glass { Tint }
import ./kitchen { Kitchen }
import ./lessons { Lesson, Progress }

// Something that's in the way of the experiment. Its advice is given in place of a lesson's.
pub table Snag | title: Str               | advice: Str {
  paused       | "The water is paused"    | "Press Play to let it fall again."
  wet          | "The comb got wet"       | "Its charge has drained away. Rub it dry on the towel, and then charge it again."
  shut         | "The faucet is shut"     | "Click or drag its lever to get the water going."
  damp         | "It's a damp day"        | "The charge creeps away almost as fast as you can rub. That's why it never worked at home."
  uncharged    | "Charge the comb again"  | "It needs a full charge for what comes next. Rub it on the wool sleeve until it reads 100%."
  too_close    | "Too close to the spout" | "Water that's caught so near doesn't count. Stand the glass further off."
  too_slow     | "Tap a little faster"    | "A slow beat makes few little drops, or none. Tap more quickly, or slide Spacing to the left."
}

pub type Topic = snag(Snag) | challenge(Challenge) | lesson(Lesson) | free_play

pub fn topic(progress: Progress, scene: Kitchen, is_paused: Bool) -> Topic {
  // It's a snag just when there is one, so the claims on `snag` hold for the coach.
  claim if snag(progress, scene, is_paused) is some(found) {
    result == :snag(found)
  } else {
    result is not :snag(_)
  }

  if snag(progress, scene, is_paused) is some(found) { return :snag(found) }
  pursuit(progress, scene)
}

// What the player is working at. A challenge takes the place of the next lesson.
fn pursuit(progress: Progress, scene: Kitchen) -> Topic {
  if scene.contest.running() is some(challenge) { return :challenge(challenge) }
  if progress.next() is some(lesson) { :lesson(lesson) } else { :free_play }
}

// The first thing that's in the way, if anything is.
pub fn snag(progress: Progress, scene: Kitchen, is_paused: Bool) -> Snag? {
  spec is_challenged = scene.contest.attempt is not none
  spec is_sent_to_stream = is_challenged or progress.next() is some(:bend | :scatter | :fill)

  // No lesson or challenge that takes the comb to the stream is given unless it's fully charged.
  claim if result is none | some(:too_close) and is_sent_to_stream {
    scene.comb.percent_charged() == 100
  }

  // It asks for a charge at no other time, and only when nothing else is in the way.
  claim if result == :uncharged {
    is_sent_to_stream
      and scene.comb.percent_charged() < 100
      and not (is_paused or scene.comb.is_wet() or scene.faucet.opening == 0)
      and scene.weather == :dry
  }

  // A glass that won't count is pointed out while filling is next, once nothing else is in the way.
  claim if result is none | some(:too_close) {
    (result == :too_close)
      == (not is_challenged
        and progress.next() == :fill
        and (scene.glasses.blue.was_too_close or scene.glasses.amber.was_too_close))
  }

  // No hint for catching little drops is given at 3.1 taps a second or slower, as Spacing reads it.
  spec is_beat_wrong = scene.contest.running() is some(:little_only | :sort)
    and scene.faucet.beat is some(beat)
    and faucet.taps_a_second(beat) < 3.15
  claim if is_beat_wrong { result is not none }

  // It asks for a faster beat just then, once nothing else is in the way.
  claim (result == :too_slow)
    == (is_beat_wrong
      and scene.comb.percent_charged() == 100
      and not (is_paused or scene.comb.is_wet() or scene.faucet.opening == 0)
      and scene.weather == :dry)

  if is_paused { return :paused }
  if scene.comb.is_wet() { return :wet }
  if scene.faucet.opening == 0 { return :shut }
  if scene.weather == :damp { return :damp }
  aim = pursuit(progress, scene)
  needs_pull = aim is :challenge(_) | :lesson(:bend | :scatter | :fill)
  if needs_pull and scene.comb.percent_charged() < 100 { return :uncharged }
  if is_beat_too_slow(scene) { return :too_slow }
  if aim == :lesson(:fill) and not glasses_too_close(scene).is_empty() { :too_close } else { none }
}

// The glasses that won't count for filling until they're emptied.
pub fn glasses_too_close(scene: Kitchen) -> List<Tint> {
  Tint.all.filter(tint => scene.glasses.get(tint).was_too_close)
}

// This is 3.3 taps a second. Any slower, and the strand between two beads can make a large drop.
const slowest_sorting_beat = 19

fn is_beat_too_slow(scene: Kitchen) -> Bool {
  scene.contest.running() is some(:little_only | :sort)
    and scene.faucet.beat is some(beat)
    and beat > slowest_sorting_beat
}
