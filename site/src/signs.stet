// Where the coach's signs stand, and which one is showing.
import ./advice { Snag }
import ./faucet { Faucet }
import ./kitchen { Kitchen }
import ./layout { lip }
import ./lessons { Lesson, Progress }
import ./vector { Vector }

// A small sign in the scene, which points at what the coach is talking about.
pub data Sign { words: Literal, at: Vector, target: Vector }

const lever_sign = Sign {
  words: "Lift the lever",
  at: Vector { x: 668.0, y: 218.0 },
  target: Vector { x: 704.0, y: 152.0 },
}

pub const sleeve_sign = pointing_up("Rub the comb here", Vector { x: 130.0, y: 625.0 })

// It's nearly level with the bend. On a steeper way out, the comb would fling drops onto itself.
const backing_sign = marking_place("Back away first", Vector { x: 200.0, y: 260.0 })

// It stands well to the left, so that it doesn't hide the stream.
fn marking_place(words: Literal, target: Vector) -> Sign {
  Sign { words, at: target - Vector { x: 50.0, y: 52.0 }, target }
}

fn pointing_up(words: Literal, target: Vector) -> Sign {
  Sign { words, at: target + Vector { y: 52.0 }, target }
}

// A beat can break the thread early, which leaves less of it to pull on.
fn bending_place(source: Faucet) -> Vector {
  if source.beat is none { Vector { x: 325.0, y: 220.0 } } else { Vector { x: 365.0, y: 170.0 } }
}

// With no beat the break wanders, so this stays at its average level, which falls as the faucet is
// opened. A thin stream then throws its specks further, so the comb keeps further from it.
fn scattering_place(source: Faucet, break_level: F64) -> Vector {
  closest = 357.0
  if source.beat is not none { return Vector { x: closest, y: break_level + 15.0 } }
  opening = F64(source.opening)
  Vector { x: min(315.0 + 0.7 * opening, closest), y: 325.0 + 2.35 * opening }
}

pub fn for_lesson(lesson: Lesson, scene: Kitchen, break_level: F64) -> Sign? {
  match lesson {
    :open => lever_sign
    :charge => sleeve_sign
    :bend => marking_place("Hold it here", bending_place(scene.faucet))
    :scatter => marking_place("Now down here", scattering_place(scene.faucet, break_level))
    :tap => Sign {
      words: "Tap, tap, tap",
      at: Vector { x: 615.0, y: 190.0 },
      target: Vector { x: 572.0, y: 96.0 },
    }
    :strobe | :climb => none
    :fill => {
      wall = scene.glasses.blue.area().left
      Sign {
        words: "Aim for the glass",
        at: Vector { x: wall - 133.0, y: 730.0 },
        target: Vector { x: wall - 4.0, y: 765.0 },
      }
    }
  }
}

pub fn for_snag(snag: Snag) -> Sign? {
  match snag {
    :wet => pointing_up("Dry it here", Vector { x: 108.0, y: 315.0 })
    :shut => lever_sign
    :uncharged => sleeve_sign
    :paused | :damp | :too_close | :too_slow => none
  }
}

// The sign that the coach is showing.
pub fn showing(progress: Progress, scene: Kitchen, is_paused: Bool, break_level: F64) -> Sign? {
  // Whatever it's for, no sign points between the sleeve and the stream unless the comb is ready.
  claim if result is some(shown) and layout.sleeve.right < shown.target.x < lip.x {
    scene.comb.percent_charged() == 100 and not scene.comb.is_wet()
  }

  // During a challenge, only a snag has a sign.
  claim if scene.contest.attempt is not none and advice.snag(progress, scene, is_paused) is none {
    result is none
  }

  match advice.topic(progress, scene, is_paused) {
    :snag(snag) => for_snag(snag)
    :lesson(:scatter) if not progress.backing.is_over(scene) => backing_sign
    :lesson(lesson) => for_lesson(lesson, scene, break_level)
    :challenge(_) | :free_play => none
  }
}
