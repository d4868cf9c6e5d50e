// Paints a small sign in the scene, which points at what the coach is talking about.
import browser
import ../layout
import ../lessons { Lesson, Snag }
import ../vector { Vector }
import ./brush { Pen, fill_circle, fill_rounded, stroke_line }

pub data Sign { words: Literal, at: Vector, target: Vector }

const lever_sign = Sign {
  words: "Lift the lever",
  at: Vector { x: 668.0, y: 218.0 },
  target: Vector { x: 704.0, y: 152.0 },
}

// It stands well to the left, so that it doesn't hide the stream.
fn marking_place(words: Literal, x: F64, y: F64) -> Sign {
  Sign { words, at: Vector { x: x - 75.0, y: y - 52.0 }, target: Vector { x, y } }
}

fn pointing_up(words: Literal, x: F64, y: F64) -> Sign {
  Sign { words, at: Vector { x, y: y + 52.0 }, target: Vector { x, y } }
}

pub fn for_lesson(lesson: Lesson, break_level: F64) -> Sign? {
  match lesson {
    :open => lever_sign
    :charge => pointing_up("Rub the comb here", 130.0, 625.0)
    :bend => marking_place("Hold it here", 355.0, 220.0)
    :scatter => marking_place("Now down here", 330.0, break_level - 30.0)
    :tap => Sign {
      words: "Tap, tap, tap",
      at: Vector { x: 615.0, y: 190.0 },
      target: Vector { x: 572.0, y: 96.0 },
    }
    :strobe | :climb => none
    :fill => Sign {
      words: "Aim for the glass",
      at: Vector { x: 185.0, y: 730.0 },
      target: Vector { x: 314.0, y: 765.0 },
    }
  }
}

pub fn for_snag(snag: Snag) -> Sign? {
  match snag {
    :wet => pointing_up("Dry it here", 108.0, 315.0)
    :shut => lever_sign
    :paused | :damp => none
  }
}

// `scale` is the scene's. On a small screen the words are enlarged, so that they can be read.
pub fn paint(pen: Pen, sign: Sign, scale: F64) {
  size = (12.5 / scale).clamp(17.0, 26.0)
  pen.font = "600 {size.to_fixed(0)}px system-ui, sans-serif"
  half = Vector { x: pen.measure_text(sign.words).width / 2.0 + 0.7 * size, y: 0.9 * size }
  middle = Vector { x: sign.at.x.clamp(half.x + 4.0, layout.width - half.x - 4.0), y: sign.at.y }
  pen.stroke_style = "#ffe2a3"
  pen.fill_style = "#ffe2a3"
  pen.line_width = 2
  stroke_line(pen, middle, sign.target)
  fill_circle(pen, sign.target, 5.0)
  fill_rounded(pen, middle.x - half.x, middle.y - half.y, 2.0 * half.x, 2.0 * half.y, half.y)
  pen.fill_style = "#2a1c05"
  pen.text_align = :center
  pen.text_baseline = :middle
  pen.fill_text(sign.words, middle.x, middle.y + 1.0)
}
