// Paints the coach's sign.
import browser
import ../layout
import ../signs { Sign }
import ../vector { Vector }
import ./brush { Pen, fill_circle, fill_rounded, stroke_line }

// `scale` is the scene's. On a small screen the words are enlarged, so that they can be read.
pub fn paint(pen: Pen, sign: Sign, scale: F64) {
  size = (12.5 / scale).clamp(17.0, 26.0)
  pen.font = "600 {size.to_fixed(0)}px system-ui, sans-serif"
  half = Vector { x: pen.measure_text(sign.words).width / 2.0 + 0.7 * size, y: 0.9 * size }
  middle = Vector { x: sign.at.x.clamp(half.x + 4.0, layout.width - half.x - 4.0), y: sign.at.y }
  pen.stroke_style = "#ffe2a3"
  pen.fill_style = "#ffe2a3"
  pen.line_width = 2
  stroke_line(pen, middle, sign.target)
  fill_circle(pen, sign.target, 5.0)
  fill_rounded(pen, middle.x - half.x, middle.y - half.y, 2.0 * half.x, 2.0 * half.y, half.y)
  pen.fill_style = "#2a1c05"
  pen.text_align = :center
  pen.text_baseline = :middle
  pen.fill_text(sign.words, middle.x, middle.y + 1.0)
}
