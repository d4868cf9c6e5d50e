// Cuts real time into frames of whole milliseconds, which is what the comb counts in.

// After a longer gap between frames, as when the tab was hidden, the water carries on from where it
// was.
const longest_frame_ms = 50

pub type Stopwatch { last_ms: Int? = none }

pub fn Stopwatch.new() -> Stopwatch { Stopwatch {} }

// How long it's been since the frame before. The first frame takes no time.
pub fn Stopwatch.lap(edit self, now_ms: F64) -> u16 {
  // Its reading is always right to half a millisecond, and a frame counts all the time between two
  // readings. So no error builds up, at any frame rate.
  claim if 0.0 <= now_ms <= 1e12 {
    @last_ms is some(reading) and (F64(reading) - now_ms).abs() <= 0.501
  }

  claim if old @last_ms is some(before) and @last_ms is some(after) and after >= before {
    result == min(after - before, longest_frame_ms)
  }

  // Rounding the times, and not the gaps, keeps their sum right.
  now = now_ms.round().to_int_clamped(low: 0)
  gap = now - (@last_ms else now)
  @last_ms = now
  u16(gap.clamp(0, longest_frame_ms))
}
