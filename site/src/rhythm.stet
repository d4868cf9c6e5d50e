// Listens to the player's taps, and picks up their beat.
import ./faucet { Beat, quickest_beat, slice_seconds, slowest_beat }

// After a longer pause than this, a tap starts a new rhythm.
const longest_gap_ms = 1100.0

const taps_remembered = 4

// The times of the latest taps, in milliseconds.
pub type Rhythm { taps: List<F64> = [] }

pub fn Rhythm.new() -> Rhythm { Rhythm {} }

// Returns the nearest beat that the spoon can keep, or none if this tap is on its own.
pub fn Rhythm.hear(edit self, now: F64) -> Beat? {
  if @taps.last() is some(last) and now - last > longest_gap_ms { @taps.clear() }
  @taps.push(now)
  if @taps.size > taps_remembered { _ = @taps.remove(0) }
  if @taps.size == 1 { return none }
  gap_seconds = (now - @taps[0]) / F64(@taps.size - 1) / 1000.0
  (gap_seconds / slice_seconds).round().to_int_clamped(quickest_beat, slowest_beat)
}

fn beat_after(times: [F64]) -> Beat? {
  var rhythm = Rhythm(), beat: Beat? = none
  for time in times { beat = rhythm.hear(time) }
  beat
}

expect beat_after([0.0]) is none
expect beat_after([0.0, 320.0]) == 20
expect beat_after([0.0, 300.0, 640.0, 960.0]) == 20
expect beat_after([0.0, 900.0, 1156.0, 1412.0, 1668.0]) == 16
expect beat_after([0.0, 320.0, 5000.0]) is none
expect beat_after([0.0, 0.0]) == quickest_beat
expect beat_after([0.0, 1000.0]) == slowest_beat
