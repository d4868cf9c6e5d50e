// A glass that stands to one side in the sink, where only a bent stream can reach it.
import ./layout
import ./vector { Vector }

pub const capacity = 2_500_000

// A full glass has its surface this far below the rim.
const headroom = 9.0

pub type Glass { pub readonly water: Int = 0 }
  claim 0 <= @water <= capacity

pub fn Glass.new() -> Glass { Glass {} }

// What doesn't fit runs over into the sink.
pub fn Glass.fill(edit self, amount: Int) {
  require amount >= 0
  claim @water == min(old @water + amount, capacity)

  @water += min(amount, capacity - @water)
}

// This rounds down, so that only a full glass reads as 100.
pub fn Glass.percent_full(self) -> Int {
  claim 0 <= result <= 100 and (result == 100) == (@water == capacity)

  @water * 100 / capacity
}

pub fn Glass.surface(self) -> F64 {
  depth = layout.glass.bottom - layout.glass.top - headroom
  layout.glass.bottom - depth * F64(@water) / F64(capacity)
}

pub fn Glass.catches(self, at: Vector) -> Bool {
  layout.glass.left < at.x < layout.glass.right and at.y > @surface()
}
