// Where things are in the kitchen. The comb's things are all on the left of the stream, so that it
// never has to be carried through the water.
import ./vector { Vector }

pub const width = 780.0
pub const height = 900.0

// The middle of the spout's opening.
pub const lip = Vector { x: 500.0, y: 150.0 }

// What the faucet's lever turns on.
pub const valve = Vector { x: 655.0, y: 78.0 }

// Water goes out of sight behind the sink's near edge, and lands a little lower.
pub const sink_edge = 850.0
pub const sink_level = 868.0

// The top and the bottom of each glass.
pub const rim_level = 728.0
pub const glass_bottom = 842.0

pub data Area { left: F64, top: F64, right: F64, bottom: F64 }

pub fn Area.has(self, at: Vector) -> Bool { @left <= at.x <= @right and @top <= at.y <= @bottom }

pub fn Area.center(self) -> Vector { Vector { x: @left + @right, y: @top + @bottom } / 2.0 }

pub fn Area.nearest(self, at: Vector) -> Vector {
  Vector { x: at.x.clamp(@left, @right), y: at.y.clamp(@top, @bottom) }
}

pub fn Area.grown(self, across: F64, down: F64) -> Area {
  Area { left: @left - across, top: @top - down, right: @right + across, bottom: @bottom + down }
}

pub const scene = Area { left: 0.0, top: 0.0, right: width, bottom: height }

// The arm reaches in from beyond the edge of even a wide window.
pub const sleeve = Area { left: -5000.0, top: 520.0, right: 195.0, bottom: 630.0 }
pub const spout = Area { left: 462.0, top: 35.0, right: 625.0, bottom: 155.0 }
pub const towel = Area { left: 40.0, top: 95.0, right: 175.0, bottom: 325.0 }

// Where the comb is to begin with.
pub const comb_rest = Vector { x: 210.0, y: 425.0 }
