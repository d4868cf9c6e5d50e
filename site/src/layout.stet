// Where things are in the kitchen. The comb's things are all on the left of the stream, so that it
// never has to be carried through the water.
import ./vector { Vector }

pub const width = 780.0
pub const height = 900.0

// The middle of the spout's opening.
pub const lip = Vector { x: 500.0, y: 150.0 }

// Water that falls this far is in the sink.
pub const sink_level = 868.0
