// The state of the experiment, and what the page can do to it.
import ./faucet { Percent }
import ./kitchen { Kitchen }
import ./motion { tick_seconds }

// The faucet has been left trickling, so that there's something to watch from the start.
const trickle = 10

pub var kitchen = left_trickling()

// The part of a tick that earlier frames had no room for.
var spare_ticks = 0.0

fn left_trickling() -> Kitchen {
  var fresh = Kitchen(trickle)
  fresh.flow(1500)
  fresh
}

pub fn set_opening(opening: Percent) { @kitchen.faucet.opening = opening }

pub fn advance(ms: F64) {
  due = @spare_ticks + ms / 1000.0 / tick_seconds
  @spare_ticks = due - due.floor()
  @kitchen.flow(due.to_int_clamped())
}
