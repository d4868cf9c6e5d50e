// The state of the experiment, and what the page can do to it.
import ./comb { Weather }
import ./faucet { Percent }
import ./hand { Hand }
import ./kitchen { Kitchen }
import ./layout { Area }
import ./motion { tick_seconds }
import ./vector { Vector }

// The faucet has been left trickling, so that there's something to watch from the start.
const trickle = 10
const steady_flow = 60

pub var kitchen = left_trickling()
pub var hand = Hand()

// The part of a tick that earlier frames had no room for.
var spare_ticks = 0.0

fn left_trickling() -> Kitchen {
  var fresh = Kitchen(trickle)
  fresh.flow(1500)
  fresh
}

pub fn set_opening(opening: Percent) { @kitchen.faucet.opening = opening }

// A click on the lever opens a faucet that's shut or trickling, and otherwise shuts it.
pub fn toggle_faucet() {
  set_opening(if @kitchen.faucet.opening <= trickle { steady_flow } else { 0 })
}

pub fn set_weather(weather: Weather) { @kitchen.weather = weather }

pub fn point_comb_to(target: Vector) { @hand.point_to(target) }

pub fn tend_comb() { @hand.tend(@kitchen.comb) }

// Moves everything on by one frame. `visible` is as much of the kitchen as the window shows.
pub fn advance(ms: F64, visible: Area) {
  toward = @hand.guide(@kitchen.comb.at, ms, visible)
  @kitchen.carry_comb(toward, u16(ms.round().to_int_clamped(0, 1000)))
  due = @spare_ticks + ms / 1000.0 / tick_seconds
  @spare_ticks = due - due.floor()
  @kitchen.flow(due.to_int_clamped())
}
