// The state of the experiment, and what the page can do to it.
import widgets/toasts
import ./advice
import ./camera { Camera, Drift, Sight }
import ./challenges { Challenge, Win }
import ./comb { Weather }
import ./faucet { Beat, Percent }
import ./glass { Place, Tint }
import ./hand { Hand }
import ./kitchen { Kitchen }
import ./layout { Area }
import ./lessons { Progress }
import ./loupe { Loupe }
import ./meter { Meter }
import ./rhythm { Rhythm }
import ./signs
import ./stopwatch { Stopwatch }
import ./vector { Vector }

// The faucet has been left trickling, so that there's something to watch from the start.
const trickle = 10
const steady_flow = 60

pub var kitchen = left_trickling()
pub var camera = Camera(@kitchen)
pub var loupe = Loupe()
pub var meter = Meter()
pub var is_paused = Window.matches_media("(prefers-reduced-motion: reduce)")
pub var hand = Hand()
pub var progress = Progress()
var rhythm = Rhythm()
var stopwatch = Stopwatch()

pub live challenge = @kitchen.contest.running()
pub live topic = advice.topic(@progress, @kitchen, @is_paused)
pub live sign = signs.showing(@progress, @kitchen, @is_paused, @loupe.focus.y)

// The beat that the spoon keeps, or will keep when it's next switched on.
pub var beat: Beat = 18

fn left_trickling() -> Kitchen {
  var fresh = Kitchen(trickle)
  fresh.flow(1500)
  fresh
}

pub fn set_opening(opening: Percent) { @kitchen.faucet.opening = opening }

// A click on the lever opens a faucet that's shut or trickling, and otherwise shuts it.
pub fn toggle_faucet() {
  set_opening(if @kitchen.faucet.is_well_open() { 0 } else { steady_flow })
}

// One tap sends one ripple down the stream, and a run of them sets the spoon going at that beat.
pub fn tap(now_ms: F64) {
  @kitchen.faucet.tap()
  if @rhythm.hear(now_ms) is some(heard) { keep_beat(heard) }
}

pub fn keep_beat(chosen: Beat) {
  @beat = chosen
  set_spoon(true)
}

pub fn set_spoon(is_tapping: Bool) {
  @kitchen.faucet.beat = if is_tapping { @beat } else { none }
}

// A strobe can only hold a stream that keeps a beat, so it starts the spoon.
pub fn look_with(sight: Sight) {
  if sight == :strobe { set_spoon(true) }
  @camera.switch_to(sight)
  @is_paused = false
}

pub fn set_drift(drift: Drift) { @camera.drift = drift }

pub fn toggle_pause() { @is_paused = not @is_paused }

pub fn slide_glass(tint: Tint, toward: Place) { @kitchen.slide_glass(tint, toward) }

pub fn empty_glass(tint: Tint) { @kitchen.empty_glass(tint) }

pub fn start(chosen: Challenge) { @kitchen.start(chosen) }

pub fn give_up() { @kitchen.give_up() }

// It goes by the picture, as the books do, so they change at once even while that's held.
pub fn count_afresh() {
  claim identical(@kitchen, old @kitchen) and identical(@camera, old @camera)
  claim identical(@progress, old @progress)

  @meter = meter.afresh(@camera.latest())
}

pub fn set_weather(weather: Weather) { @kitchen.weather = weather }

pub fn point_comb_to(target: Vector) { @hand.point_to(target) }

pub fn nudge_comb(step: Vector) { @hand.point_to(@hand.target + step) }

pub fn tend_comb() { @hand.tend(@kitchen.comb) }

// Moves everything on to the time of a new frame. `visible` is as much of the kitchen as the window
// shows.
pub fn advance(now_ms: F64, visible: Area) {
  lap = @stopwatch.lap(now_ms)
  ms = F64(lap)
  was_trying = @kitchen.contest.attempt is not none
  @kitchen.carry_comb(@hand.guide(@kitchen.comb.at, ms, visible), lap)
  if @is_paused {
    @camera.hold(edit @kitchen, @beat)
  } else {
    @camera.watch(edit @kitchen, ms, @beat)
  }

  @loupe.follow(@camera.latest().stream, ms)
  @progress.note(@kitchen, @camera)
  if was_trying and @kitchen.contest.win is some(win) { celebrate(win) }
}

fn celebrate(win: Win) {
  cheer = if win.is_best { " That's your best time." } else { "" }
  words = "You won “{win.challenge.title}” in {challenges.seconds(win.ticks)} seconds!{cheer}"
  toasts.show(words, kind: :success, duration: 8s)
}
