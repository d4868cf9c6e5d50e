// The controls beside the picture.
import icons { Icon }
import ./bench
import ./camera { Drift, Sight, earliest_flash, latest_flash }
import ./challenges { Challenge, seconds }
import ./comb { Weather }
import ./faucet { quickest_beat, slowest_beat }
import ./glass { Tint }
import ./keys

pub view ChallengeControls() {
  live contest = bench.kitchen.contest

  <section aria-label="The challenges" class="challenges">
    <div class="heading">
      <h2>"Challenges"</h2>
      <span id="clock" role="timer" class.won={@contest.win is not none}>
        if @contest.attempt is some(attempt) {
          "{seconds(bench.kitchen.ticks - attempt.started_at)} s"
        } else if @contest.win is some(win) {
          "Won in {seconds(win.ticks)} s"
        }
      </span>
      <button class="small" disabled={bench.challenge is none} on.click={bench.give_up()}>
        "Give up"
      </button>
    </div>
    <div class="controls">
      for choice in Challenge.all {
        <div>
          <button
            aria-current={bench.challenge == choice}
            aria-describedby="best-{choice.name}"
            on.click={bench.start(choice)}
          >
            {choice.title}
          </button>
          <small id="best-{choice.name}">
            if @contest.best.get(choice) is some(ticks) {
              "Best {seconds(ticks)} s"
            } else {
              "Not won yet"
            }
          </small>
        </div>
      }
    </div>
  </section>
}

pub view FaucetControls() {
  live opening = bench.kitchen.faucet.opening

  <section aria-label="The faucet">
    <div class="heading">
      <label for="opening">"Faucet"</label>
      <span id="opening-words">
        if @opening == 0 { "Shut" } else { "{@opening}% open" }
      </span>
    </div>
    <input
      id="opening"
      type="range"
      min="0"
      max="100"
      step="5"
      value={@opening}
      on.input={bench.set_opening(value)}
      on.keydown={keys.keep_arrows(event)}
    />
  </section>
}

pub view CombControls() {
  live is_wet = bench.kitchen.comb.is_wet()
  live percent = bench.kitchen.comb.percent_charged()
  live weather = bench.kitchen.weather

  <section aria-label="The comb">
    <div class="heading">
      <h2>"Comb"</h2>
      <span id="comb-words" class.wet={@is_wet}>
        if @is_wet {
          "Wet, with no pull"
        } else if @percent == 0 {
          "No charge"
        } else {
          "{@percent}% charged"
        }
      </span>
    </div>
    <div class="gauge charge" aria-hidden="true"><div style.width="{@percent}%"></div></div>
    <div class="controls">
      <button class="tend" on.click={bench.tend_comb()}>
        if @is_wet { "Dry on towel" } else { "Rub on sleeve" }
      </button>
      <div class="segmented" role="group" aria-label="Weather">
        for choice in Weather.all {
          <button aria-pressed={choice == @weather} on.click={bench.set_weather(choice)}>
            {choice.label}
          </button>
        }
      </div>
    </div>
  </section>
}

pub view TapControls() {
  live is_tapping = bench.kitchen.faucet.beat is not none
  live pace = "{faucet.taps_a_second(bench.beat).to_fixed(1)} taps a second"

  <section aria-label="Tapping">
    <div class="heading">
      <label for="beat">"Spacing"</label>
      <span id="beat-words">
        if @is_tapping { {@pace} } else { "Left to chance" }
      </span>
    </div>
    <input
      id="beat"
      type="range"
      min={quickest_beat}
      max={slowest_beat}
      class.idle={not @is_tapping}
      aria-valuetext={@pace}
      value={bench.beat}
      on.input={bench.keep_beat(value)}
      on.keydown={keys.keep_arrows(event)}
    />
    <div class="controls">
      <button class="tap" on.click={bench.tap(event.time_stamp)}>"Tap the faucet"</button>
      <label>
        <input
          type="checkbox"
          role="switch"
          checked={@is_tapping}
          on.change={bench.set_spoon(checked)}
        />
        "Keep the beat"
      </label>
    </div>
  </section>
}

pub view SightControls() {
  live sight = bench.camera.sight
  live drift = bench.camera.drift

  <section aria-label="The view">
    <div class="controls">
      <div class="segmented" role="group" aria-label="View">
        for choice in Sight.all {
          <button aria-pressed={choice == @sight} on.click={bench.look_with(choice)}>
            {choice.label}
          </button>
        }
      </div>
      <button
        class="icon"
        aria-label={if bench.is_paused { "Play" } else { "Pause" }}
        on.click={bench.toggle_pause()}
      >
        <Icon name={if bench.is_paused { icons.play } else { icons.pause }}/>
      </button>
    </div>
    if @sight == :strobe {
      <div class="heading">
        <label for="drift">"Flash timing"</label>
        <span id="drift-words">{drift_words(@drift, bench.kitchen.faucet.beat is not none)}</span>
      </div>
      <input
        id="drift"
        type="range"
        min={earliest_flash}
        max={latest_flash}
        value={@drift}
        on.input={bench.set_drift(value)}
        on.keydown={keys.keep_arrows(event)}
      />
    }
  </section>
}

fn drift_words(drift: Drift, is_tapping: Bool) -> Str {
  if not is_tapping { return "No beat to follow" }
  if drift < 0 {
    "Early: beads climb"
  } else if drift > 0 {
    "Late: beads sink"
  } else {
    "On the beat"
  }
}

pub view GlassControls(tint: Tint) {
  live tumbler = bench.kitchen.glasses.get(tint)

  <section aria-label="The {tint.name} glass" class="glass tint-{tint.name}">
    <div class="heading">
      <label for="place-{tint.name}">"{tint.label} glass"</label>
      <span id="holds-{tint.name}">
        "{@tumbler.percent_full()}% full, " <span>{@tumbler.counts_in_words()}</span>
      </span>
    </div>
    <div class="controls">
      <input
        id="place-{tint.name}"
        type="range"
        min={glass.leftmost}
        max={glass.rightmost}
        disabled={bench.kitchen.contest.locks_glasses()}
        value={@tumbler.place}
        on.input={bench.slide_glass(tint, value)}
        on.keydown={keys.keep_arrows(event)}
      />
      <button
        class="small"
        aria-label="Empty it: {tint.name} glass"
        on.click={bench.empty_glass(tint)}
      >
        "Empty it"
      </button>
    </div>
  </section>
}
