// The controls beside the picture.
import ./bench

pub view FaucetControls() {
  live opening = bench.kitchen.faucet.opening

  <section aria-label="The faucet">
    <div class="heading">
      <label for="opening">"Faucet"</label>
      <span id="opening-words">
        if @opening == 0 { "Shut" } else { "{@opening}% open" }
      </span>
    </div>
    <input
      id="opening"
      type="range"
      min="0"
      max="100"
      step="5"
      value={@opening}
      on.input={bench.set_opening(value)}
    />
  </section>
}
