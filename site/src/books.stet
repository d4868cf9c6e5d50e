// Shows where the water and the charge have gone, in whole units.
import ./bench
import ./meter { Account }

pub view Books() {
  live seen = bench.camera.latest().stream
  live figures = bench.meter.figures(bench.camera.latest())

  <section aria-label="The books" class="books">
    <div class="heading"><h2>"Last pinch"</h2><span>"upper + lower piece"</span></div>
    if @seen.last_pinch is some(pinch) {
      <dl id="pinch">
        <Sum name="Water" whole={pinch.whole.water} parts={[pinch.upper.water, pinch.lower.water]}/>
        <Sum
          name="Charge"
          whole={pinch.whole.charge}
          parts={[pinch.upper.charge, pinch.lower.charge]}
        />
      </dl>
    }
    <button class="small" aria-keyshortcuts="C" on.click={bench.count_afresh()}>
      "Count afresh"
    </button>
    <div class="heading">
      <h2>
        if bench.meter.is_fresh { "Since the fresh count" } else { "Since the start" }
      </h2>
      <span>"landed + falling"</span>
    </div>
    <dl id="totals">
      <Total name="Water" account={@figures.water}/>
      <Total name="Charge" account={@figures.charge}/>
    </dl>
    <div class="heading"><h2>"Landed"</h2><span>"blue + amber + drained"</span></div>
    <dl id="landed">
      <Sum
        name="Water"
        whole={@figures.water.landed}
        parts={[@figures.blue, @figures.amber, @figures.drained]}
      />
    </dl>
  </section>
}

view Total(name: Str, account: Account) {
  <Sum name={name} whole={account.total} parts={[account.landed, account.falling]}/>
}

// Each sign stays with the figure after it, so a sum that's too long for its line can wrap.
view Sum(name: Str, whole: Int, parts: [Int]) {
  <dt>{name}</dt>
  <dd>
    <b>{whole.with_commas()}</b>
    for index, part in parts key index {
      <span class="term">
        <i>
          {if index == 0 { " = " } else { " + " }}
        </i>
        <span>{part.with_commas()}</span>
      </span>
    }
  </dd>
}
