// Shows where the water and the charge have gone, in whole units.
import ./bench

pub view Books() {
  live seen = bench.camera.latest().stream
  live glasses = bench.camera.latest().glasses

  <section aria-label="The books" class="books">
    <div class="heading"><h2>"Last pinch"</h2><span>"upper + lower piece"</span></div>
    if @seen.last_pinch is some(pinch) {
      <dl id="pinch">
        <Sum name="Water" whole={pinch.whole.water} parts={[pinch.upper.water, pinch.lower.water]}/>
        <Sum
          name="Charge"
          whole={pinch.whole.charge}
          parts={[pinch.upper.charge, pinch.lower.charge]}
        />
      </dl>
    }
    <div class="heading"><h2>"Since the start"</h2><span>"landed + falling"</span></div>
    <dl id="totals">
      <Sum
        name="Water"
        whole={@seen.water_poured}
        parts={[@seen.landed.water, @seen.falling().water]}
      />
      <Sum
        name="Charge"
        whole={@seen.charge_drawn}
        parts={[@seen.landed.charge, @seen.falling().charge]}
      />
    </dl>
    <div class="heading"><h2>"Landed"</h2><span>"blue + amber + drained"</span></div>
    <dl id="landed">
      <Sum
        name="Water"
        whole={@seen.landed.water}
        parts={[@glasses.blue.water, @glasses.amber.water, @glasses.drained]}
      />
    </dl>
  </section>
}

// Each sign stays with the figure after it, so a sum that's too long for its line can wrap.
view Sum(name: Str, whole: Int, parts: [Int]) {
  <dt>{name}</dt>
  <dd>
    <b>{whole.with_commas()}</b>
    for index, part in parts key index {
      <span class="term">
        <i>
          {if index == 0 { " = " } else { " + " }}
        </i>
        <span>{part.with_commas()}</span>
      </span>
    }
  </dd>
}
