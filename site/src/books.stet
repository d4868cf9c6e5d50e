// Shows where the water and the charge have gone, in whole units.
import ./bench

pub view Books() {
  live seen = bench.camera.latest().stream

  <section aria-label="The books" class="books">
    <div class="heading"><h2>"Last pinch"</h2><span>"upper + lower piece"</span></div>
    if @seen.last_pinch is some(pinch) {
      <dl id="pinch">
        <Sum
          name="Water"
          whole={pinch.whole.water}
          first={pinch.upper.water}
          second={pinch.lower.water}
        />
        <Sum
          name="Charge"
          whole={pinch.whole.charge}
          first={pinch.upper.charge}
          second={pinch.lower.charge}
        />
      </dl>
    }
    <div class="heading"><h2>"Since the start"</h2><span>"landed + falling"</span></div>
    <dl id="totals">
      <Sum
        name="Water"
        whole={@seen.water_poured}
        first={@seen.landed.water}
        second={@seen.falling().water}
      />
      <Sum
        name="Charge"
        whole={@seen.charge_drawn}
        first={@seen.landed.charge}
        second={@seen.falling().charge}
      />
    </dl>
  </section>
}

view Sum(name: Str, whole: Int, first: Int, second: Int) {
  <dt>{name}</dt>
  <dd>
    <b>{whole.with_commas()}</b>
    " = "
    <span>{first.with_commas()}</span>
    " + "
    <span>{second.with_commas()}</span>
  </dd>
}
