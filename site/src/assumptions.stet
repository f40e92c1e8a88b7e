// The fields for everything that isn't dragged.
import widgets/toasts
import ./numerals
import ./population { Dollars, Group }
import ./rarity
import ./session { enter, slide }
import ./sliding { Sliding }
import ./wording

// So it's proved that whatever a field or a slider here enters is in its range.
must only panic explicitly

fn enter_rate(text: Str) {
  if rarity.read_percentage(text) is some(rate) {
    enter(:fraud_rate(rate))
  } else {
    toasts.show("Enter a percentage from 0.01 to 50, with up to two decimals.", kind: :error)
  }
}

pub view Assumptions() {
  <aside class="panel" aria-label="Assumptions">
    <Rarity/>
    <Staff/>
    <Costs/>
    <section>
      <h2>"Add a second hump"</h2>
      <SecondHump group={:honest} label="Unusual honest people"/>
      <SecondHump group={:fraud} label="Fraud in disguise"/>
      if session.scenario.backtest is not none {
        <p class="hint">"Off while a back-test is in use."</p>
      }
    </section>
  </aside>
}

view Rarity() {
  <section>
    <h2>"How rare is fraud?"</h2>
    <RateControls/>
    <label>
      "Applications a month"
      <input
        inputmode="numeric"
        value={session.scenario.applications}
        on.change={enter(:applications(value))}
      />
    </label>
  </section>
}

view RateControls() {
  // The slider and the field change the rate alone.
  claim before enter(entry) { entry is :fraud_rate(_) }
  claim before slide(latest) { latest is :rate(_) }
  claim session.start_drag never called and session.continue_drag never called
  claim session.drop_drag never called
  claim session.step_back never called and session.step_forward never called

  live rate = session.scenario.fraud_rate

  <p id="odds" class="fraud">{rarity.odds(@rate)}</p>
  <Sliding thumbs={[:rate]}>
    <input
      type="range"
      class="fraud"
      aria-label="How common fraud is"
      aria-valuetext={rarity.odds(@rate)}
      min="0"
      max={rarity.stops.size - 1}
      value={rarity.nearest_stop(@rate)}
      on.input={slide(:rate(rarity.stops[value]))}
    />
  </Sliding>
  <label>
    "Fraud rate, %"
    <input inputmode="decimal" value={rarity.as_percentage(@rate)} on.change={enter_rate(value)}/>
  </label>
}

view Staff() {
  <section>
    <h2>"Review staff"</h2>
    <label>
      "Reviewers"
      <input
        inputmode="numeric"
        value={session.scenario.reviewers}
        on.change={enter(:reviewers(value))}
      />
    </label>
    <label>
      "Monthly cases each"
      <input
        inputmode="numeric"
        value={session.scenario.caseload}
        on.change={enter(:caseload(value))}
      />
    </label>
    <p class="hint">"That's {wording.count(session.desk.capacity, "review")} a month."</p>
  </section>
}

view Costs() {
  live prices = session.scenario.prices

  <section>
    <h2>"Costs, in dollars"</h2>
    <Price
      label="A missed fraud"
      price={@prices.missed_fraud}
      on.enter={enter(:missed_fraud(value))}
    />
    <Price
      label="A lost customer"
      price={@prices.lost_customer}
      on.enter={enter(:lost_customer(value))}
    />
    <Price label="A review" price={@prices.review} on.enter={enter(:review(value))}/>
  </section>
}

view Price(label: Str, price: Dollars, on.enter: Dollars) {
  fn enter_price(text: Str) {
    if numerals.read_dollars(text) is some(typed) {
      on.enter(typed)
    } else {
      toasts.show("{label}: enter whole dollars, from 0 to 1,000,000.", kind: :error)
    }
  }

  <label>
    {label}
    <input inputmode="numeric" value="{price}" on.change={enter_price(value)}/>
  </label>
}

view SecondHump(group: Group, label: Str) {
  live percent = session.scenario.shape(group).second_percent

  <div class="hump {group.name}">
    <span>{label}</span>
    <b>"{@percent}%"</b>
    <Sliding thumbs={[:second_hump(group)]}>
      <input
        type="range"
        aria-label={label}
        min="0"
        max="50"
        value={@percent}
        disabled={session.scenario.backtest is not none}
        on.input={slide(:second_hump(group, value))}
      />
    </Sliding>
  </div>
}
