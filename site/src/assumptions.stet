// The fields for everything that isn't dragged.
import widgets/toasts
import ./population { Dollars }
import ./rarity
import ./scenario { Applications, Caseload, FraudRate, Group, Reviewers, Scenario }
import ./session
import ./shape { SecondPercent }
import ./wording

type Entry =
  | fraud_rate(FraudRate)
  | applications(Applications)
  | second_hump(group: Group, percent: SecondPercent)
  | reviewers(Reviewers)
  | caseload(Caseload)
  | missed_fraud(Dollars)
  | lost_customer(Dollars)
  | review(Dollars)

fn with_entry(take scenario: Scenario, entry: Entry) -> Scenario {
  match entry {
    :fraud_rate(rate) => scenario.fraud_rate = rate
    :applications(count) => scenario.applications = count
    :second_hump(group, percent) => scenario.shape(group).second_percent = percent
    :reviewers(count) => scenario.reviewers = count
    :caseload(count) => scenario.caseload = count
    :missed_fraud(price) => scenario.prices.missed_fraud = price
    :lost_customer(price) => scenario.prices.lost_customer = price
    :review(price) => scenario.prices.review = price
  }

  scenario
}

fn slide(entry: Entry) { session.preview(with_entry(session.scenario, entry)) }

fn enter(entry: Entry) { session.set(with_entry(session.scenario, entry)) }

fn enter_rate(text: Str) {
  if rarity.read_percentage(text) is some(rate) {
    enter(:fraud_rate(rate))
  } else {
    toasts.show("Enter a percentage from 0.01 to 50, with up to two decimals.", kind: :error)
  }
}

pub view Assumptions() {
  <aside class="panel" aria-label="Assumptions">
    <Rarity/>
    <Staff/>
    <Costs/>
    <section>
      <h2>"Add a second hump"</h2>
      <SecondHump group={:honest} label="Unusual honest people"/>
      <SecondHump group={:fraud} label="Fraud in disguise"/>
    </section>
  </aside>
}

view Rarity() {
  live rate = session.scenario.fraud_rate

  <section>
    <h2>"How rare is fraud?"</h2>
    <p id="odds" class="fraud">{rarity.odds(@rate)}</p>
    <input
      type="range"
      class="fraud"
      aria-label="How common fraud is"
      aria-valuetext={rarity.odds(@rate)}
      min="0"
      max={rarity.stops.size - 1}
      value={rarity.nearest_stop(@rate)}
      on.input={slide(:fraud_rate(rarity.stops[value]))}
      on.change={session.settle()}
    />
    <label>
      "Fraud rate, %"
      <input inputmode="decimal" value={rarity.as_percentage(@rate)} on.change={enter_rate(value)}/>
    </label>
    <label>
      "Applications a month"
      <input
        inputmode="numeric"
        value={session.scenario.applications}
        on.change={enter(:applications(value))}
      />
    </label>
  </section>
}

view Staff() {
  <section>
    <h2>"Review staff"</h2>
    <label>
      "Reviewers"
      <input
        inputmode="numeric"
        value={session.scenario.reviewers}
        on.change={enter(:reviewers(value))}
      />
    </label>
    <label>
      "Monthly cases each"
      <input
        inputmode="numeric"
        value={session.scenario.caseload}
        on.change={enter(:caseload(value))}
      />
    </label>
    <p class="hint">"That's {wording.count(session.desk.capacity, "review")} a month."</p>
  </section>
}

view Costs() {
  live prices = session.scenario.prices

  <section>
    <h2>"Costs, in dollars"</h2>
    <label>
      "A missed fraud"
      <input
        inputmode="numeric"
        value={@prices.missed_fraud}
        on.change={enter(:missed_fraud(value))}
      />
    </label>
    <label>
      "A lost customer"
      <input
        inputmode="numeric"
        value={@prices.lost_customer}
        on.change={enter(:lost_customer(value))}
      />
    </label>
    <label>
      "A review"
      <input inputmode="numeric" value={@prices.review} on.change={enter(:review(value))}/>
    </label>
  </section>
}

view SecondHump(group: Group, label: Str) {
  live percent = session.scenario.shape(group).second_percent

  <div class="hump {group.name}">
    <span>{label}</span>
    <b>"{@percent}%"</b>
    <input
      type="range"
      aria-label={label}
      min="0"
      max="50"
      value={@percent}
      on.input={slide(:second_hump(group, value))}
      on.change={session.settle()}
    />
  </div>
}
