// The four figures that follow from the cutoffs.
import ./session
import ./wording { dollars, percent }

pub view Figures() {
  live flagged = session.outcome.flagged
  live everyone = session.everyone
  live cost = session.outcome.cost(session.scenario.prices)
  live unscreened = @everyone.fraud * session.scenario.prices.missed_fraud

  <dl class="figures">
    <Figure
      id="caught"
      class="fraud"
      title="Fraud caught"
      part={@flagged.fraud}
      whole={@everyone.fraud}
    >
      "{percent(@flagged.fraud, @everyone.fraud)} of {wording.count(@everyone.fraud, "fraud")}"
    </Figure>
    <Figure
      id="false-alarms"
      class="honest"
      title="False alarms"
      part={@flagged.honest}
      whole={@everyone.honest}
    >
      "{percent(@flagged.honest, @everyone.honest)} of honest applicants"
    </Figure>
    <Workload/>
    <Figure
      id="cost"
      class="decline"
      title="Monthly cost"
      prefix="$"
      part={@cost}
      whole={@unscreened}
    >
      "{dollars(@unscreened)} if all are accepted"
    </Figure>
  </dl>
}

view Workload() {
  live reviews = session.outcome.reviewed.total()
  live capacity = session.desk.capacity

  <Figure id="workload" class="review" title="Cases to review" part={@reviews} whole={@capacity}>
    if @reviews > @capacity {
      <strong class="danger">
        "{(@reviews - @capacity).with_commas()} over the staff's {@capacity.with_commas()}"
      </strong>
    } else {
      "The staff can handle {@capacity.with_commas()}"
    }
  </Figure>
}

view Figure(title: Str, prefix: Str = "", part: Int, whole: Int, children: view(), ...div) {
  <div ...>
    <dt>{title}</dt>
    <dd class="amount">"{prefix}{part.with_commas()}"</dd>
    <dd class="hint">
      <div class="bar">
        <div style.width="{min(100.0 * F64(part) / F64(max(whole, 1)), 100.0)}%"></div>
      </div>
      children()
    </dd>
  </div>
}
