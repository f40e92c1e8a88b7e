// The curve of catches against false alarms, with a dot for each cutoff.
import ./cutoffs { Line }
import ./histogram { score_count }
import ./plot
import ./population { Population }
import ./session
import ./tradeoff { rates_at }

fn curve(weights: Population) -> Text {
  points = List.filled_by(score_count + 1, cutoff => {
    rates = rates_at(weights, cutoff)
    plot.point(100.0 * rates.false_alarms, rates.catches)
  })

  "M{points.join(" L")}"
}

pub view TradeoffChart() {
  live path = curve(session.weights)

  <section class="panel" id="tradeoff">
    <header><h2>"Catches against false alarms"</h2></header>
    <div class="square">
      <div class="up"><span>"0"</span><b>"Fraud caught"</b><span>"100%"</span></div>
      <svg
        viewBox="0 0 100 100"
        role="img"
        aria-label="The share of fraud caught against the share of honest people flagged, at every cutoff"
      >
        <path
          class="grid"
          d="M0,0H100V100H0Z M25,0V100 M50,0V100 M75,0V100 M0,25H100 M0,50H100 M0,75H100"
        />
        <path class="under" d="{@path} H100 Z"/>
        <path class="guessing" d="M0,100 L100,0"/>
        <text transform="translate(54 54) rotate(-45)" text-anchor="middle">"a coin toss"</text>
        <path class="line" d={@path}/>
        <Dot line={:review} label_drop={5.0}/>
        <Dot line={:decline} label_drop={10.5}/>
      </svg>
      <div class="along"><span>"0"</span><b>"Honest people flagged"</b><span>"100%"</span></div>
    </div>
    <p class="hint">
      "Cutoffs only slide along this curve, and rarity doesn't move it. Only a better score does."
    </p>
  </section>
}

// The labels hang at different depths, so that they don't collide when the dots do.
view Dot(line: Line, label_drop: F64) {
  live cutoff = session.scenario.cutoffs.at(line)
  live rates = rates_at(session.weights, @cutoff)
  live is_on_left = @rates.false_alarms < 0.5

  <g
    class={line.name}
    transform="translate({plot.point(100.0 * @rates.false_alarms, @rates.catches)})"
  >
    <circle r={if line == :review { 3.0 } else { 2.3 }}/>
    <text
      x={if @is_on_left { 4 } else { -4 }}
      y={label_drop}
      text-anchor={if @is_on_left { "start" } else { "end" }}
    >
      "{line.decision.label} from {@cutoff}"
    </text>
  </g>
}
