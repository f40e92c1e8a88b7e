// The two distributions, with the cutoffs across them.
import widgets/range_slider { Range, Slider }
import ./cutoffs { Cutoffs, Decision }
import ./histogram { score_count }
import ./plot
import ./scenario { Group, Scenario }
import ./session
import ./wording

// The share of a group at one score that reaches the top of the chart. Rarity has no say in it.
live top = top_for(session.scenario)

fn top_for(scenario: Scenario) -> F64 {
  var tallest = 0.04
  for height in scenario.honest.heights() + scenario.fraud.heights() {
    tallest = max(tallest, height)
  }

  tallest * 1.2
}

pub view ScoreChart() {
  <section class="panel" id="scores">
    <header>
      <h2>"Where the scores fall"</h2>
      <ul class="legend">
        <li class="honest"><span class="swatch pale"></span>"Honest"</li>
        <li class="fraud"><span class="swatch pale"></span>"Fraud, magnified"</li>
        <li class="fraud"><span class="swatch"></span>"Fraud, true size"</li>
      </ul>
    </header>
    <div class="lanes">
      <ZoneLabels/>
      <Plot/>
    </div>
    <CutoffSlider/>
    <div class="axis lanes" aria-hidden="true">
      for score in 0..score_count by 10 { <span style.left="{F64(score) + 0.5}%">"{score}"</span> }
      <span style.left="99.5%">"99"</span>
    </div>
  </section>
}

view ZoneLabels() {
  <div class="zone-labels">
    for decision in Decision.all {
      span = session.scenario.cutoffs.span(decision)
      <div class="zone-label {decision.name}" style.flex-basis="{span.high - span.low}%">
        <b>{decision.label}</b>" {wording.scores(span)}"
      </div>
    }
  </div>
}

view Plot() {
  <div class="plot" id="plot">
    <svg
      viewBox="0 0 100 100"
      preserveAspectRatio="none"
      role="img"
      aria-label="The scores of honest and fraudulent applications"
    >
      for decision in Decision.all {
        span = session.scenario.cutoffs.span(decision)
        <rect class="zone {decision.name}" x={span.low} width={span.high - span.low} height="100"/>
      }
      for group in Group.all { <Curve group={group}/> }
      <TrueSize/>
    </svg>
  </div>
}

view Curve(group: Group) {
  live shape = session.scenario.shape(group)

  <g class="curve {group.name}">
    <path class="area" d={plot.area(@shape.heights(), @top)}/>
    <path class="line" d={plot.line(@shape.heights(), @top)}/>
    if @shape.second_percent > 0 {
      for part in @shape.parts() {
        <path class="part" d={plot.line(@shape.heights_of(part), @top)}/>
      }
    }
  </g>
}

// The fraud curve again, on the same scale of people as the honest one.
view TrueSize() {
  live rate = session.scenario.fraud_rate
  live size = F64(@rate) / F64(10_000 - @rate)

  <path class="true-size fraud" d={plot.area(session.scenario.fraud.heights(), @top / @size)}/>
}

view CutoffSlider() {
  // The widget edits a var of its own, which is kept in step with the scenario.
  var range = Range { low: 0, high: score_count }

  task follow_cutoffs {
    restart on session.scenario.cutoffs

    span = session.scenario.cutoffs.span(:review)
    @range = Range { low: span.low, high: span.high }
  }

  <Slider
    class="cutoff-slider"
    aria-label="Cutoffs"
    low_label="Review from"
    high_label="Decline from"
    max={score_count}
    value={edit @range}
    on.input={session.move_cutoffs(Cutoffs { review_from: @range.low, decline_from: @range.high })}
  />
}
