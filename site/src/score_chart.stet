// The two distributions, with the cutoffs across them.
import widgets/range_slider { Range, Slider }
import ./curves { Curves }
import ./cutoffs { Decision }
import ./histogram { score_count }
import ./session
import ./sliding { Sliding }
import ./warnings { RiskStrip }
import ./wording

pub view ScoreChart() {
  <section class="panel" id="scores">
    <header>
      <h2>"Where the scores fall"</h2>
      <ul class="legend">
        <li class="honest"><span class="swatch pale"></span>"Honest"</li>
        <li class="fraud"><span class="swatch pale"></span>"Fraud, magnified"</li>
        <li class="fraud"><span class="swatch"></span>"Fraud, true size"</li>
        <li><span class="swatch dashed"></span>"Recommended cutoffs"</li>
      </ul>
    </header>
    <p class="hint">
      if session.scenario.backtest is none {
        "Drag a curve sideways to move it, or up and down to narrow or widen it. Drag the two cutoffs too. "
        "A peak also takes the arrow keys, with Shift for fine steps. Or "
        <a href="#backtest">"paste a real back-test"</a>"."
      } else {
        "These steps come from "<a href="#backtest">"your back-test"</a>
        ", so peaks and second humps can't be changed until you go back to drawn curves. "
        "You can still drag the two cutoffs."
      }
    </p>
    <div class="lanes">
      <ZoneLabels/>
      <Curves/>
    </div>
    <CutoffSlider/>
    <div class="axis lanes" aria-hidden="true">
      for score in 0..score_count by 10 { <span style.left="{F64(score) + 0.5}%">"{score}"</span> }
      <span style.left="99.5%">"99"</span>
    </div>
    <div class="lanes"><RiskStrip/></div>
  </section>
}

view ZoneLabels() {
  <div class="zone-labels">
    for decision in Decision.all {
      span = session.scenario.cutoffs.span(decision)
      <div class="zone-label {decision.name}" style.flex-basis="{span.high - span.low}%">
        <b>{decision.label}</b>" {wording.scores(span)}"
      </div>
    }
  </div>
}

view CutoffSlider() {
  // The widget edits a var of its own, which is kept in step with the scenario.
  var range = Range { low: 0, high: score_count }

  fn show_cutoffs() {
    span = session.scenario.cutoffs.span(:review)
    @range = Range { low: span.low, high: span.high }
  }

  task follow_cutoffs {
    restart on session.scenario.cutoffs

    show_cutoffs()
  }

  // Only the thumb that moved is entered, since the other may be showing a drag on the chart.
  fn slide_thumb() {
    shown = session.scenario.cutoffs
    if @range.low != shown.review_from {
      session.slide(:cutoff(:review, @range.low))
    } else if @range.high != shown.decline_from {
      session.slide(:cutoff(:decline, @range.high))
    }

    show_cutoffs()
  }

  <Sliding thumbs={[:cutoff(:review), :cutoff(:decline)]}>
    <Slider
      class="cutoff-slider"
      aria-label="Cutoffs"
      low_label="Review from"
      high_label="Decline from"
      max={score_count}
      value={edit @range}
      on.input={slide_thumb()}
    />
  </Sliding>
}
