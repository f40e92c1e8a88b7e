// The misleading ranges, marked under the score chart and explained in a list.
import ./misleading { Flag }
import ./session
import ./wording { decimals_between, percent, scores }

live flags = misleading.flags(session.weights, session.desk.people, session.distributions.spans)

table title(flag: Flag) -> Str {
  :mostly_honest(_) => "Mostly honest"
  :backwards(_, _)  => "Runs backwards"
}

fn heading(flag: Flag) -> Text { "{title(flag)}: {scores(flag.span())}" }

// A column for each score, split between the frauds and the honest, with the flags below.
pub view RiskStrip() {
  live chances = session.distributions.fraud_chances()

  <p class="hint">"Who really has each score, given how rare fraud is"</p>
  <svg
    id="risk"
    viewBox="0 0 100 1"
    preserveAspectRatio="none"
    role="img"
    aria-label="The chance of fraud at each score"
  >
    for score, known in @chances key score {
      if known is some(chance) {
        <rect class="honest" x={score} width="0.85" height={1.0 - chance}/>
        <rect class="fraud" x={score} y={1.0 - chance} width="0.85" height={chance}/>
      }
    }
  </svg>
  <div class="marks">
    for i, flag in @flags key i {
      span = flag.span()
      <a
        href="#warnings"
        class="mark"
        title={heading(flag)}
        aria-label={heading(flag)}
        class.backwards={flag is :backwards(_, _)}
        style.left="{span.low}%"
        style.width="{span.high - span.low}%"
      >
        <span>"⚠"</span>" "<span>{title(flag)}</span>
      </a>
    }
  </div>
}

pub view Warnings() {
  <section class="panel" id="warnings">
    <header><h2>"Score ranges that mislead"</h2></header>
    if @flags.is_empty() {
      <p class="hint">
        "None stands out."
        if session.scenario.backtest is none {
          " Make fraud rarer, or add a second hump, to see one appear."
        }
      </p>
    }
    <ul>
      for i, flag in @flags key i {
        <li class.backwards={flag is :backwards(_, _)}>
          <h3>{heading(flag)}</h3>
          <Explanation flag={flag}/>
          if session.scenario.backtest is some(backtest) {
            <p class="evidence">
              "This range holds {backtest.frauds_within(flag.span()).with_commas()} of the back-test's own frauds."
            </p>
          }
        </li>
      }
    </ul>
  </section>
}

view Explanation(flag: Flag) {
  live people = session.desk.people

  match flag {
    :mostly_honest(span) => {
      counts = @people.within(span)
      decimals = decimals_between(counts.honest, counts.total(), 1, 2)
      <p>
        "Fraud's curve is the taller one here, so these scores look guilty. But "
        <b>"{counts.honest.with_commas()} of {counts.total().with_commas()}"</b>
        " applicants in this range are honest, which is "
        <b>{percent(counts.honest, counts.total(), decimals)}</b>"."
      </p>
    }
    :backwards(lower, higher) => {
      (below, above) = (@people.within(lower), @people.within(higher))
      decimals = decimals_between(below.fraud, below.total(), above.fraud, above.total())
      <p>
        "Fraud is "
        <b>"{percent(below.fraud, below.total(), decimals)} at {scores(lower)}"</b>
        ", and falls to "
        <b>"{percent(above.fraud, above.total(), decimals)} at {scores(higher)}"</b>
        ". The higher scores are the safer ones, and no cutoff can make use of that."
      </p>
    }
  }
}
