// The box that a back-test is pasted into.
import ./backtest { Backtest }
import ./backtest_text { Refusal }
import ./session { enter }
import ./rarity
import ./wording { percent }

pub view BacktestBox() {
  <section class="panel" id="backtest">
    <header><h2>"Judge a real score from its back-test"</h2></header>
    <div class="halves">
      <PasteForm/>
      if session.scenario.backtest is some(in_use) {
        <InUse backtest={in_use}/>
      } else {
        <p class="hint">
          "A back-test takes the place of the drawn curves, which are kept to go back to. "
          "Your fraud rate, applications and cutoffs stay as they are."
        </p>
      }
    </div>
  </section>
}

view PasteForm() {
  // A paste enters nothing but a back-test.
  claim before enter(entry) { entry is :backtest(_) }
  claim session.slide never called and session.start_drag never called
  claim session.step_back never called and session.step_forward never called

  var text = ""
  var refusal: Refusal? = none

  task offer_the_one_in_use {
    restart on session.scenario.backtest

    @refusal = none
    if session.scenario.backtest is some(in_use) { @text = backtest_text.write(in_use) }
  }

  fn use_text() {
    pasted = backtest_text.read(@text) catch refused {
      @refusal = refused
      return
    }

    @refusal = none
    session.use_backtest(pasted)
  }

  <form on.submit={use_text()}>
    <textarea
      aria-label="Back-test"
      aria-describedby="backtest-format"
      aria-invalid={@refusal is not none}
      placeholder="From,To,Honest,Fraud\n0,49,9000,20\n50,99,800,180"
      spellcheck="false"
      value={edit @text}
    ></textarea>
    <p id="backtest-format" class="hint">
      "Paste a line for each band: lowest score, highest score, honest count, fraud count, with tabs "
      "or commas between. The bands must cover 0 to 99, so convert any other scale first."
    </p>
    if @refusal is some(refused) {
      <p role="alert" class="alert danger">{refused.sentence()}</p>
    }
    <button>"Use this back-test"</button>
  </form>
}

view InUse(backtest: Backtest) {
  live rate = backtest.fraud_rate()

  <div id="in-use">
    <p role="status">
      "The back-test in use has "<b>"{backtest.cases().with_commas()} cases"</b>" and "
      <b>"{percent(backtest.frauds(), backtest.cases(), 2)} fraud"</b>"."
    </p>
    <p class="hint">
      "Back-tests often hold extra fraud, so it gives only the two shapes. The figures are for your "
      "own rate of {rarity.as_percentage(session.scenario.fraud_rate)}%."
    </p>
    <div class="row">
      <button
        disabled={@rate is none}
        aria-describedby={if @rate is none { "no-rate" } else { none }}
        on.click={if @rate is some(own) { enter(:fraud_rate(own)) }}
      >
        "Use its rate"
      </button>
      <button on.click={enter(:drawn_curves)}>"Back to drawn curves"</button>
    </div>
    if @rate is none {
      <p id="no-rate" class="hint">"Its rate can't be used, since it's outside 0.01% to 50%."</p>
    }
  </div>
}
