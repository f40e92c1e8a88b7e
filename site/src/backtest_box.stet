// The box that a back-test is pasted into.
import ./backtest_text { Refusal }
import ./session { enter }

pub view BacktestBox() {
  <section class="panel" id="backtest">
    <header><h2>"Judge a real score from its back-test"</h2></header>
    <div class="halves">
      <PasteForm/>
      if session.scenario.backtest is not none {
        <div id="in-use">
          <button on.click={enter(:drawn_curves)}>"Back to drawn curves"</button>
        </div>
      } else {
        <p class="hint">
          "A back-test takes the place of the drawn curves, which are kept to go back to. "
          "Your fraud rate, applications and cutoffs stay as they are."
        </p>
      }
    </div>
  </section>
}

view PasteForm() {
  var text = ""
  var refusal: Refusal? = none

  task offer_the_one_in_use {
    restart on session.scenario.backtest

    @refusal = none
    if session.scenario.backtest is some(in_use) { @text = backtest_text.write(in_use) }
  }

  fn use_text() {
    pasted = backtest_text.read(@text) catch refused {
      @refusal = refused
      return
    }

    @refusal = none
    session.use_backtest(pasted)
  }

  <form on.submit={use_text()}>
    <textarea
      aria-label="Back-test"
      aria-describedby="backtest-format"
      aria-invalid={@refusal is not none}
      placeholder="From,To,Honest,Fraud\n0,49,9000,20\n50,99,800,180"
      spellcheck="false"
      value={edit @text}
    ></textarea>
    <p id="backtest-format" class="hint">
      "Paste a line for each band: lowest score, highest score, honest count, fraud count, with tabs "
      "or commas between. The bands must cover 0 to 99, so convert any other scale first."
    </p>
    if @refusal is some(refused) {
      <p role="alert" class="alert danger">{refused.sentence()}</p>
    }
    <button>"Use this back-test"</button>
  </form>
}
