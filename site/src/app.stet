// The page's frame and its shortcuts.
import icons { Icon }
import widgets/shortcuts { Command }
import widgets/toasts
import ./warnings { Warnings }
import ./tradeoff_chart { TradeoffChart }
import ./verdict { Verdict }
import ./advice { Advice }
import ./assumptions { Assumptions }
import ./backtest_box { BacktestBox }
import ./figures { Figures }
import ./outcome_table { OutcomeTable }
import ./scenario { Scenario }
import ./score_chart { ScoreChart }
import ./session

// Whichever control changes the rate, and whenever, that step of the history changes nothing else.
claim before session.add_step(next) {
  if next.fraud_rate != session.settled.fraud_rate {
    next == Scenario { ..session.settled, fraud_rate: next.fraud_rate }
  }
}

type Shortcut = undo | redo

const commands = [
  Command { id: Shortcut.undo, label: "Undo", keys: "mod+z" },
  Command { id: Shortcut.redo, label: "Redo", keys: "mod+shift+z" },
]

var listener = shortcuts.Listener()

fn press(event: KeyEvent) {
  if event.key == "Escape" { session.drop_drag() }
  shortcut = @listener.press(event, commands) else return
  match shortcut {
    :undo => session.step_back()
    :redo => session.step_forward()
  }
}

view Page() {
  <div class="page" on.keydown={press(event)}>
    <header class="masthead">
      <hgroup>
        <h1>"Where to Draw the Cutoff"</h1>
        <p>"You've been told that the fraud score is highly accurate. See what that means."</p>
      </hgroup>
      <Toolbar/>
    </header>
    <main>
      <Verdict/>
      <ScoreChart/>
      <Figures/>
      <Assumptions/>
      <TradeoffChart/>
      <Advice/>
      <OutcomeTable/>
      <BacktestBox/>
      <Warnings/>
    </main>
    <toasts.ToastList/>
  </div>
}

view Toolbar() {
  <div class="toolbar">
    if not session.is_saved {
      <p role="alert" class="danger">"Not saved: a reload would lose your changes."</p>
    }
    <button class="ghost small" disabled={not session.can_undo} on.click={session.step_back()}>
      <Icon name={icons.undo_2}/>"Undo"
    </button>
    <button class="ghost small" disabled={not session.can_redo} on.click={session.step_forward()}>
      <Icon name={icons.redo_2}/>"Redo"
    </button>
  </div>
}
