// The accuracy that the committee was told about, beside what the alarms are made of.
import ./population { Counts }
import ./session
import ./tradeoff
import ./wording { percent }

fn frauds_in_a_hundred(flagged: Counts) -> Int {
  (200 * flagged.fraud + flagged.total()) / (2 * flagged.total())
}

pub view Verdict() {
  live ranking = tradeoff.ranking(session.weights, session.distributions.spans)
  live flagged = session.outcome.flagged

  <section id="verdict" aria-label="What the accuracy means">
    <div>
      <p class="lead">
        "The score is "<b>"“{percent(@ranking.right, @ranking.pairs)} accurate”"</b>
      </p>
      <p class="hint">"That's how often it ranks a fraud above an honest applicant."</p>
    </div>
    if @flagged.total() == 0 {
      <div>
        <p class="lead">"These cutoffs raise no alarms"</p>
        <p class="hint">"Every application is accepted."</p>
      </div>
    } else {
      frauds = frauds_in_a_hundred(@flagged)
      <div>
        <p class="lead">
          <b class="honest">{percent(@flagged.honest, @flagged.total())}</b>
          " of its alarms are honest people"
        </p>
        <p class="hint">
          "In 100 who are reviewed or declined, expect about {wording.count(frauds, "fraud")}."
        </p>
      </div>
      <div class="dots" aria-hidden="true">
        for i in 0..100 {
          <span class={if i < frauds { "fraud" } else { "honest" }}></span>
        }
      </div>
    }
  </section>
}
