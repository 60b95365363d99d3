// Keeps the supposition in sight while a trial lasts, with the ways to end it.
import ./session
import ./words

pub view TrialBar() {
  :trying(trial) = session.position else return

  <section class="trial-bar" aria-label="Trial">
    <p role="status">{words.supposed(trial.supposition, session.clues.side)}</p>
    if session.can_rule_out {
      <button class="small primary" on.click={session.rule_out()}>"Rule it out"</button>
    }
    <button class="small" on.click={session.drop_trial()}>"Drop it"</button>
    <button class="small" on.click={session.keep_trial()}>"Keep it"</button>
  </section>
}
