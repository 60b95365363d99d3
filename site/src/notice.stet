// The box that says how things stand.
import ./session
import ./words

pub view Notice() {
  live is_alarm = session.verdict is :knotted(_) | :breached(_) | :trusts_liar(_)

  <section class="notice" class.alarm={@is_alarm}>
    <div role="status">
      (heading, detail) = words.describe(session.game, session.verdict)
      <h2>{heading}</h2>
      <p>{detail}</p>
    </div>
  </section>
}
