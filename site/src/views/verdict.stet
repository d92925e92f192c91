import icons { Icon }
import ../decisions { Decision }
import ../notes { Note }
import ../outcomes { Outcome }
import ../state/session
import ../summary

pub view Verdict(decision: Decision, outcome: Outcome, notes: [Note]) {
  live words = summary.summarize(decision, outcome)
  live color = if outcome.winners is [winner] { some(decision.options[winner].color) } else { none }

  <section class="verdict option-{@color?.name else "none"}" aria-label="Summary">
    <div role="status">
      <h2>{@words.headline}</h2>
      <p class="detail">{@words.detail}</p>
    </div>
    if outcome.tip is some(tip) {
      <footer>
        <small>{summary.deny(decision, "smaller change to one weight overturns the result")}</small>
        <button class="small" on.click={session.move_weight(tip.at, tip.to)}>"Try it"</button>
      </footer>
    }
    if summary.closest_call(decision, notes) is some(call) { <p class="closest">{call}</p> }
    if summary.caveat(decision) is some(caveat) {
      <p class="caveat"><Icon name={icons.triangle_alert}/>{caveat}</p>
    }
  </section>
}
