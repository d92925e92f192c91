// The bar that stays in view during a trial.
import page
import ../state/session
import ../state/this_tab
import ../state/trials
import ../wording
import ./double_clicks
import ./entry_note { note_id }

// Takes the keyboard back to the tried entry. For a pointer, that would only scroll the page.
pub fn hand_back_focus() {
  tried = trials.current else return
  if page.exists(".trial-bar:focus-visible, .trial-bar :focus-visible") {
    Window.focus(note_id(tried.option, tried.at))
  }
}

fn end(is_kept: Bool) {
  hand_back_focus()
  if is_kept { session.keep() } else { trials.put_back() }
}

// It takes the focus from the note that was pressed, which can't be pressed any more.
pub view TrialBar() {
  tried = trials.current else return

  <section class="trial-bar" aria-labelledby="trial-text" tabindex="-1" autofocus>
    <p id="trial-text">{wording.trial(this_tab.decision, tried.option, tried.at, tried.amount)}</p>
    <div class="row">
      <button
        class="primary"
        on.click={if not double_clicks.is_second_half(event.click_count) { end(is_kept: true) }}
      >
        "Keep"
      </button>
      <button on.click={end(is_kept: false)}>"Put back"</button>
    </div>
  </section>
}
