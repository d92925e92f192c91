import site
import widgets/dialog
import widgets/toasts
import widgets/tooltips
import ./state/history
import ./state/session
import ./state/this_tab
import ./state/trials
import ./views/board { Board }
import ./views/double_clicks
import ./views/explanation { Explanation }
import ./views/steady
import ./views/top_bar { TopBar }
import ./views/trial_bar { TrialBar }
import ./views/undo_keys

const config = site.Config { base: "./" }

view Page() {
  <div
    class="page"
    class.trying={trials.current is not none}
    style.margin-top="{steady.top_margin}px"
    style.margin-bottom="{steady.bottom_margin}px"
    on.mount={
      double_clicks.guard()
      undo_keys.guard()
    }
    on.keydown={undo_keys.hear(event)}
    on.focusout={history.end_gesture()}
  >
    <title>"{this_tab.decision.title()} · Tipping Point"</title>
    <TopBar/>
    <main>
      if this_tab.warning is some(warning) {
        <p class="alert warning">{warning}</p>
      }
      <Question question={this_tab.decision.question}/>
      <Board key={this_tab.open_id} decision={session.shown}/>
      <TrialBar/>
    </main>
    <Explanation/>
    <dialog.ConfirmDialog/>
    <toasts.ToastList/>
    <tooltips.Tooltips/>
  </div>
}

// It's a textarea so that a long question wraps.
view Question(question: Str) {
  <h1>
    <textarea
      id="question"
      rows="1"
      maxlength="120"
      aria-label="Your question"
      placeholder="What are you deciding?"
      value={question}
      on.keydown.enter={event.prevent_default()}
      on.input={session.change(it => it.set_question(value.replace("\n", " ")), gesture: :asking)}
    ></textarea>
  </h1>
}
