import site
import widgets/dialog
import widgets/toasts
import widgets/tooltips
import ./session
import ./views/board { Board }
import ./views/double_clicks
import ./views/explanation { Explanation }
import ./views/steady
import ./views/top_bar { TopBar }
import ./views/trial_bar { TrialBar }
import ./views/undo_keys

const config = site.Config { base: "./" }

fn unread_warning(is_unreadable: Bool, refused_count: Size) -> Text? {
  if is_unreadable {
    return "Your saved decisions couldn't be read, so they aren't listed."
  }

  match refused_count {
    0 => none
    1 => "1 saved decision couldn't be read, so it isn't listed."
    count => "{count} saved decisions couldn't be read, so they aren't listed."
  }
}

view Page() {
  <div
    class="page"
    class.trying={session.trial is not none}
    style.margin-top="{steady.top_margin}px"
    style.margin-bottom="{steady.bottom_margin}px"
    on.mount={
      double_clicks.guard()
      undo_keys.guard()
    }
    on.keydown={undo_keys.hear(event)}
    on.focusout={session.end_gesture()}
  >
    <title>"{session.decision.title()} · Tipping Point"</title>
    <TopBar/>
    <main>
      if unread_warning(session.is_unreadable, session.refused_count) is some(warning) {
        <p class="alert warning">{warning}</p>
      }
      <Question question={session.decision.question}/>
      <Board key={session.open_id} decision={session.shown}/>
      <TrialBar/>
    </main>
    <Explanation/>
    <dialog.ConfirmDialog/>
    <toasts.ToastList/>
    <tooltips.Tooltips/>
  </div>
}

// It's a textarea so that a long question wraps.
view Question(question: Str) {
  <h1>
    <textarea
      id="question"
      rows="1"
      maxlength="120"
      aria-label="Your question"
      placeholder="What are you deciding?"
      value={question}
      on.keydown.enter={event.prevent_default()}
      on.input={session.change(it => it.set_question(value.replace("\n", " ")), gesture: :asking)}
    ></textarea>
  </h1>
}
