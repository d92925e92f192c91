// The dialog in which all the weights are typed at once.
import browser
import icons { Icon }
import widgets/dialog
import ../state/session
import ../state/this_tab
import ../weights_form { Form, Problem }
import ./steady

pub view SetAllWeights() {
  var is_open = false

  <button on.click={@is_open = true}><Icon name={icons.keyboard}/>"Set all weights"</button>
  if @is_open { <Editor on.close={@is_open = false}/> }
}

fn box_id(at: Size) -> HtmlName { "weight-box-{at}" }

// What's typed then replaces the number that's there, however the box was reached.
fn select_text(focus: browser.Event?) {
  if focus?.target?.as<HTMLInputElement>() is some(box) { box.select() }
}

view Editor(on.close) {
  var typed = Form(this_tab.decision)
  var is_refused = false

  // This doesn't follow other tabs, so that they can't move the focus to another box.
  var first_unlocked = @typed.decision.weights.all
    .find_where(weight => not weight.is_locked)
    .map(at => @typed.decision.criteria[at].name)

  live form = @typed.following(this_tab.decision)
  live weights = @form.decision.weights
  live problem = if @is_refused { @form.problem() } else { none }

  task follow_other_tabs {
    restart on this_tab.decision

    @typed = @form
  }

  fn hear_text(name: Str, text: Str) {
    (@typed, @is_refused) = (@form, false)
    @typed.enter(name, text)
  }

  fn apply() {
    numbers = @form.numbers() catch problem {
      @is_refused = true
      if problem is :bad_number(at) {
        Window.focus(box_id(at))
        Window.scroll_into_view(box_id(at))  // The complaint may have taken its room.
      }

      return
    }

    steady.hold(".weights")
    session.set_weights(numbers)
    on.close()
  }

  <dialog.AlertDialog role="dialog" aria-label="Set all weights" on.close={on.close()}>
    <form autocomplete="off" on.submit={apply()}>
      <h2>"Set all weights"</h2>
      <p>
        "Type how much each matters, on any scale from 0 to 999. "
        if @weights.all.any(weight => weight.is_locked) {
          "Locked weights stay, and leave {@weights.unlocked_total()} for the others to share."
        } else {
          "The weights will be in proportion."
        }
      </p>
      <div class="boxes">
        for at, criterion in @form.decision.criteria key criterion.name {
          weight = @weights.all[at]
          is_blamed = @problem == some(Problem.bad_number(at))
          <label>
            <span>{criterion.name}</span>
            if weight.is_locked { <small><Icon name={icons.lock}/>"Locked"</small> }
            <input
              id={box_id(at)}
              inputmode="numeric"
              aria-label={criterion.name}
              aria-invalid={is_blamed}
              autofocus={@first_unlocked == criterion.name}
              disabled={weight.is_locked}
              value={if weight.is_locked { "{weight.percent}" } else { @form.texts[at] }}
              on.focus={select_text(browser.event_of(event.handle))}
              on.input={hear_text(criterion.name, value)}
            />
          </label>
        }
      </div>
      <footer>
        if @form.is_disturbed {
          <p class="alert warning" role="alert">
            "Another tab has changed the criteria or their locks. Check the boxes before you apply."
          </p>
        }
        if @problem is some(problem) {
          <p class="alert danger" role="alert">{@form.complaint(problem)}</p>
        }
        <button type="button" on.click={on.close()}>"Cancel"</button>
        <button class="primary">"Apply"</button>
      </footer>
    </form>
  </dialog.AlertDialog>
}
