import icons { Icon }
import widgets/dialog
import widgets/menus
import ../examples
import ../state/history { Step }
import ../state/session
import ../state/this_tab
import ./sharing { ShareButton }

pub view TopBar() {
  <header>
    <p class="name">
      <img src="icon.svg" alt="" width="26" height="26"/><span>"Tipping Point"</span>
    </p>
    <StepButton step={:undo} label="Undo"><Icon name={icons.undo_2}/></StepButton>
    <StepButton step={:redo} label="Redo"><Icon name={icons.redo_2}/></StepButton>
    <ShareButton/>
    <DecisionsMenu/>
    <button class="primary" aria-label="New decision" on.click={start_blank()}>
      <Icon name={icons.plus}/><span>"New"<span class="wide-only">" decision"</span></span>
    </button>
  </header>
}

view StepButton(step: Step, label: Str, children: view()) {
  <button
    class="ghost icon"
    aria-label={label}
    data-tip={label}
    disabled={not session.can_take(step)}
    on.click={session.take_step(step)}
  >
    children()
  </button>
}

view DecisionsMenu() {
  <menus.Menu class="ghost" aria-label="My decisions">
    view label() {
      <Icon name={icons.folder_open}/><span class="wide-only">"My decisions"</span>
    }
    for saved in this_tab.saved {
      <menus.RadioItem checked={saved.id == this_tab.open_id} on.click={this_tab.open(saved.id)}>
        {saved.decision.title()}
      </menus.RadioItem>
    }
    <hr/>
    <menus.MenuItem on.click={this_tab.open_untouched(examples.job_offers())}>
      "Example: job offers"
    </menus.MenuItem>
    <menus.MenuItem on.click={this_tab.open_untouched(examples.apartments())}>
      "Example: apartments"
    </menus.MenuItem>
    <hr/>
    <menus.MenuItem class="danger" on.click={delete_open_decision()}>
      "Delete this decision"
    </menus.MenuItem>
  </menus.Menu>
}

fn start_blank() {
  this_tab.open_untouched(examples.blank())
  Window.focus("question")
}

action delete_open_decision() {
  skip if running

  (id, title) = (this_tab.open_id, this_tab.decision.title())
  if await dialog.confirm(
    "Delete “{title}”?",
    detail: "This can't be undone.",
    accept: "Delete",
    is_destructive: true,
  ) {
    this_tab.delete(id)
  }
}
