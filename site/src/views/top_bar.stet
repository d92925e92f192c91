import icons { Icon }
import widgets/dialog
import widgets/menus
import ../examples
import ../state/session
import ../state/this_tab
import ./sharing { ShareButton }

pub view TopBar() {
  <header>
    <p class="name">
      <img src="icon.svg" alt="" width="26" height="26"/><span>"Tipping Point"</span>
    </p>
    <UndoButtons/>
    <ShareButton/>
    <DecisionsMenu/>
    <button class="primary" aria-label="New decision" on.click={start_blank()}>
      <Icon name={icons.plus}/><span>"New"<span class="wide-only">" decision"</span></span>
    </button>
  </header>
}

view UndoButtons() {
  <button
    class="ghost icon"
    aria-label="Undo"
    data-tip="Undo"
    disabled={not session.can_undo}
    on.click={session.step_back()}
  >
    <Icon name={icons.undo_2}/>
  </button>
  <button
    class="ghost icon"
    aria-label="Redo"
    data-tip="Redo"
    disabled={not session.can_redo}
    on.click={session.step_forward()}
  >
    <Icon name={icons.redo_2}/>
  </button>
}

view DecisionsMenu() {
  <menus.Menu class="ghost" aria-label="My decisions">
    view label() {
      <Icon name={icons.folder_open}/><span class="wide-only">"My decisions"</span>
    }
    for saved in this_tab.saved {
      <menus.RadioItem checked={saved.id == this_tab.open_id} on.click={this_tab.open(saved.id)}>
        {saved.decision.title()}
      </menus.RadioItem>
    }
    <hr/>
    <menus.MenuItem on.click={this_tab.open_untouched(examples.job_offers())}>
      "Example: job offers"
    </menus.MenuItem>
    <menus.MenuItem on.click={this_tab.open_untouched(examples.apartments())}>
      "Example: apartments"
    </menus.MenuItem>
    <hr/>
    <menus.MenuItem class="danger" on.click={delete_open_decision()}>
      "Delete this decision"
    </menus.MenuItem>
  </menus.Menu>
}

fn start_blank() {
  this_tab.open_untouched(examples.blank())
  Window.focus("question")
}

action delete_open_decision() {
  skip if running

  (id, title) = (this_tab.open_id, this_tab.decision.title())
  if await dialog.confirm(
    "Delete “{title}”?",
    detail: "This can't be undone.",
    accept: "Delete",
    is_destructive: true,
  ) {
    this_tab.delete(id)
  }
}
