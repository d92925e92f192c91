// Ctrl+Z and Ctrl+Shift+Z, which stand for the Undo and Redo buttons even in a text box.
import browser
import page
import widgets/shortcuts
import ../state/history { Step }
import ../state/session
import ./steady
import ./trial_bar

pub fn step_for(key: KeyEvent) -> Step? {
  match try shortcuts.keys_of(key) {
    "mod+z" => :undo
    "mod+shift+z" => :redo
    else => none
  }
}

// Unlike the buttons, the keys can be pressed in a form, and from deep in the page. So they leave
// an open form alone, and look after the focus and the scrolling.
pub fn hear(key: KeyEvent) {
  step = step_for(key) else return
  key.prevent_default()
  if not session.can_take(step) or page.exists("dialog[open]") { return }
  trial_bar.hand_back_focus()
  steady.hold(".panel:focus-within")
  session.take_step(step)
}

// A form's keys and the browser's menus still reach the browser's own undo. That goes to whichever
// box was typed in last, so this keeps it to the one that has the cursor.
pub fn guard() {
  document.on_beforeinput(change => {
    is_elsewhere = change.target_element != document.active_element
    if change.input_type.starts_with("history") and is_elsewhere { change.prevent_default() }
  })
}
