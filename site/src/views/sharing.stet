// Giving out a link to a decision, and taking one in.
import browser
import icons { Icon }
import router
import widgets/dialog
import widgets/toasts
import ../links
import ../state/this_tab

// The page may be served from any folder.
fn page_address() -> Text { window.origin + router.url.cut('#').0 }

task open_shared_decision {
  restart on router.fragment()

  if not links.is_shared_decision(router.fragment()) { return }
  if links.read(router.fragment()) is some(decision) {
    this_tab.open_new(decision)
    toasts.show("This is your own copy of a shared decision.")
  } else {
    toasts.show(
      "That link couldn't be read. It may have been cut short.",
      kind: :error,
      duration: 0s,
    )
  }

  // Otherwise a reload would open the link again, in place of the copy that has been worked on.
  router.replace(safe_href(page_address()) else panic("a page has an address"))
}

pub view ShareButton() {
  var link: Text? = none

  fn make_link() { @link = "{page_address()}#{links.write(this_tab.decision)}" }

  <button class="ghost" aria-label="Share" on.click={make_link()}>
    <Icon name={icons.link}/><span class="wide-only">"Share"</span>
  </button>
  if @link is some(link) { <ShareDialog link={link} on.close={@link = none}/> }
}

view ShareDialog(link: Str, on.close) {
  action copy_link() {
    skip if running

    if await Clipboard.write(link) {
      toasts.show("The link is copied.", kind: :success)
      await on.close()
    } else {
      toasts.show(
        "This browser wouldn't copy it. Select the link and copy it yourself.",
        kind: :error,
      )
    }
  }

  <dialog.Dialog aria-label="Share this decision" on.close={on.close()}>
    <form on.submit={copy_link()}>
      <h2>"Share this decision"</h2>
      <p>
        "The link holds every name and number. Whoever opens it gets a copy of their own to reweigh."
      </p>
      <label>"Link" <input readonly value={link}/></label>
      <footer>
        <button type="button" on.click={on.close()}>"Close"</button>
        <button class="primary" autofocus>"Copy the link"</button>
      </footer>
    </form>
  </dialog.Dialog>
}
