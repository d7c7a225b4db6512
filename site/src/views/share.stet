// The button that copies a link to the round's slices.
import browser
import icons { Icon }
import widgets/toasts
import ../rules/link
import ../state/game

// A test's browser never refuses to copy, so a test stands in for it here.
pub port Copier {
  copy_text(text: Str) within forever -> copied | refused
}

pub data BrowserCopier {}

pub BrowserCopier is Copier {
  fn copy_text(self, text: Str) -> Copier.copy_text {
    if await Clipboard.write(text) { :copied } else { :refused }
  }
}

action copy_link() {
  skip if running

  // Whatever else is in the page's address stays out of the link.
  page = "{window.location.origin}{window.location.pathname}"
  if await Copier.copy_text(page + link.query_for(game.label, game.round)) is :copied {
    toasts.show("Copied a link to these slices.", kind: :success)
  } else {
    toasts.show("This browser wouldn't copy the link.", kind: :error)
  }
}

pub view Share() {
  if game.round.slices.is_empty() { return }
  <button class="share" on.click={copy_link()}>
    <Icon name={icons.share_2}/><span>"Share slices"</span>
  </button>
}
