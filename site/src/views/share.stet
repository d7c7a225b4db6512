// The button that copies a link to the round's slices.
import browser
import icons { Icon }
import ../rules/link
import ../state/copying { copy_and_tell }
import ../state/game

action copy_link() {
  skip if running

  // Whatever else is in the page's address stays out of the link.
  page = "{window.location.origin}{window.location.pathname}"
  await copy_and_tell(
    page + link.query_for(game.label, game.round),
    "Copied a link to these slices.",
    "This browser wouldn't copy the link.",
  )
}

pub view Share() {
  if game.round.slices.is_empty() { return }
  <button class="share" on.click={copy_link()}>
    <Icon name={icons.share_2}/><span>"Share slices"</span>
  </button>
}
