// Opens the cheese and the slices that the address names, and says if it couldn't.
import router
import widgets/toasts
import ../rules/label { Label }
import ../rules/link { Fit }
import ./address
import ./game

task follow_address {
  restart on router.url

  slices = address.slices_code()
  if address.named_cheese() is some(named) {
    open(named, slices else "")
    if slices is none { return }
  } else if address.cheese_code() is not none or (slices else "") != "" {
    toasts.show("That link doesn't name a cheese, so here's {game.label.title()}.")
  }

  address.make_plain(game.label)
}

fn open(label: Label, slices: Str) {
  cuts = link.read_cuts(slices, label.ripeness.slices) else {
    game.open(label, [])
    return warn("That link's slices couldn't be read.")
  }

  game.open(label, cuts)
  if not cuts.is_empty() { explain(link.fit(cuts, game.round)) }
}

fn explain(fit: Fit) {
  match fit {
    :fits => {}
    :more_slices => toasts.show("You have that link's slices already, and your later ones too.")
    :other_slices => warn("You've cut this cheese differently, so that link's slices weren't used.")
    :melted => warn("You've melted this cheese already, so that link's slices weren't used.")
  }
}

// It stays up for longer than most, since the player has only just arrived.
fn warn(text: Str) { toasts.show(text, kind: :warning, duration: 15s) }
