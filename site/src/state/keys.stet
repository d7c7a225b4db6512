// The keyboard's shortcuts.
import widgets/shortcuts { Command }
import ../rules/cheese { Exit, Worm, worm_count }
import ./effects
import ./game
import ./taps

pub type Shortcut = slice | slide(Int) | see_through | follow(Worm) | give(Exit)

// The help lists these, and sums up the letters and numbers in a sentence.
pub live listed: List<Command<Shortcut>> = [
  Command { id: :slice, label: "Cut a slice", keys: "s" },
  Command { id: :slide(-5), label: "Slide the knife back", keys: "j" },
  Command { id: :slide(5), label: "Slide the knife on", keys: "k" },
  Command { id: :see_through, label: "Switch between solid and frame", keys: "f" },
]

live all = @listed + Worm.all.map(follow) + List.filled_by(worm_count, i => give(i + 1))

var listener = shortcuts.Listener()

fn follow(worm: Worm) -> Command<Shortcut> {
  Command { id: :follow(worm), label: "Follow {worm.title}", keys: worm.letter.lower_ascii() }
}

fn give(exit: Exit) -> Command<Shortcut> {
  Command { id: :give(exit), label: "Choose exit {exit}", keys: "{exit}" }
}

pub fn press(event: KeyEvent) {
  shortcut = @listener.press(event, @all) else return

  // A held key would keep undoing itself.
  if event.repeat and shortcut is not :slide(_) { return }
  match shortcut {
    :slice => game.slice()
    :slide(notches) => if game.has_knife { game.place_knife(game.knife.slid_by(notches)) }
    :see_through => if game.can_see_through { effects.make_solid(not effects.is_solid) }
    :follow(worm) => taps.tap(:hole(:entrance(worm)))
    :give(exit) => taps.tap(:hole(:exit(exit)))
  }
}
