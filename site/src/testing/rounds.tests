// The particular cheeses and rounds that tests play.
import test_tabs { BrowserTab }
import ../rules/cheese { Worm }
import ../rules/cut { Position }
import ../rules/entry { Entry }
import ../rules/generator
import ../rules/label { Label }
import ../rules/round { Round }
import ../rules/samples { level_cuts }
import ../rules/space { Vector, place_of }
import ./saves { open_saved }

// Mild No. 1, which the page opens on. Its true exits are 5, 1, 2, 3 and 4.
pub const first_cheese = generator.make(Label { ripeness: :mild, number: 1 })

// Where its tunnels pass through a height. This goes by the bites, and not by a Slice.
pub fn crossings(height: Int) -> List<Vector> {
  bites = Worm.all.flat_map(worm => first_cheese.tunnel(worm).bites)
  bites.filter(bite => (bite.y - height).abs() <= 12 and bite.depth() > 200).map(place_of)
}

// A link to Mild No. 7, with the first three of its six levels.
pub const three_slices = "/?cheese=mild-7&slices=80.90.0_68.90.0_56.90.0"

// A link's slices that use up a mature or a pungent cheese's.
pub const five_levels = "slices=80.90.0_65.90.0_50.90.0_35.90.0_20.90.0"

// Opens a cheese that was saved with these level slices, which is quicker than cutting them.
pub fn open_cut(code: Str, positions: [Position]) -> BrowserTab {
  label = Label.parse(code) else panic("it's a label")
  open_saved(Entry { label, cuts: level_cuts(positions) })
}

const six_levels: List<Position> = [80, 68, 56, 44, 32, 20]

// Mild No. 7 with all its slices cut, where wires are tried. Its true exits are 1, 5, 3, 2 and 4.
pub fn sliced_mild_7() -> Round {
  label = Label { ripeness: :mild, number: 7 }
  Entry { label, cuts: level_cuts(six_levels) }.replay(generator.make(label))
}

pub fn open_sliced_mild_7() -> BrowserTab { open_cut("mild-7", six_levels) }

// Pungent No. 9999, with a wire from each of its 35 openings.
pub fn open_fully_wired() -> BrowserTab {
  label = Label { ripeness: :pungent, number: 9999 }
  cut = Entry { label, cuts: level_cuts([80, 65, 50, 35, 20]) }
  open_saved(Entry { ..cut, wires: cut.replay(generator.make(label)).openings() })
}
