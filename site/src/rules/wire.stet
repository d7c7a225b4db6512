// What a wire tells the player. It holds only the names of openings, so it can't give away more.
import ./opening { Opening, OvalId }

pub data Wire { from: Opening, finds: List<Opening> }

pub fn Wire.openings(self) -> List<Opening> { [@from] + @finds }

pub fn Wire.ovals(self) -> List<OvalId> {
  @openings().filter_map(opening => if opening is :oval(id) { some(id) } else { none })
}

pub fn Wire.sentence(self) -> Text {
  "From {@from.title()}: {@finds.map(find => find.title()).join(", ")}."
}
