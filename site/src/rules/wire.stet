// What a wire tells the player. It holds only the names of openings, so it can't give away more.
import ./opening { Opening }

pub data Wire { from: Opening, finds: List<Opening> }

pub fn Wire.sentence(self) -> Text {
  "From {@from.title()}: {@finds.map(find => find.title()).join(", ")}."
}
