// Links and saved rounds hold only a label, so they'd be spoiled if its cheese changed. The tests
// and slow/every_cheese.stet use this to notice that. The page doesn't use it.
import crc { crc32 }
import ./cheese { Cheese, Worm }

// A checksum of every exit's number and every bite, which carries on from an earlier one.
pub fn fingerprint(cheese: Cheese, earlier: u32 = 0) -> u32 {
  var text = ""
  for worm in Worm.all {
    text.add("{worm.letter}{cheese.exit_of(worm)}:")
    for bite in cheese.tunnel(worm).bites { text.add("{bite.x},{bite.y},{bite.z};") }
  }

  crc32(earlier, text)
}
