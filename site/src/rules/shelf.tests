import ./cheese { Worm }
import ./cut { Cut }
import ./entry { Pair }

type Few = Int where 1 <= it <= 4

// A round's number, how many slices it has, and whether it has melted.
type Sketch = (Few, Few, Bool)

fn entry_of(sketch: Sketch) -> Entry {
  Entry {
    label: Label { ripeness: :mild, number: sketch.0 },
    cuts: List.filled_by(sketch.1, i => Cut { position: 10 + i }),
    pairs: Worm.all.map(worm => Pair { worm, exit: Int(worm) + 1 }),
    score: if sketch.2 { some(3) } else { none },
  }
}

test "a shelf lists its rounds as one diary would, with the latest last" (
  earlier: List<Sketch>,
  later: List<Sketch>,
) {
  var plain = Diary {}
  for sketch in earlier { plain.write(entry_of(sketch)) }
  var kept = Shelf(OldDiary { entries: plain.entries })
  for entry in later.map(entry_of) {
    kept.put(kept.next_leaf(entry))
    if entry.score is not none or plain.entry_for(entry.label).score is none { plain.write(entry) }
  }

  expect kept.diary() == plain
}
