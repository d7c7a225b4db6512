// The round that's being played.
import ../rules/dairy
import ../rules/label { Label }
import ../rules/round { Round }

pub var label = Label { ripeness: :mild, number: 1 }
pub var round = Round(dairy.make(@label), @label.ripeness.slices)
