import ./cut { Cut }
import ./generator
import ./label { Label }
import ./samples { five_shafts, level_cuts, oval }
import ./slice { Slice, dealt_again, dug_backward, surrounds }
import ./space { nearest_point, place_of }

fn surveyed(cheese: Cheese, cuts: [Cut]) -> Survey {
  Survey.of(cheese, cuts.map(cut => Slice.of(cheese, cut)))
}

fn survey_of(code: Str, cuts: [Cut]) -> Survey {
  surveyed(generator.make(Label.parse(code) else panic("it's a label")), cuts)
}

fn Survey.finds(self, from: Opening) -> List<Opening> {
  @wire_from(from)?.finds else panic("the opening is there")
}

fn Survey.says(self, from: Opening) -> Text { Wire { from, finds: @finds(from) }.sentence() }

test "a wire stops at the next opening each way" {
  survey = survey_of("mild-7", level_cuts([80, 68, 56, 44, 32, 20]))
  expect survey.says(oval(3, 4)) == "From slice 3 opening 4: exit 1, slice 2 opening 3."
  expect survey.says(oval(5, 4)) == "From slice 5 opening 4: slice 4 opening 3, slice 4 opening 4."
  expect survey.says(:hole(:exit(5))) == "From exit 5: slice 1 opening 2."
  expect survey.says(oval(2, 4)) == "From slice 2 opening 4: hole A, slice 2 opening 3."
  expect survey.wire_from(oval(1, 3)) is none and survey.wire_from(oval(7, 1)) is none
}

test "a wire finds the slices that cross inside its passage" {
  upright: List<Cut> = [Cut { tilt: 0 }, Cut { turn: 90, tilt: 0 }]
  survey = survey_of("mature-42", level_cuts([50]) + upright + level_cuts([70, 30]))
  expect survey.says(oval(2, 4))
    == "From slice 2 opening 4: slice 1 opening 5, slice 4 opening 4, slice 5 opening 4."
  expect survey.says(oval(1, 5)) == "From slice 1 opening 5: slice 2 opening 4."
  expect survey.says(:hole(:entrance(:dot))) == "From hole D: slice 5 opening 1."
}

test "a wire goes right through a tunnel that every slice missed" {
  survey = survey_of("mild-1", level_cuts([5, 6, 7, 8, 9, 10]))
  expect survey.says(:hole(:entrance(:alfie))) == "From hole A: exit 5."
}

// One tunnel, with an oval in each slice.
fn one_tunnel(ovals: [List<Size>]) -> Survey {
  var survey = surveyed(five_shafts(), [])
  for i, bites in ovals {
    survey.passages[oval(i + 1, 1)] = Passage { worm: :alfie, bites }
  }

  survey
}

test "two ovals that end together are tied at a stop, and don't stop each other's wires" {
  survey = one_tunnel([[10, 11, 12], [11, 12]])
  expect survey.finds(:hole(:exit(3))) == [oval(1, 1), oval(2, 1)]
  expect survey.finds(oval(1, 1)) == [:hole(:entrance(:alfie)), :hole(:exit(3)), oval(2, 1)]
  expect survey.finds(oval(2, 1)) == [:hole(:exit(3)), oval(1, 1)]
}

test "a wire runs on from each of an oval's passages" {
  survey = one_tunnel([[10, 20], [12], [15], [18], [30]])
  expect survey.finds(oval(1, 1)) == [:hole(:entrance(:alfie)), oval(2, 1), oval(4, 1), oval(5, 1)]
}

// The plain way to push a wire, which is a bite at a time.
fn felt_by_hand(survey: Survey, from: Opening) -> Set<Opening> {
  filled = survey.passages[from]
  var felt = Set<Opening>()
  for start in filled.bites {
    for step in [-1, 1] {
      var at: Int = start
      while 0 <= at < 400 {
        here = survey.passages.keys().filter(other => {
          passage = survey.passages[other]
          other != from and passage.worm == filled.worm and passage.bites.has(at)
        })

        for other in here { felt.add(other) }
        if at != start and (not here.is_empty() or filled.bites.has(at)) { break }
        at += step
      }
    }
  }

  felt
}

fn place_in_list(opening: Opening) -> (Int, Int, Int) {
  match opening {
    :hole(:entrance(_)) => (0, 0, 0)
    :hole(:exit(_)) => (1, 0, 0)
    :oval(id) => (2, id.slice, id.oval)
  }
}

test "a wire lists, in order, what one that's pushed by hand feels" (label: Label, cuts: [Cut; 4]) {
  cheese = generator.make(label)
  survey = surveyed(cheese, cuts)
  for from, _ in survey.passages {
    expect survey.finds(from) == felt_by_hand(survey, from).keys().sorted_by(place_in_list)
  }
}

test "following wires from an entrance reaches its tunnel's openings, and no others" (
  label: Label,
  cuts: [Cut; 5],
) {
  cheese = generator.make(label)
  (survey, slices) = (surveyed(cheese, cuts), cuts.map(cut => Slice.of(cheese, cut)))
  for worm in Worm.all {
    var reached: List<Opening> = [:hole(:entrance(worm))], done = 0
    while done < reached.size {
      reached += survey.finds(reached[done]).filter(find => not reached.has(find))
      done += 1
    }

    var own: List<Opening> = [:hole(:entrance(worm)), :hole(:exit(cheese.exit_of(worm)))]
    for i, cut_slice in slices {
      for j, it in cut_slice.ovals {
        if cheese.worm_nearest(nearest_point(it.edge[0])) == worm { own.push(oval(i + 1, j + 1)) }
      }
    }

    expect reached.sorted_by(place_in_list) == own
  }
}

test "a bite is laid open by the one oval that it's in, if the knife goes through it" (
  label: Label,
  cut: Cut,
) {
  cheese = generator.make(label)
  (ovals, passages) = (Slice.of(cheese, cut).ovals, slice.passages(cheese, Slice.of(cheese, cut)))
  plane = cut.plane()
  for worm in Worm.all {
    for at, bite in cheese.tunnel(worm).bites {
      (height, foot) = (plane.height_of(place_of(bite)).abs(), plane.foot_of(place_of(bite)))
      for i, passage in passages {
        is_open = passage.worm == worm and passage.bites.has(at)
        if height > 97.0 { expect not is_open }
        if height < 95.0 and foot.max_abs_component() < 990.0 {
          expect is_open == surrounds(ovals[i], foot, plane.normal)
        }
      }
    }
  }
}

// What each oval's wire finds, with each opening given by its place, since its name may differ.
fn joined_places(cheese: Cheese, cuts: [Cut]) -> List<List<Int>> {
  (survey, slices) = (surveyed(cheese, cuts), cuts.map(cut => Slice.of(cheese, cut)))
  survey.passages.keys()
    .flat_map(from => survey.finds(from).map(find => {
      [from, find].flat_map(opening => {
        point = match opening {
          :hole(:entrance(worm)) => cheese.tunnel(worm).entrance.middle()
          :hole(:exit(exit)) => cheese.exit_hole(exit).middle()
          :oval(id) => nearest_point(slices[id.slice].ovals[id.oval].middle)
        }

        [Int(point.x), point.y, point.z]
      })
    }))
    .sorted()
}

test "wires join the same places whoever dug the tunnels, and whichever way" (
  label: Label,
  cuts: [Cut; 2],
  seed: u32,
) {
  cheese = generator.make(label)

  // Bites are most often tied in a slice that's square to the cube.
  all = level_cuts([cuts[0].position]) + cuts
  expect joined_places(dealt_again(dug_backward(cheese), seed), all) == joined_places(cheese, all)
}
