import test_tabs { BrowserTab, TestColor, css, open_tab, wait }
import ../draw/camera { Camera, Lens }
import ../draw/colors
import ../draw/holes
import ../draw/look { Look }
import ../rules/cheese { Worm }
import ../rules/generator
import ../rules/label { Label }
import ../rules/round { Round }
import ../rules/space { Vector, place_of, vector }
import ../state/copying { Copier, Refusing }
import ../testing/pixels { at_rest, color_on_plate, color_on_stage, is_cheese, is_like, stage_lens }
import ../testing/player { cut_at, mark, melt, open_on_laptop, pair_all }
import ../testing/rounds { first_cheese, five_levels }
import ../testing/saves { storage_of }
import ../testing/words { supply }

with test_tabs

const after_melt = Camera { turn: 82.0 }

test "the cheese can't be melted until every hole is paired" {
  tab = open_tab("/")
  pair_all(tab, [5, 1, 2, 3])
  expect tab.is_disabled("Melt the cheese")
  tab.click("Ezra to exit 3")
  expect tab.is_disabled("Melt the cheese")
  tab.click("Dot to exit 4")
  expect tab.is_enabled("Melt the cheese")
}

test "a right answer catches every worm" {
  tab = open_tab("/")
  cut_at(tab, 50)
  pair_all(tab, [5, 1, 2, 3, 4])
  melt(tab)
  expect tab.is_visible("Caught, every one!")
  expect tab.is_visible("You traced 5 of 5 worms with 1 slice.")
}

test "two swapped exits are shown beside the true ones" {
  tab = open_tab("/")
  pair_all(tab, [5, 3, 2, 1, 4])
  melt(tab)
  expect tab.is_visible("You traced 3 of 5 worms with 0 slices.")
  expect tab.texts(css(".outcome"))
    == ["Exit 5", "Exit 1, not 3", "Exit 2", "Exit 3, not 1", "Exit 4"]
}

// All that a mild cheese's page says, marks and saves, apart from the cheese's number.
fn all_that_shows(tab: BrowserTab, number: Int) -> List<Text> {
  saved = storage_of(tab).map((key, text) => "{key} {text}").join(" ")
  var found: List<Text> = [
    tab.screen().replace("No. {number}", "").replace("mild-{number}", ""),
    saved.replace(`"number":` + "{number}", "").replace("mild-{number}", ""),
  ]

  for worm in Worm.all {
    for exit in 1..=5 {
      found.push(tab.attribute("{worm.title} to exit {exit}", "class") else "")
    }
  }

  found
}

// Their worms go in by the same faces. This answer is all right for No. 4, and all wrong for No. 6.
test "two cheeses with different answers read alike until they have melted" {
  set_time_limit(2m)
  (right, wrong) = (open_tab("/?cheese=mild-4"), open_tab("/?cheese=mild-6", browser: "other"))
  expect all_that_shows(right, 4) == all_that_shows(wrong, 6)
  for tab in [right, wrong] {
    cut_at(tab, 95)
    mark(tab, "Bea", 1)
  }

  expect all_that_shows(right, 4) == all_that_shows(wrong, 6)
  for tab in [right, wrong] { pair_all(tab, [1, 3, 5, 4, 2]) }
  expect all_that_shows(right, 4) == all_that_shows(wrong, 6)
  for tab in [right, wrong] { melt(tab) }
  expect right.is_visible("Caught, every one!") and wrong.is_visible("They all wriggled away.")
}

// Whether this is the worm's color, in light or in shade.
fn is_skin_of(seen: TestColor, worm: Worm) -> Bool {
  skin = colors.of_worm(worm)
  [0.0, 0.2, 0.4, 0.6].any(share => {
    is_like(seen, skin.mix(colors.cream, share)) or is_like(seen, skin.mix(colors.ink, share))
  })
}

// Places along a worm that no other worm could be covering, and no pin or face.
fn in_plain_view(worm: Worm, lens: Lens) -> List<Vector> {
  tunnels = Worm.all.map(it => first_cheese.tunnel(it))
  pins = tunnels.flat_map(it => [
    place_of(it.entrance.middle()),
    place_of(it.exit.middle()),
    place_of(it.exit.middle()) + lens.bearing.up * 250.0,
  ])
  others =
    Worm.all.filter(it => it != worm).flat_map(it => first_cheese.tunnel(it).bites).map(place_of)
  first_cheese.tunnel(worm).bites.chunks(4).map(bites => place_of(bites[0])).filter(place => {
    pins.all(pin => (lens.project(pin) - lens.project(place)).length() > 24.0)
      and others.all(other => (lens.project(other) - lens.project(place)).length() > 8.0)
  })
}

test "each worm is drawn along its true tunnel, whatever the answer was" {
  tab = open_tab("/")
  pair_all(tab, [1, 2, 3, 4, 5])
  melt(tab)
  for worm in Worm.all {
    tab.click(worm.title)
    places = in_plain_view(worm, stage_lens(tab, camera: after_melt))
    expect places.size >= 3
    for place in places {
      expect is_skin_of(color_on_stage(tab, place, camera: after_melt), worm)
    }
  }
}

test "an exit's pin ends up in its true worm's color" {
  tab = open_tab("/")
  pair_all(tab, [1, 2, 3, 4, 5])
  melt(tab)
  lens = stage_lens(tab, camera: after_melt)
  beside_number = place_of(first_cheese.exit_hole(1).middle())
    + lens.bearing.up * 250.0
    + lens.bearing.right * 50.0
  expect is_like(color_on_stage(tab, beside_number, camera: after_melt), colors.of_worm(:bea))
}

test "an exit picks out its true worm only after the melt" {
  tab = open_tab("/")
  pair_all(tab, [1, 2, 3, 4, 5])
  tab.press("1")
  expect tab.count(css(".chosen")) == 0
  melt(tab)
  tab.press("1")
  expect tab.count(css(".chosen")) == 1 and tab.attribute("Bea", "aria-pressed") == "true"
}

test "the melt puts a wrong mark right" {
  tab = open_tab("/")
  cut_at(tab, 95)
  mark(tab, "Bea", 1)
  place = place_of(first_cheese.tunnel(:ezra).entrance.point_at(50)) + vector(65.0, 0.0, 0.0)
  expect is_like(color_on_plate(tab, place), colors.of_worm(:bea))
  pair_all(tab, [1, 2, 3, 4, 5])
  melt(tab)
  expect is_like(color_on_plate(tab, place), colors.of_worm(:ezra))
  expect tab.is_visible("Opening 1, really Ezra's")
}

test "the cheese melts from the top down, and the answer is fixed while it does" {
  tab = open_tab("/")
  tab.set_frame_rate(4)
  cut_at(tab, 95)
  pair_all(tab, [5, 1, 2, 3, 4])
  tab.click("Melt the cheese")
  wait(1s)
  expect tab.is_visible("Melting…") and tab.count(css(".outcome")) == 0
  expect tab.is_disabled("Alfie to exit 1") and tab.is_visible("Opening 1")
  expect is_cheese(color_on_stage(tab, vector(0.0, 700.0, 0.0)))
  wait(6s)
  expect tab.count(css(".outcome")) == 5
  expect not is_cheese(color_on_stage(tab, vector(0.0, 700.0, 0.0)))
}

test "with less motion, the truth shows at once" {
  tab = open_tab("/")
  tab.set_reduced_motion(true)
  pair_all(tab, [5, 1, 2, 3, 4])
  tab.click("Melt the cheese")
  expect tab.is_visible("Caught, every one!")
}

test "no worm hides a pin, as Dot's head hid exit 3's" {
  set_time_limit(2m)
  tab = open_tab("/?cheese=mild-7")
  pair_all(tab, [1, 5, 3, 2, 4])
  melt(tab)
  (seventh, lens) =
    (generator.make(Label { ripeness: :mild, number: 7 }), stage_lens(tab, camera: after_melt))
  for pin in holes.pins(Round(seventh, 6), lens, Look { ..at_rest, melt: 1.0 }) {
    worm = match pin.name {
      :entrance(entering) => entering
      :exit(exit) => seventh.worm_leaving(exit)
    }

    beside_symbol = pin.head + lens.bearing.right * 52.0
    expect is_like(color_on_stage(tab, beside_symbol, camera: after_melt), colors.of_worm(worm))
  }
}

fn melt_with_two_right() -> BrowserTab {
  tab = open_on_laptop("/?cheese=mild-1")
  pair_all(tab, [5, 1, 3, 4, 2])
  melt(tab)
  tab
}

test "two right pairs get their own headline, and the page says when they've been copied" {
  tab = melt_with_two_right()
  expect tab.is_visible("Slippery customers.")
  expect tab.is_visible("You traced 2 of 5 worms with 0 slices.")
  tab.click("Challenge a friend")
  expect tab.is_visible("Copied your score, and a link to this cheese.")
}

test "the page says when the browser wouldn't copy the challenge" with Copier = Refusing {} {
  tab = melt_with_two_right()
  tab.click("Challenge a friend")
  expect tab.is_visible("This browser wouldn't copy it. Send the page's address instead.")
  expect tab.copied() is none
}

test "a cheese that melted uncut has no slice to show with its worms" {
  tab = melt_with_two_right()
  expect tab.is_disabled("With slice")
  tab.press("f")
  expect tab.attribute("Worms", "aria-pressed") == "true"
}

test "a slice can be shown with the worms once the cheese has gone" {
  tab = open_on_laptop("/?cheese=mild-1&slices=50.90.0")
  pair_all(tab, [1, 5, 2, 3, 4])
  tab.click("Melt the cheese")
  wait(1s)
  expect tab.is_visible("Melting…") and tab.is_disabled("With slice")
  wait(6s)
  expect tab.is_visible("So close!") and tab.attribute("With slice", "aria-pressed") == "false"
  tab.press("f")
  expect tab.attribute("With slice", "aria-pressed") == "true"
}

test "after the last number, Next cheese opens the first that hasn't been played" {
  set_time_limit(2m)
  tab = open_on_laptop("/?cheese=pungent-9999&{five_levels}")
  pair_all(tab, [3, 2, 5, 1, 4])
  melt(tab)
  tab.click("Next cheese")
  expect tab.texts(css(".label")) == ["Pungent No. 1"] and supply(tab) == "5 slices left"
  expect tab.address() == "/?cheese=pungent-1"
}
