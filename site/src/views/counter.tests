import test_tabs { BrowserTab, css, open_blank_tab, open_tab, wait }
import ../rules/cut { Cut }
import ../rules/entry { Entry }
import ../rules/space { vector }
import ../testing/pixels { color_on_stage, is_cheese }
import ../testing/player { cut_at, melt, pair_all }
import ../testing/saves { save_old_diary }
import ../testing/words { answer, knife_settings, supply }

with test_tabs

fn choose(tab: BrowserTab, ripeness: Str) {
  tab.click("New cheese")
  tab.click(css(".choice", showing: ripeness))
}

test "a new cheese starts whole, and the one that was left can be gone back to" {
  tab = open_tab("/")
  cut_at(tab, 30)
  cut_at(tab, 70)
  tab.click("Cleo to exit 1")
  tab.click("Cleo")
  choose(tab, "Pungent")
  expect tab.attribute("Cleo", "aria-pressed") == "false"
  expect tab.texts(css(".label")) == ["Pungent No. 1"] and answer(tab) == "-----"
  expect knife_settings(tab) == ["50%", "90°", "0°"]
  if each(true, false) {
    tab.back()
  } else {
    tab.click("New cheese")
    tab.click("Mild No. 1")
  }

  expect answer(tab) == "--1--" and supply(tab) == "4 slices left"
}

test "a cheese that's chosen is the one that its link opens" {
  tab = open_tab("/")
  first_faces = tab.texts(css(".name small"))
  choose(tab, "Mature")
  expect tab.address() == "/?cheese=mature-1"
  friend = open_tab(tab.address(), browser: "friend")
  expect tab.texts(css(".name small")) == friend.texts(css(".name small"))
  expect tab.texts(css(".name small")) != first_faces
}

test "a new cheese isn't caught by the last one's melt" {
  tab = open_tab("/")
  tab.set_frame_rate(4)
  pair_all(tab, [1, 2, 3, 4, 5])
  tab.click("Melt the cheese")
  wait(2s)
  choose(tab, "Mild")
  wait(6s)
  expect tab.is_enabled("Cut a slice")
  expect is_cheese(color_on_stage(tab, vector(940.0, 1000.0, 940.0)))
}

test "a result is copied without its answer, and goes on the record" {
  tab = open_tab("/")
  cut_at(tab, 50)
  pair_all(tab, [5, 1, 2, 3, 4])
  melt(tab)
  tab.click("Challenge a friend")
  copied = tab.copied() else ""
  expect copied.starts_with(
    "Worms in the Cheese, Mild No. 1: I traced 5 of 5 worms with 1 slice. http"
  )
  expect copied.ends_with("/?cheese=mild-1")
  tab.click("Next cheese")
  expect tab.texts(css(".label")) == ["Mild No. 2"]
  tab.click("New cheese")
  expect tab.texts(css(".record"))
    == ["Solved 1 of 1, at best with 1 slice", "None melted yet", "None melted yet"]
}

test "a double click on Next cheese doesn't spend a slice of the new one" {
  tab = open_tab("/")
  pair_all(tab, [1, 2, 3, 4, 5])
  melt(tab)
  box = tab.bounding_box("Next cheese")
  tab.point_at("Next cheese", box.width / 2.0, box.height - 3.0)
  for _ in 0..2 {
    tab.pointer_down()
    tab.pointer_up()
  }

  expect supply(tab) == "6 slices left"
}

fn offered(tab: BrowserTab) -> List<Text> { tab.texts(css(".unfinished button")) }

test "every unfinished round but the one in hand is offered, latest first" {
  set_time_limit(2m)
  tab = open_blank_tab()
  for number in 1..=5 { tab.visit("/?cheese=mild-{number}&slices=50.90.0") }
  tab.click("New cheese")
  expect offered(tab) == ["Mild No. 4", "Mild No. 3", "Mild No. 2", "Mild No. 1"]
  tab.click("Mild No. 1")
  expect supply(tab) == "5 slices left"
  tab.click("Bea to exit 4")
  tab.visit("/?cheese=mild-3")
  tab.click("New cheese")
  expect offered(tab) == ["Mild No. 1", "Mild No. 5", "Mild No. 4", "Mild No. 2"]
}

fn is_in_reach(tab: BrowserTab, target: Str, height: Int) -> Bool {
  dialog_box = tab.bounding_box(css("dialog"))
  (top, bottom) = (max(dialog_box.y, 0.0), min(dialog_box.y + dialog_box.height, F64(height)))
  tab.bounding_boxes(target).all(box => box.y >= top - 1.0 and box.y + box.height <= bottom + 1.0)
}

test "with 40 unfinished rounds, each can be reached, and the other choices stay in sight" {
  set_time_limit(3m)
  (width, height) = each((390, 800), (1366, 640))
  entries = List.filled_by(40, i => Entry {
    label: Label { ripeness: :pungent, number: 9960 + i },
    cuts: [Cut {}],
  })

  tab = open_blank_tab()
  tab.resize(width, height)
  save_old_diary(tab, entries)
  tab.visit("/?cheese=mild-1")
  tab.click("New cheese")
  expect offered(tab) == entries.reversed().map(entry => entry.label.title())
  expect not tab.overflows_horizontally(css("dialog, dialog div"))
  for title in offered(tab) {
    tab.hover(title)
    expect is_in_reach(tab, title, height)
  }

  expect is_in_reach(tab, css(".choice"), height) and is_in_reach(tab, "Keep this one", height)
  tab.click("Pungent No. 9960")
  expect tab.texts(css(".label")) == ["Pungent No. 9960"] and supply(tab) == "4 slices left"
}
