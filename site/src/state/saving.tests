import random
import test_tabs { BrowserTab, css, open_blank_tab, open_tab, wait }
import ../rules/cheese { Exit }
import ../rules/cut { Cut }
import ../rules/opening { OvalId }
import ../rules/round { Mark }
import ../testing/player { cut_at, mark, melt, open_on_laptop, pair_all, push_wire }
import ../testing/rounds { sliced_mild_7 }
import ../testing/saves { clear_storage, save_old_diary, save_unheard, saved_diary, storage_of }
import ../testing/words { answer, supply, wires }

with test_tabs

test "a reload keeps the slices, the marks and the pairs" {
  set_time_limit(2m)
  tab = open_tab("/")
  cut_at(tab, 95)
  mark(tab, "Dot", 2)
  tab.reload()
  expect tab.is_visible("Opening 2, marked as Dot's")
  tab.click("Bea to exit 4")
  tab.reload()
  expect answer(tab) == "-4---"
  cut_at(tab, 20)
  tab.reload()
  expect supply(tab) == "4 slices left"
}

test "a reload in the middle of the melt doesn't give a second guess" {
  tab = open_tab("/")
  pair_all(tab, [1, 5, 2, 3, 4])
  tab.click("Melt the cheese")
  tab.reload()
  expect tab.is_visible("You traced 3 of 5 worms with 0 slices.")
}

test "two tabs take turns at one round, and neither undoes the other" {
  set_time_limit(2m)
  (one, two) = (open_tab("/"), open_tab("/"))
  cut_at(one, 30)
  cut_at(two, 70)
  pair_all(one, [5, 1, 2, 3])
  two.click("Ezra to exit 4")
  expect answer(one) == "51234" and supply(one) == "4 slices left"
  melt(one)
  expect two.is_visible("You traced 5 of 5 worms with 2 slices.")
}

test "a diary that can't be read gives a fresh start" {
  tab = open_blank_tab()
  tab.store(:local, "diary", `{"entries":[{"label":7}]}`)
  tab.visit("/")
  cut_at(tab, 50)
  expect supply(tab) == "5 slices left"
  expect tab.stored(:local, "diary") == `{"entries":[{"label":7}]}`
}

test "a round that can't be read gets a fresh start, and costs no other" {
  tab = open_tab("/?cheese=mild-2")
  tab.click("Bea to exit 4")
  damaged = each(`{"entry":{"label":7}}`, storage_of(tab).values()[0])
  tab.store(:local, "diary/unmelted/mild-1", damaged)
  tab.visit("/?cheese=mild-1")
  tab.click("Alfie to exit 1")
  tab.reload()
  expect answer(tab) == "1----" and tab.stored(:local, "diary/unmelted/mild-1.unread") == damaged
  tab.visit("/?cheese=mild-2")
  expect answer(tab) == "-4---"
}

// The page wrote this when the whole diary had one key.
const earlier_diary = `{"entries":[{"label":{"ripeness":"mild","number":1},"cuts":[],"wires":[],`
  + `"marks":[],"pairs":[{"worm":"alfie","exit":5},{"worm":"bea","exit":1},`
  + `{"worm":"cleo","exit":2},{"worm":"dot","exit":3},{"worm":"ezra","exit":4}],"score":5},`
  + `{"label":{"ripeness":"mild","number":9},"pairs":[{"worm":"bea","exit":4}]},`
  + `{"label":{"ripeness":"mild","number":3},"pairs":[{"worm":"dot","exit":2}]},`
  + `{"label":{"ripeness":"mild","number":7},"cuts":[{"turn":0,"tilt":90,"position":80}]}]}`

test "rounds that were saved under one key keep their moves, order and record, and play on" {
  tab = open_blank_tab()
  tab.store(:local, "diary", earlier_diary)
  tab.visit("/")
  expect tab.is_visible("Mild No. 7") and supply(tab) == "5 slices left"
  tab.visit("/?cheese=mild-9")
  tab.click("Cleo to exit 1")
  tab.visit("/")
  expect tab.is_visible("Mild No. 9") and answer(tab) == "-41--"
  tab.click("New cheese")
  expect tab.texts(css(".unfinished button")) == ["Mild No. 7", "Mild No. 3"]
  expect tab.texts(css(".record"))[0] == "Solved 1 of 1, at best with 0 slices"
}

test "a round that was saved under one key keeps its wires, and can be wired and melted" {
  set_time_limit(2m)
  cut = Entry.of(Label { ripeness: :mild, number: 7 }, sliced_mild_7())
  tab = open_blank_tab()
  save_old_diary(tab, [Entry { ..cut, wires: [:hole(:exit(5))] }])
  before = tab.stored(:local, "diary")
  tab.visit("/?cheese=mild-7")
  other = open_tab("/?cheese=mild-7")
  expect wires(tab) == ["From exit 5: slice 1 opening 2."]
  push_wire(tab, "slice 3 opening 4")
  expect wires(tab).size == 2 and wires(other) == wires(tab)
  pair_all(tab, [1, 5, 3, 2, 4])
  melt(tab)
  tab.reload()
  expect tab.is_visible("You traced 5 of 5 worms with 6 slices and 2 wires.")
  expect tab.stored(:local, "diary") == before
}

test "a link adds its slices to a round that was saved under one key, if they fit" {
  set_time_limit(2m)
  tab = open_blank_tab()
  tab.store(:local, "diary", earlier_diary)
  tab.visit("/?cheese=mild-7&slices=56.90.0")
  expect supply(tab) == "5 slices left" and tab.stored_keys(:local) == ["diary"]
  tab.visit("/?cheese=mild-7&slices=80.90.0_68.90.0")
  tab.reload()
  expect supply(tab) == "4 slices left"
}

test "a melt counts though its tab still has the page that saved under one key" {
  tab = open_tab("/")
  tab.click("Bea to exit 4")
  tab.store(:local, "diary", earlier_diary)
  expect tab.is_visible("You traced 5 of 5 worms with 0 slices.")
}

test "a round can be played when nothing can be saved" {
  tab = open_tab("/")
  tab.set_storage_full(true)
  cut_at(tab, 50)
  cut_at(tab, 60)
  expect supply(tab) == "4 slices left"
}

test "the page carries on if its diary is cleared elsewhere" {
  tab = open_tab("/")
  cut_at(tab, 50)
  cut_at(tab, 60)
  clear_storage(tab)
  wait(1s)
  expect supply(tab) == "6 slices left"
}

test "a tab that missed another's melt can't undo it" {
  tab = open_tab("/")
  pair_all(tab, [1, 5, 2, 3, 4])
  elsewhere = Entry { ..saved_diary(tab).entries[0], score: 3 }
  save_unheard(tab, elsewhere)
  tab.click("Alfie to exit 5")
  tab.reload()
  expect tab.is_visible("You traced 3 of 5 worms with 0 slices.")
}

fn melted_but_not_saved() -> BrowserTab {
  tab = open_tab("/")
  pair_all(tab, [1, 5, 2, 3, 4])
  tab.set_storage_full(true)
  melt(tab)
  tab.set_storage_full(false)
  tab
}

test "a melt that couldn't be saved is saved with the next move" {
  tab = melted_but_not_saved()
  tab.click("Next cheese")
  tab.click("Bea to exit 4")
  tab.back()
  expect tab.is_visible("You traced 3 of 5 worms with 0 slices.")
  tab.reload()
  expect tab.is_visible("You traced 3 of 5 worms with 0 slices.")
}

test "a melt that couldn't be saved isn't undone by another tab's move" {
  tab = melted_but_not_saved()
  open_tab("/?cheese=mild-2").click("Bea to exit 4")
  wait(1s)
  expect tab.is_visible("You traced 3 of 5 worms with 0 slices.")
}

test "a tab whose last save failed can't undo a melt that it missed" {
  tab = open_tab("/")
  pair_all(tab, [1, 5, 2, 3, 4])
  elsewhere = Entry { ..saved_diary(tab).entries[0], score: 3 }
  tab.set_storage_full(true)
  cut_at(tab, 50)
  tab.set_storage_full(false)
  save_unheard(tab, elsewhere)
  tab.click("Alfie to exit 5")
  tab.reload()
  expect tab.is_visible("You traced 3 of 5 worms with 0 slices.")
}

test "a tab that missed a round of another cheese doesn't lose it" {
  tab = open_tab("/")
  other = Entry { label: Label { ripeness: :mature, number: 7 }, cuts: [Cut {}] }
  save_unheard(tab, other)
  tab.click("Bea to exit 4")
  tab.visit("/?cheese=mature-7")
  expect supply(tab) == "4 slices left"
}

test "saving starts again once there's room, even if another tab saved first" {
  set_time_limit(2m)
  tab = open_tab("/")
  tab.set_storage_full(true)
  cut_at(tab, 50)
  tab.set_storage_full(false)
  open_tab("/?cheese=mild-2").click("Bea to exit 4")
  cut_at(tab, 60)
  cut_at(tab, 70)
  tab.reload()
  expect supply(tab) == "3 slices left"
}

fn exit_in_storage(tab: BrowserTab, number: Int) -> Exit? {
  saved_diary(tab).entry_for(Label { ripeness: :mild, number }).pairs.first()?.exit
}

// Three tabs each play a cheese of their own, while the room in the storage comes and goes.
test "a move is saved just when there's room for it, and no tab loses a move" {
  set_time_limit(2m)
  tabs = List.filled_by(3, i => open_tab("/?cheese=mild-{i + 1}"))
  var rng = random.new(each(1, 2))
  var played: List<Exit?> = [none, none, none], kept: List<Exit?> = [none, none, none]
  for _ in 0..25 {
    (mover, has_room) = (rng.below(3), rng.below(3) > 0)
    exit: Exit = (played[mover] else 0) % 5 + 1
    tabs[mover].set_storage_full(not has_room)
    tabs[mover].click("Alfie to exit {exit}")
    played[mover] = exit
    if has_room { kept[mover] = exit }

    expect List.filled_by(3, i => exit_in_storage(tabs[mover], i + 1)) == kept
    expect tabs[mover].is_visible("Your changes couldn't be saved on this device.") != has_room
    for i, tab in tabs {
      expect tab.texts(css(".exit[aria-pressed=true]")).first() == played[i].map(it => "{it}")
    }
  }
}

test "a tab whose last save failed still shows another tab's melt" {
  set_time_limit(2m)
  (one, two) = (open_tab("/"), open_tab("/"))
  pair_all(one, [1, 5, 2, 3, 4])
  one.set_storage_full(true)
  cut_at(one, 50)
  one.set_storage_full(false)
  melt(two)
  expect one.is_visible("You traced 3 of 5 worms with 0 slices.")
}

test "a melt that couldn't be saved outlasts another tab's move in the same round" {
  tab = melted_but_not_saved()
  other = open_tab("/")
  other.click("Alfie to exit 5")
  expect tab.is_visible("You traced 3 of 5 worms with 0 slices.")
  tab.click("Next cheese")
  tab.click("Bea to exit 4")
  expect other.is_visible("You traced 3 of 5 worms with 0 slices.")
}

test "a move that couldn't be saved gives way to another tab's in the same round" {
  (one, two) = (open_tab("/"), open_tab("/"))
  one.set_storage_full(true)
  one.click("Alfie to exit 1")
  one.set_storage_full(false)
  two.click("Bea to exit 2")
  one.click("Cleo to exit 3")
  expect answer(one) == "-23--" and answer(two) == "-23--"
}

test "a round can be played on though some of its saved moves couldn't be made" {
  whole = Entry { label: Label { ripeness: :mild, number: 1 }, cuts: [Cut {}] }
  damaged = each(
    Entry { ..whole, cuts: [Cut {}, Cut {}] },
    Entry { ..whole, marks: [Mark { id: OvalId { slice: 0, oval: 99 }, worm: :bea }] },
    Entry { ..whole, score: 5 },
  )

  tab = open_blank_tab()
  save_old_diary(tab, [damaged])
  tab.visit("/")
  pair_all(tab, [2, 1])
  tab.reload()
  expect answer(tab) == "21---" and supply(tab) == "5 slices left"
}

// The page writes this today, and has to go on reading it.
const saved_round = `{"entry":{"label":{"ripeness":"mild","number":7},`
  + `"cuts":[{"turn":0,"tilt":90,"position":80}],"wires":[],`
  + `"marks":[{"id":{"slice":0,"oval":1},"worm":"bea"}],"pairs":[{"worm":"bea","exit":5}]},`
  + `"order":3}`

test "a round that's saved under its own key opens when the address names no cheese" {
  tab = open_blank_tab()
  tab.resize(1366, 768)
  tab.store(:local, "diary/unmelted/mild-7", saved_round)
  tab.visit("/")
  expect tab.texts(css(".label")) == ["Mild No. 7"] and supply(tab) == "5 slices left"
  expect tab.is_visible("1 of 5 paired") and answer(tab) == "-5---"
  expect tab.is_visible("Opening 2, marked as Bea's")
}

test "the warning of full storage comes back with each move, and goes once there's room" {
  warning = "Your changes couldn't be saved on this device."
  tab = open_on_laptop("/?cheese=mild-1")
  tab.set_storage_full(true)
  tab.click("Bea to exit 4")
  expect tab.is_visible(warning)
  tab.click("OK")
  expect not tab.is_visible(warning)
  tab.click("Cleo to exit 1")
  expect tab.is_visible(warning)
  tab.set_storage_full(false)
  tab.click("Dot to exit 2")
  expect not tab.is_visible(warning)
  tab.reload()
  expect tab.is_visible("3 of 5 paired") and answer(tab) == "-412-"
}
