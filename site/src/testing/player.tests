// What the page tests do as a player.
import test_tabs { BrowserTab, open_blank_tab, wait }
import vectors { vec2 }
import ../rules/cheese { Worm }
import ../rules/outline { Spot }
import ../rules/space { Vector }
import ./pixels { plate, spot_on_plate, stage, stage_lens }

// Opens an address with nothing saved, at 1366 by 768.
pub fn open_on_laptop(address: Str) -> BrowserTab {
  tab = open_blank_tab()
  tab.resize(1366, 768)
  tab.visit(address)
  tab.set_frame_rate(4)
  tab
}

pub fn cut_at(tab: BrowserTab, position: Int) {
  tab.type("Slide", "{position}")
  tab.click("Cut a slice")
  wait(1s)
}

pub fn drag(tab: BrowserTab, from: Spot, travel: Spot) {
  tab.point_at(stage, from.x, from.y)
  tab.pointer_down()
  tab.point_at(stage, from.x + travel.x, from.y + travel.y)
  tab.pointer_up()
}

pub fn click_stage(tab: BrowserTab, place: Vector) {
  drag(tab, stage_lens(tab).project(place), vec2(0.0, 0.0))
}

pub fn click_plate(tab: BrowserTab, place: Vector) {
  click_plate_at(tab, spot_on_plate(tab, place))
}

pub fn click_plate_at(tab: BrowserTab, spot: Spot) {
  tab.point_at(plate, spot.x, spot.y)
  tab.pointer_down()
  tab.pointer_up()
}

// Chooses a worm, and marks an opening of the flat slice as that worm's.
pub fn mark(tab: BrowserTab, worm: Str, opening: Int) {
  tab.click(worm)
  tab.press_in("Opening {opening}", "enter")
}

pub fn push_wire(tab: BrowserTab, from: Str) {
  tab.type("Opening to wire", from)
  tab.click("Push the wire")
}

// Gives these exits to the worms, from Alfie on.
pub fn pair_all(tab: BrowserTab, exits: [Int]) {
  for i, exit in exits { tab.click("{Worm.all[i].title} to exit {exit}") }
}

pub fn melt(tab: BrowserTab) {
  tab.set_frame_rate(4)
  tab.click("Melt the cheese")
  wait(7s)
}
