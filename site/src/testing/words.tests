// What the page says, as the tests read it back.
import test_tabs { BrowserTab, css }
import ../rules/cheese { Worm }

// How many slices are left, as in "3 slices left".
pub fn supply(tab: BrowserTab) -> Text { tab.texts(css(".supply")).join("") }

// The settings of Slide, Tilt and Turn.
pub fn knife_settings(tab: BrowserTab) -> List<Text> { tab.texts(css(".setting")) }

// The exit that each worm has been given, with a dash for none.
pub fn answer(tab: BrowserTab) -> Text {
  Worm.all
    .map(worm => tab.texts(css(".worm-{worm.name} .exit[aria-pressed=true]")).first() else "-")
    .join("")
}

pub fn wires(tab: BrowserTab) -> List<Text> { tab.texts(css(".pushed li")) }

// How many openings each slice has.
pub fn openings(tab: BrowserTab) -> List<Int> {
  List.filled_by(tab.count(css("[role=tab]")), i => {
    tab.click("Slice {i + 1}")
    tab.count(css(".oval"))
  })
}

// Each toast ends with the cross that dismisses it.
pub fn notices(tab: BrowserTab) -> List<Text> {
  tab.texts(css(".toasts [data-kind]")).map(text => Text(text.trim_suffix(" ×")))
}
