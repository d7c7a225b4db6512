// Tabs that save at the same instant. A browser gives each tab a copy of the storage, and passes
// on its writes a moment later. Here each tab has a browser to itself, and the test passes them on.
import random
import test_tabs { BrowserTab, css, open_blank_tab }
import ../testing/player { pair_all }
import ../testing/saves { storage_of }
import ../testing/words { answer }

with test_tabs

// A key that a tab has set, or removed.
data Write { key: Text, text: Text? }

// Gives what a tab writes while it takes these steps.
fn writes_of(tab: BrowserTab, steps: fn()) -> List<Write> {
  before = storage_of(tab)
  steps()
  after = storage_of(tab)
  keys = Set.of(after.keys() + before.keys()).keys()
  keys
    .filter(key => before.get(key) != after.get(key))
    .map(key => Write { key, text: after.get(key) })
}

// Every tab ends up with the last text that was written under each key.
fn pass_on(writes: [Write], tabs: [BrowserTab]) {
  for (key, text) in Map.of(writes, write => (write.key, write.text)).into_list() {
    for tab in tabs { tab.store(:local, key, text) }
  }
}

fn two_tabs() -> [BrowserTab; 2] {
  [open_blank_tab(browser: "one"), open_blank_tab(browser: "two")]
}

fn slices(tab: BrowserTab) -> Int { tab.count(css("[role=tab]")) }

const mature_link = "/?cheese=mature-42&slices=50.90.0_50.0.0_50.0.90_70.90.0_30.90.0"

test "two links that are opened together both keep their slices" {
  set_time_limit(2m)
  [one, two] = two_tabs()
  first = writes_of(one, () => one.visit(mature_link))
  second = writes_of(two, () => two.visit("/?cheese=mild-7&slices=80.90.0_68.90.0_56.90.0"))
  pass_on(each(first + second, second + first), [one, two])
  expect (slices(one), slices(two)) == (5, 3)
  for tab in [one, two] { tab.reload() }
  expect (slices(one), slices(two)) == (5, 3)
}

test "a link that's loading doesn't undo a melt, of another cheese or its own" {
  set_time_limit(2m)
  [one, two] = two_tabs()
  one.visit("/?cheese=mild-1")
  pass_on(writes_of(one, () => pair_all(one, [1, 5, 2, 3, 4])), [two])
  link = each(mature_link, "/?cheese=mild-1&slices=50.90.0_70.90.0_30.90.0_50.0.0_50.0.90")
  melt = writes_of(one, () => one.click("Melt the cheese"))
  cuts = writes_of(two, () => two.visit(link))
  pass_on(each(melt + cuts, cuts + melt), [one, two])
  for tab in [one, two] { tab.reload() }
  result = "You traced 3 of 5 worms with 0 slices."
  expect one.is_visible(result)
  expect if link == mature_link { slices(two) == 5 } else { two.is_visible(result) }
}

type Deed = cut | link | pair | melt

fn perform(tab: BrowserTab, deed: Deed, number: Int) {
  match deed {
    :cut => tab.click("Cut a slice")
    :link => tab.visit("/?cheese=mild-{number}&slices=20.90.0_70.90.0")
    :pair => tab.click("Alfie to exit 3")
    :melt => tab.click("Melt the cheese")
  }
}

data Seen { slices: Int, answer: Text, result: List<Text> }

fn seen_in(tab: BrowserTab) -> Seen {
  Seen { slices: slices(tab), answer: answer(tab), result: tab.texts(css(".result p")) }
}

// At each instant, three tabs each make any move in either of two fresh rounds.
test "a round ends up as a tab that moved in it left it, and melted if any did" {
  set_time_limit(4m)
  var rng = random.new(each(1, 2))
  tabs = ["one", "two", "three"].map(browser => open_blank_tab(browser: browser))
  var allowed = Map<Int, List<Seen>>()
  for instant in 0..5 {
    numbers = tabs.map(_ => 2 * instant + 1 + rng.below(2))
    for number in Set.of(numbers) {
      tabs[0].visit("/?cheese=mild-{number}")
      pass_on(writes_of(tabs[0], () => pair_all(tabs[0], [1, 2, 3, 4, 5])), tabs)
    }

    var writes = List<Write>()
    for i, tab in tabs {
      tab.visit("/?cheese=mild-{numbers[i]}")
      deed = Deed.all[rng.below(Deed.all.size)]
      writes += writes_of(tab, () => perform(tab, deed, numbers[i]))
      tab.reload()
      allowed.get_or_insert(numbers[i], []).push(seen_in(tab))
    }

    rng.shuffle(edit writes)
    pass_on(writes, tabs)
  }

  for number, outcomes in allowed {
    tabs[0].visit("/?cheese=mild-{number}")
    seen = seen_in(tabs[0])
    expect outcomes.has(seen)
    expect outcomes.all(outcome => outcome.result.is_empty()) == seen.result.is_empty()
  }
}
