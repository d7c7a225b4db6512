// What's in a tab's storage, and how a test puts a round there.
import json
import test_tabs { BrowserTab, open_blank_tab }
import ../rules/diary { Diary }
import ../rules/entry { Entry }
import ../rules/generator
import ../rules/old_diary { OldDiary }
import ../rules/round { Round }
import ../rules/shelf { Leaf, Shelf }

// All that a tab's browser has saved, by key.
pub fn storage_of(tab: BrowserTab) -> Map<Text, Text> {
  Map.of(tab.stored_keys(:local), key => (key, tab.stored(:local, key) else ""))
}

pub fn clear_storage(tab: BrowserTab) {
  for key in tab.stored_keys(:local) { tab.store(:local, key, none) }
}

fn shelf_in(tab: BrowserTab) -> Shelf {
  var found = Shelf(json.try_decode<OldDiary>(tab.stored(:local, "diary") else "") else OldDiary {})
  for _, text in storage_of(tab) {
    if json.try_decode<Leaf>(text) is some(leaf) { found.put(leaf) }
  }

  found
}

pub fn saved_diary(tab: BrowserTab) -> Diary { shelf_in(tab).diary() }

// The round that was saved last.
pub fn round_in(tab: BrowserTab) -> Round {
  entry = saved_diary(tab).entries.last() else panic("a round is saved")
  entry.replay(generator.make(entry.label))
}

// Saves a round as another tab would, while this one is frozen.
pub fn save_unheard(tab: BrowserTab, entry: Entry) {
  leaf = shelf_in(tab).next_leaf(entry)
  tab.store(:local, leaf.key(), json.encode(leaf), is_heard: false)
}

// Puts these rounds under the retired key "diary", as an earlier version would have.
pub fn save_old_diary(tab: BrowserTab, entries: [Entry]) {
  tab.store(:local, "diary", json.encode(OldDiary { entries }))
}

// Opens a round that's been saved under its own key, with nothing else saved.
pub fn open_saved(entry: Entry) -> BrowserTab {
  tab = open_blank_tab()
  save_unheard(tab, entry)
  tab.visit("/?cheese={entry.label.code()}")
  tab.set_frame_rate(4)
  tab
}
