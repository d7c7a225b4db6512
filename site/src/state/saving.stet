// Keeps the diary in the browser, where other tabs may be saving theirs.
import json
import storage
import widgets/toasts
import ../rules/change { Change, with_changes }
import ../rules/diary { Diary }
import ../rules/entry { Entry }
import ../rules/shelf { Leaf, Shelf, key_for, key_prefix }

fn stored_texts() -> Map<Text, Text> {
  keys = Storage.keys(:local).filter(key => key.starts_with(key_prefix))
  Map.of_pairs(keys.filter_map(key => Storage.get(:local, key).map(text => (key, text))))
}

fn leaf_in(key: Str, text: Str) -> Leaf? {
  leaf = try json.try_decode<Leaf>(text)
  if leaf.key() == key { leaf } else { none }
}

fn shelf_of(earlier: Diary, texts: Map<Text, Text>) -> Shelf {
  var all = Shelf(earlier)
  for key, text in texts {
    if leaf_in(key, text) is some(leaf) { all.put(leaf) }
  }

  all
}

pub helper saved_rounds(on.outside_change) {
  // The whole diary was once saved under this key, which is now only read.
  live earlier = storage.slot("diary", Diary {}, on.outside_change: on.outside_change())
  live other_tabs = storage.watch(key_prefix, on.outside_change: on.outside_change())
  var texts = stored_texts()
  var unsaved = List<Change>()

  live stored = shelf_of(@earlier.value, @texts)
  pub live diary = with_changes(@stored.diary(), @unsaved)

  task warn {
    run while not @unsaved.is_empty()
    restart on @unsaved

    text = "Your changes couldn't be saved on this device."
    _ = await toasts.show_with_button(text, "OK", kind: :error, duration: 0s)
  }

  pub fn read_again() {
    @earlier.read_again()
    texts_now = stored_texts()
    if texts_now != @texts { @texts = texts_now }
  }

  // If there's no room, the change waits to be saved with the next.
  pub fn save(change: Change) {
    // A cut takes long enough for another tab to have saved meanwhile.
    read_again()
    @unsaved.push(change)
    waiting = Set.of(@unsaved.map(it => it.to.label))
    for entry in @diary.entries.filter(entry => waiting.has(entry.label)) {
      if entry != @stored.entry_for(entry.label) and not write(entry) { return }
      @unsaved.retain(it => it.to.label != entry.label)
    }
  }

  // Returns false if there's no room.
  fn write(entry: Entry) -> Bool {
    leaf = @stored.next_leaf(entry)
    (key, text) = (leaf.key(), json.encode(leaf))
    if @texts.get(key) is some(found) and leaf_in(key, found) is none {
      _ = Storage.set(:local, "{key}.unread", found)
    }

    if not Storage.set(:local, key, text) { return false }
    @texts[key] = text

    // Nothing reads the unmelted round again, so its room is given back.
    if entry.replays_as_melted() { _ = Storage.set(:local, key_for(entry.label, false), none) }
    true
  }
}
