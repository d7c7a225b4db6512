// Keeps the rounds in the browser, where other tabs may be saving theirs. The types, which are all
// in rules/, fit together like this:
//
// - An Entry is the moves of one round.
// - A Leaf is an entry as it's stored under one key, with its place in the order of play.
// - An OldDiary is the entries that earlier versions stored together, under the key "diary".
// - The Shelf is all that's stored, in either way. It picks the leaf that counts for each round.
// - A Change is a move of this tab's that isn't on the shelf yet, as when the storage is full.
// - The Diary is what the page goes by: the shelf's entries, with the changes applied to them.
import json
import storage
import widgets/toasts
import ../rules/change { Change, with_changes }
import ../rules/entry { Entry }
import ../rules/label { Label }
import ../rules/old_diary { OldDiary }
import ../rules/shelf { Leaf, Shelf, key_for, key_prefix }

fn stored_texts() -> Map<Text, Text> {
  keys = Storage.keys(:local).filter(key => key.starts_with(key_prefix))
  Map.of_pairs(keys.filter_map(key => Storage.get(:local, key).map(text => (key, text))))
}

fn leaf_in(key: Str, text: Str) -> Leaf? {
  leaf = try json.try_decode<Leaf>(text)
  if leaf.key() == key { leaf } else { none }
}

fn shelf_of(earlier: OldDiary, texts: Map<Text, Text>) -> Shelf {
  var all = Shelf(earlier)
  for key, text in texts {
    if leaf_in(key, text) is some(leaf) { all.put(leaf) }
  }

  all
}

pub helper saved_rounds(on.outside_change) {
  live earlier = storage.slot("diary", OldDiary {}, on.outside_change: on.outside_change())
  live other_tabs = storage.watch(key_prefix, on.outside_change: on.outside_change())
  var texts = stored_texts()
  var unsaved = List<Change>()

  live stored = shelf_of(@earlier.value, @texts)
  pub live diary = with_changes(@stored.diary(), @unsaved)

  task warn {
    run while not @unsaved.is_empty()
    restart on @unsaved

    text = "Your changes couldn't be saved on this device."
    _ = await toasts.show_with_button(text, "OK", kind: :error, duration: 0s)
  }

  pub fn read_again() {
    @earlier.read_again()
    texts_now = stored_texts()
    if texts_now != @texts { @texts = texts_now }
  }

  // If there's no room, the change waits to be saved with the next.
  pub fn save(change: Change) {
    // A cut takes long enough for another tab to have saved meanwhile.
    read_again()
    @unsaved.push(change)
    for entry in waiting_rounds() {
      is_saved = is_stored(entry) or write(entry)

      // Later rounds wait behind one that doesn't fit, so that they're saved in order.
      if not is_saved { return }
      stop_waiting(entry.label)
    }
  }

  // The entries of the rounds that have unsaved changes, in the order of play.
  fn waiting_rounds() -> List<Entry> {
    labels = Set.of(@unsaved.map(change => change.to.label))
    @diary.entries.filter(entry => labels.has(entry.label))
  }

  // There's nothing to write if a round's changes gave way to another tab's, or undid each other.
  fn is_stored(entry: Entry) -> Bool { entry == @stored.entry_for(entry.label) }

  fn stop_waiting(label: Label) { @unsaved.retain(change => change.to.label != label) }

  // Returns false if there's no room.
  fn write(entry: Entry) -> Bool {
    leaf = @stored.next_leaf(entry)
    (key, text) = (leaf.key(), json.encode(leaf))
    if @texts.get(key) is some(found) and leaf_in(key, found) is none {
      _ = Storage.set(:local, "{key}.unread", found)
    }

    if not Storage.set(:local, key, text) { return false }
    @texts[key] = text

    // Nothing reads the unmelted round again, so its room is given back.
    if entry.replays_as_melted() { _ = Storage.set(:local, key_for(entry.label, false), none) }
    true
  }
}
