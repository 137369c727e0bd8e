// Saves that have an entry for each puzzle. A browser has no lock on its storage, so a tab that
// saved them all as one text could erase what another had just saved. Here each entry has a storage
// key of its own, and a tab writes only those that it has changed.
import json { Json }
import storage
import widgets/toasts

pub type Book = games | scores | homemade

// The entries that there was no room for. Each is tried again at its book's next save.
var unsaved = Set<(Book, Text)>()

task warn {
  run while not @unsaved.is_empty()

  warning = "Your changes couldn't be saved on this device."
  _ = await toasts.show_with_button(warning, "OK", kind: :error, duration: 0s)
}

// An entry that can't be read is taken for `blank`.
pub helper ledger<T: Json + Copy + Owned>(book: Book, blank: T, on.outside_change) {
  // What the browser held when this tab last looked.
  var texts = texts_in(book)

  pub var entries = Map.of(@texts.keys(), key => (key, json.try_decode<T>(@texts[key]) else blank))

  live other_tabs = storage.watch(storage_key(book, ""), on.outside_change: hear_other_tabs())

  fn hear_other_tabs() {
    read_again()
    on.outside_change()
  }

  // Takes up what other tabs have saved, even if this one hasn't been told of it yet.
  pub fn read_again() {
    before = replace(edit @texts, texts_in(book))
    for key in before.keys() + @texts.keys() {
      if @texts.get(key) == before.get(key) { continue }
      _ = @unsaved.swap_remove((book, key))
      match @texts.get(key) {
        some(text) => @entries[key] = json.try_decode<T>(text) else blank
        none => _ = @entries.swap_remove(key)
      }
    }
  }

  pub fn set(key: Str, entry: T) {
    read_again()
    @entries[key] = entry
    @unsaved.add((book, key))
    for (owner, waiting) in @unsaved.keys() {
      if owner == book { save(waiting) }
    }
  }

  fn save(key: Str) {
    // As a slot does, this sets aside a text that it couldn't read before it replaces it.
    if @texts.get(key) is some(earlier) and json.try_decode<T>(earlier) is none {
      _ = Storage.set(:local, storage_key(book, "{key}.unread"), earlier)
    }

    text = json.encode(@entries[key])
    if not Storage.set(:local, storage_key(book, key), text) { return }
    @texts[key] = text
    _ = @unsaved.swap_remove((book, key))
  }
}

fn texts_in(book: Book) -> Map<Text, Text> {
  var texts = Map<Text, Text>()
  prefix = storage_key(book, "")
  for stored in Storage.keys(:local) {
    key = stored.strip_prefix(prefix) else continue
    texts[key] = Storage.get(:local, stored) else continue
  }

  texts
}

// Only this file can call this, which is how a claim in app.stet tells a ledger's writes from
// others.
fn storage_key(book: Book, key: Str) -> Text {
  claim result != "scores" and result.starts_with("scores/") == (book == :scores)

  match book {
    :games => "games/{key}"
    :scores => "scores/{key}"
    :homemade => "homemade/{key}"
  }
}
