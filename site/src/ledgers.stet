// How the entries of saves.stet get to and from the browser. It has no lock on its storage, so a
// tab that saved them all as one text could erase what another had just saved. Here each entry has
// a storage key of its own, and a tab writes only those that it has changed.
import storage
import ./saves { Entry, is_readable }

pub type Book = games | scores | homemade

pub helper ledger(book: Book, on.outside_change) {
  // What the browser held when this tab last looked.
  var stored = texts_in(book)

  // The entries that there was no room for.
  var unsaved = Map<Text, Entry>()

  pub live is_behind = not @unsaved.is_empty()

  live other_tabs = storage.watch(storage_key(book, ""), on.outside_change: hear_other_tabs())

  fn hear_other_tabs() {
    read_again()
    on.outside_change()
  }

  pub fn keys() -> List<Text> {
    @stored.keys() + @unsaved.keys().filter(key => not @stored.has(key))
  }

  pub fn text_of(key: Str) -> Text? { @unsaved.get(key)?.text() else @stored.get(key) }

  // Takes up what other tabs have saved, even if this one hasn't been told of it yet. Each save
  // begins with this, so that an entry that was waiting for room never replaces their newer one.
  pub fn read_again() {
    now = texts_in(book)
    if now == @stored { return }
    before = replace(edit @stored, now)
    @unsaved.retain((key, _) => now.get(key) == before.get(key))
  }

  pub fn set(entry: Entry) {
    @unsaved[entry.address().1] = entry
    catch_up()
  }

  // Saves every entry that's waiting, as far as there's room.
  pub fn catch_up() {
    for key, entry in copy @unsaved {
      @stored[key] = save(entry, @stored.get(key)) else continue
      _ = @unsaved.swap_remove(key)
    }
  }
}

// Returns the text that it stored in place of `earlier`, or none if there was no room.
fn save(entry: Entry, earlier: Str?) -> Text? {
  (book, key) = entry.address()
  if earlier is some(replaced) and not is_readable(book, replaced) {
    _ = Storage.set(:local, storage_key(book, "{key}.unread"), replaced)
  }

  text = entry.text()
  if Storage.set(:local, storage_key(book, key), text) { text } else { none }
}

fn texts_in(book: Book) -> Map<Text, Text> {
  var texts = Map<Text, Text>()
  prefix = storage_key(book, "")
  for stored in Storage.keys(:local) {
    key = stored.strip_prefix(prefix) else continue
    if not key.ends_with(".unread") { texts[key] = Storage.get(:local, stored) else continue }
  }

  texts
}

fn storage_key(book: Book, key: Str) -> Text {
  match book {
    :games => "games/{key}"
    :scores => "scores/{key}"
    :homemade => "homemade/{key}"
  }
}
