// The list of homemade puzzles, kept in the browser.
import storage
import ./ledgers { ledger }
import ./play
import ./rules/layout { Layout }
import ./rules/puzzles { Puzzle, key_for }
import ./rules/recipe { Recipe }
import ./rules/shelf { Label, Shelf }

// Labels go by their layouts' codes, and a puzzle that was removed has none.
live saved = ledger<Label?>(:homemade, none, on.outside_change: play.follow_list())

// Earlier versions kept the whole list in one slot. It's only read.
live older = storage.slot("homemade", Shelf(), on.outside_change: play.follow_list())

live shelf = @older.value.relabeled(@saved.entries)

pub live listings = @shelf.listings()

// The recipe that this layout is listed by, if it's listed.
pub fn listed(layout: Layout) -> Recipe? { Recipe { layout, name: try @shelf.name_of(layout) } }

// The listed puzzle that has this key.
pub fn find(key: Str) -> Puzzle? {
  Puzzle.homemade((try @listings.first_where(it => key_for(it.recipe.layout) == key)).recipe)
}

pub fn add(puzzle: Puzzle) {
  recipe = puzzle.recipe else panic("only a homemade puzzle can be listed")
  change(recipe.layout, it => it.add(puzzle))
}

// Its game and its best score stay saved, for when it's added again.
pub fn remove(layout: Layout) {
  change(layout, it => it.remove(layout))
  play.follow_list()
}

// Saves what a change to the newest list does to this layout's label.
fn change(layout: Layout, make_change: fn(edit Shelf)) {
  @saved.read_again()
  var next = copy @shelf
  make_change(edit next)
  label = next.label_of(layout)
  if label != @shelf.label_of(layout) { @saved.set(layout.code(), label) }
}
