// The list of homemade puzzles, kept in the browser.
import storage
import ./play
import ./rules/layout { Layout }
import ./rules/puzzles { Puzzle, key_for }
import ./rules/recipe { Recipe }
import ./rules/shelf { Shelf }

live saved = storage.slot("homemade", Shelf(), on.outside_change: play.follow_list())

pub live listings = @saved.value.listings()

// The recipe that this layout is listed by, if it's listed.
pub fn listed(layout: Layout) -> Recipe? {
  Recipe { layout, name: try @saved.value.name_of(layout) }
}

// The listed puzzle that has this key.
pub fn find(key: Str) -> Puzzle? {
  Puzzle.homemade((try @listings.first_where(it => key_for(it.recipe.layout) == key)).recipe)
}

pub fn add(puzzle: Puzzle) { @saved.change(it => it.add(puzzle)) }

// Its game and its best score stay saved, for when it's added again.
pub fn remove(layout: Layout) {
  @saved.change(it => it.remove(layout))
  play.follow_list()
}
