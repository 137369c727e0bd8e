// The list of homemade puzzles.
import ./games
import ./rules/layout { Layout }
import ./rules/puzzles { Puzzle, key_for }
import ./rules/recipe { Recipe }
import ./saves

pub live listings = saves.shelf.listings()

// The recipe that this layout is listed by, if it's listed.
pub fn listed(layout: Layout) -> Recipe? {
  Recipe { layout, name: try saves.shelf.name_of(layout) }
}

// The listed puzzle that has this key.
pub fn find(key: Str) -> Puzzle? {
  Puzzle.homemade((try @listings.first_where(it => key_for(it.recipe.layout) == key)).recipe)
}

pub fn add(puzzle: Puzzle) {
  recipe = puzzle.recipe else panic("only a homemade puzzle can be listed")
  saves.change_shelf(recipe.layout, it => it.add(puzzle))
}

// Its game and its best score stay saved, for when it's added again.
pub fn remove(layout: Layout) {
  saves.change_shelf(layout, it => it.remove(layout))
  games.follow_list()
}
