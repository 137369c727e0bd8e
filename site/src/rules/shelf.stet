// "My puzzles": the homemade puzzles that are listed.
import json { Json }
import ./layout { Layout }
import ./puzzles { Puzzle }
import ./recipe { Name, Recipe }

// The par is only kept for the list's stars. It's worked out afresh when the puzzle is opened.
data Label { name: Name, par: Int }
Label is Json

// Labels go by their layouts' codes, oldest first, so no layout can be listed twice.
pub type Shelf { labels: Map<Text, Label> = Map() }
pub Shelf is Json

pub fn Shelf.new() -> Shelf { Shelf {} }

pub data Listing { recipe: Recipe, par: Int }

// Newest first. A code that was damaged in the browser's storage is left out.
pub fn Shelf.listings(self) -> List<Listing> {
  var listings = List<Listing>()
  for code, label in @labels {
    layout = Layout.read(code) else continue
    listings.push(Listing { recipe: Recipe { layout, name: label.name }, par: label.par })
  }

  listings.reversed()
}

// The name that a layout is listed under, if it's listed.
pub fn Shelf.name_of(self, layout: Layout) -> Name? { @labels.get(layout.code())?.name }

// Lists a homemade puzzle. One that's already listed keeps its name and its place.
pub fn Shelf.add(edit self, puzzle: Puzzle) {
  claim if puzzle.recipe is some(recipe) {
    @name_of(recipe.layout) == (old @name_of(recipe.layout) else recipe.name)
  }

  claim every code, label in old @labels { @labels.get(code) == label }

  recipe = puzzle.recipe else panic("only a homemade puzzle can be listed")
  code = recipe.layout.code()
  if not @labels.has(code) { @labels[code] = Label { name: recipe.name, par: puzzle.par } }
}

pub fn Shelf.remove(edit self, layout: Layout) {
  claim @name_of(layout) is none
  claim every code, label in old @labels { code == layout.code() or @labels.get(code) == label }

  removed = layout.code()
  @labels.retain((code, _) => code != removed)
}
