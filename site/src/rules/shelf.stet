// "My puzzles": the homemade puzzles that are listed.
import json { Json }
import ./layout { Layout }
import ./puzzles { Puzzle }
import ./recipe { Name, Recipe }

// The par is only kept for the list's stars. It's worked out afresh when the puzzle is opened.
// A newer label has a higher serial number, and those that earlier versions saved all have 0.
pub data Label { name: Name, par: Int, serial: Int = 0 }

pub Label is Json {
  is_saved = true
  serial as "place"
}

// Labels go by their layouts' codes, so no layout can be listed twice.
pub type Shelf { labels: Map<Text, Label> = Map() }
pub Shelf is Json

pub fn Shelf.new() -> Shelf { Shelf {} }

// This shelf, with each of these codes' labels put on, replaced or taken off.
pub fn Shelf.relabeled(self, changes: Map<Text, Label?>) -> Shelf {
  claim every code: Text {
    result.labels.get(code) == if changes.has(code) { changes[code] } else { @labels.get(code) }
  }

  var labels = copy @labels
  labels.retain((code, _) => not changes.has(code))
  for code, change in changes {
    if change is some(label) { labels[code] = label }
  }

  Shelf { labels }
}

pub data Listing { recipe: Recipe, par: Int }

// Newest first. A code that was damaged in the browser's storage is left out.
pub fn Shelf.listings(self) -> List<Listing> {
  var listings = List<Listing>()
  for code in @codes_by_age() {
    label = @labels[code]
    layout = Layout.read(code) else continue
    listings.push(Listing { recipe: Recipe { layout, name: label.name }, par: label.par })
  }

  listings.reversed()
}

// Labels that two tabs add at once share a number. They go by their codes, so that every tab
// agrees, while those at 0 keep the order that they were saved in.
fn Shelf.codes_by_age(self) -> List<Text> {
  @labels.keys().sorted_by(code => {
    serial = @labels[code].serial
    (serial, if serial == 0 { Text("") } else { copy code })
  })
}

pub fn Shelf.label_of(self, layout: Layout) -> Label? { @labels.get(layout.code()) }

// The name that a layout is listed under, if it's listed.
pub fn Shelf.name_of(self, layout: Layout) -> Name? { @label_of(layout)?.name }

// Lists a homemade puzzle. One that's already listed keeps its name and its place.
pub fn Shelf.add(edit self, puzzle: Puzzle) {
  claim if puzzle.recipe is some(recipe) {
    @name_of(recipe.layout) == (old @name_of(recipe.layout) else recipe.name)
  }

  claim every code, label in old @labels { @labels.get(code) == label }

  recipe = puzzle.recipe else panic("only a homemade puzzle can be listed")
  code = recipe.layout.code()
  if @labels.has(code) { return }
  serial = (@labels.values().map(label => label.serial).max() else 0) + 1
  @labels[code] = Label { name: recipe.name, par: puzzle.par, serial }
}

pub fn Shelf.remove(edit self, layout: Layout) {
  claim @name_of(layout) is none
  claim every code, label in old @labels { code == layout.code() or @labels.get(code) == label }

  removed = layout.code()
  @labels.retain((code, _) => code != removed)
}
