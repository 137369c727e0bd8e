import ./puzzles { puzzles }

fn copy_of(index: Int, name: Name) -> Puzzle {
  Puzzle.homemade(Recipe { layout: puzzles[index].layout(), name }) else panic("it has no par")
}

fn names_on(shelf: Shelf) -> List<Text> {
  shelf.listings().map(listing => "{listing.recipe.name} {listing.par}")
}

test "each layout is listed once, newest first, under its first name" {
  var shelf = Shelf()
  for (index, name) in [(0, "One"), (1, "Two"), (2, "One"), (3, "Four"), (0, "Again")] {
    shelf.add(copy_of(index, name))
  }

  expect names_on(shelf) == ["Four 7", "One 5", "Two 4", "One 2"]
  shelf.remove(puzzles[0].layout())
  expect names_on(shelf) == ["Four 7", "One 5", "Two 4"]
  shelf.add(copy_of(0, "Again"))
  expect names_on(json.decode<Shelf>(json.encode(shelf))) == ["Again 2", "Four 7", "One 5", "Two 4"]
}
