// Which puzzle is open, and the game that each has. Both follow what other tabs save.
import ./homemade
import ./play
import ./rules/game { Game }
import ./rules/puzzles { Puzzle, puzzles }
import ./rules/recipe { Recipe }
import ./saves
import ./scores

// The twelve's games are all kept at hand. A homemade puzzle's is only loaded while it's open.
type Choice = numbered(index: Int) | homemade(Game)

var twelve = puzzles.map(puzzle => saves.load_game(puzzle))
var choice = unfinished(@twelve) else first_unsolved()

tested claim @twelve.map(game => game.puzzle) == puzzles

// Which of the twelve is open, or none if a homemade puzzle is.
pub live open_index = if @choice is :numbered(index) { some(index) } else { none }

pub fn current() -> Game {
  match @choice {
    :numbered(index) => @twelve[index]
    :homemade(game) => game
  }
}

// Changes the open puzzle's game, and saves it.
pub fn change(make_change: fn(edit Game)) {
  match edit @choice {
    :numbered(index) => make_change(edit @twelve[index])
    :homemade(game) => make_change(edit game)
  }

  saves.save_game(current())
}

// The puzzle that was last played, unless it was won.
fn unfinished(numbered: [Game]) -> Choice? {
  key = try saves.latest()
  if numbered.find_where(game => game.puzzle.key() == key) is some(index) {
    return if numbered[index].is_won() { none } else { Choice.numbered(index) }
  }

  game = saves.load_game(try homemade.find(key))
  if game.is_won() { none } else { Choice.homemade(game) }
}

// Once they're all solved, this is puzzle 1.
fn first_unsolved() -> Choice { :numbered(scores.first_unsolved() else 0) }

fn open(take chosen: Choice) {
  @choice = chosen
  play.show_afresh()
}

pub fn open_numbered(index: Int) { open(:numbered(index)) }

// Returns false, and changes nothing, if the puzzle has no par.
pub fn open_homemade(recipe: Recipe) -> Bool {
  puzzle = Puzzle.homemade(recipe) else return false
  open(:homemade(saves.load_game(puzzle)))
  true
}

// The same, but it's also listed, and becomes the one that was last played. Its game isn't saved,
// since that could take back a move that another tab has just made in it.
pub fn add_homemade(recipe: Recipe) -> Bool {
  if not open_homemade(homemade.listed(recipe.layout) else recipe) { return false }
  homemade.add(current().puzzle)
  saves.make_latest(current().puzzle)
  true
}

// Leaves a puzzle that has been removed. If this tab missed that, the puzzle may be back already,
// under another name.
pub fn follow_list() {
  showing = copy current().puzzle.recipe else return
  if homemade.listed(showing.layout) is some(recipe)
      and (recipe == showing or open_homemade(recipe)) {
    return
  }

  open(first_unsolved())
}

// Takes up the games as another tab has left them, so that the next move here doesn't erase its
// own.
pub fn follow_saves() {
  before = copy current()
  @twelve = puzzles.map(puzzle => saves.load_game(puzzle))
  if @choice is :homemade(_) { @choice = :homemade(saves.load_game(before.puzzle)) }
  if current() != before { play.show_afresh() }
}
