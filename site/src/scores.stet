// The fewest moves in which each puzzle has been solved, kept in the browser.
import storage
import ./rules/best { Scores }
import ./rules/game { Game }
import ./rules/puzzles { Puzzle, puzzles }

live saved = storage.slot("scores", none_yet())

// Only this file can call this, which is how the claim in app.stet tells this slot from any other.
fn none_yet() -> Scores { Scores() }

pub fn best(puzzle: Puzzle) -> Int? { best_under(puzzle.key()) }

pub fn best_under(key: Str) -> Int? { @saved.value.best.get(key) }

pub fn first_unsolved() -> Int? { puzzles.find_where(puzzle => best(puzzle) is none) }

pub fn record(game: Game) {
  // A score is only ever the count of moves that really gathered the ladybugs.
  proved require game.is_won()

  @saved.change(it => it.add(game))
}
