// The fewest moves in which each puzzle has been solved, kept in the browser.
import json { Json }
import storage
import ./rules/game { Game }
import ./rules/puzzles { Puzzle, puzzles }

// Scores go by title, so that puzzles can be added or reordered.
data Scores { best: Map<Text, Int> = Map() }
Scores is Json

live saved = storage.slot("scores", Scores {})

pub fn best(puzzle: Puzzle) -> Int? { @saved.value.best.get(puzzle.title) }

pub fn first_unsolved() -> Int? { puzzles.find_where(puzzle => best(puzzle) is none) }

pub fn record(game: Game) {
  // A score is only ever the count of moves that really gathered the ladybugs.
  proved require game.is_won()

  (title, moves) = (game.puzzle.title, game.move_count())
  @saved.change(it => it.best[title] = min(moves, it.best.get(title) else moves))
}
