// How well each puzzle has been solved.
import ./rules/game { stars }
import ./rules/puzzles { Puzzle, puzzles }
import ./saves

pub fn best(puzzle: Puzzle) -> Int? { saves.best_score(puzzle.key()) }

pub fn first_unsolved() -> Int? { puzzles.find_where(puzzle => best(puzzle) is none) }

// It takes a key and a par, since making a listed puzzle would mean solving it.
pub fn stars_earned(key: Str, par: Int) -> Int {
  saves.best_score(key).map(moves => stars(moves, par)) else 0
}
