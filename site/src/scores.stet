// How well each puzzle has been solved.
import ./rules/puzzles { Puzzle, puzzles }
import ./saves

pub fn best(puzzle: Puzzle) -> Int? { saves.best_score(puzzle.key()) }

pub fn first_unsolved() -> Int? { puzzles.find_where(puzzle => best(puzzle) is none) }
