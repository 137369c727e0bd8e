// The fewest moves in which each puzzle has been solved, kept in the browser.
import storage
import ./ledgers { ledger }
import ./rules/best { Scores }
import ./rules/game { Game }
import ./rules/puzzles { Puzzle, puzzles }

// Each entry has just its own puzzle's score.
live saved = ledger(:scores, none_yet())

// Earlier versions kept every score in one slot. It's only read.
live older = storage.slot("scores", none_yet())

// Only this file can call this, which is how the claims in app.stet tell those two from any other.
fn none_yet() -> Scores { Scores() }

pub fn best(puzzle: Puzzle) -> Int? { best_under(puzzle.key()) }

pub fn best_under(key: Str) -> Int? {
  [@saved.entries.get(key)?.best.get(key), @older.value.best.get(key)].filter_map(it => it).min()
}

pub fn first_unsolved() -> Int? { puzzles.find_where(puzzle => best(puzzle) is none) }

pub fn record(game: Game) {
  // A score is only ever the count of moves that really gathered the ladybugs.
  proved require game.is_won()

  @saved.read_again()
  var entry = copy @saved.entries.get(game.puzzle.key()) else Scores()
  entry.add(game)
  @saved.set(game.puzzle.key(), entry)
}
