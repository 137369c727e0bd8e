// The fewest moves in which each puzzle has been solved.
import json { Json }
import ./game { Game }

// Scores go by their puzzles' keys. Other files can't write `best`, so wherever they get a Scores,
// the only way to put a score in it is with a game that's won.
pub type Scores { pub readonly best: Map<Text, Int> = Map() }
pub Scores is Json { is_saved = true }

pub fn Scores.new() -> Scores {
  claim result.best.is_empty()

  Scores {}
}

pub fn Scores.add(edit self, game: Game) {
  proved require game.is_won()

  // Each score is as it was, or else it's this game's count of moves, under its puzzle's key.
  claim every name, score in @best {
    (old @best).get(name) == score or (name == game.puzzle.key() and score == game.turns.size)
  }

  // No score is lost or gets worse, and this puzzle's is at least as good as this game.
  claim every name, score in old @best { @best.get(name) is some(now) and now <= score }
  claim @best.get(game.puzzle.key()) is some(now) and now <= game.turns.size

  (key, moves) = (game.puzzle.key(), game.move_count())
  @best[key] = min(moves, @best.get(key) else moves)
}
