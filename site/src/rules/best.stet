// The fewest moves in which a puzzle has been solved.
import json { Json }
import ./game { Game }

// A score that can be saved. It holds the game that earned it, so there's none without a win.
pub type Score { pub readonly game: Game }
  claim @game.is_won()

// This game's score, or none if the best so far is as good.
pub fn Score.beating(best: Int?, game: Game) -> Score? {
  proved require game.is_won()
  claim (result is none) == (best is some(moves) and moves <= game.turns.size)
  claim if result is some(score) { score.game == game }

  if best is some(moves) and moves <= game.move_count() { none } else { Score { game } }
}

// How scores are spelled in a save, by their puzzles' keys. Earlier versions had them all in one
// text, and a single score is still spelled that way.
pub data Scores { best: Map<Text, Int> = Map() }
pub Scores is Json { is_saved = true }

pub fn Score.text(self) -> Text {
  claim moves_in(result, @game.puzzle.key()) == @game.turns.size

  var scores = Scores {}
  scores.best[@game.puzzle.key()] = @game.move_count()
  json.encode(scores)
}

// The score that a saved text gives the puzzle that has this key.
pub fn moves_in(text: Str, key: Str) -> Int? { json.try_decode<Scores>(text)?.best.get(key) }
