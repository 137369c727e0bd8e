// Each puzzle's game, kept in the browser.
import json { Json }
import storage
import ./play
import ./rules/game { Game, Progress }
import ./rules/puzzles { Puzzle }

// Games go by their puzzles' keys, as scores do. `latest` is the one that was last changed.
data Saves { games: Map<Text, Progress> = Map(), latest: Text? = none }
Saves is Json

live saved = storage.slot("games", Saves {}, on.outside_change: play.load_games())

pub fn load(puzzle: Puzzle) -> Game {
  Game.resume(puzzle, @saved.value.games.get(puzzle.key()) else Progress {})
}

pub fn save(game: Game) {
  (key, progress) = (game.puzzle.key(), game.progress())
  @saved.change(it => {
    it.games[key] = progress
    it.latest = key
  })
}

// The key of the puzzle that was last played.
pub fn latest() -> Text? { @saved.value.latest }
