// Each puzzle's game, kept in the browser.
import json { Json }
import storage
import ./ledgers { ledger }
import ./play
import ./rules/game { Game, Progress }
import ./rules/puzzles { Puzzle }

// Games go by their puzzles' keys, as scores do.
live saved = ledger(:games, Progress {}, on.outside_change: play.load_games())

// The ledgers give the warning if nothing can be saved.
live last_played = storage.slot<Text?>("latest", none, shows_notice: false)

// Earlier versions kept all of that in one slot. It's only read, for whatever isn't in those.
data Saves { games: Map<Text, Progress> = Map(), latest: Text? = none }
Saves is Json

live older = storage.slot("games", Saves {}, on.outside_change: play.load_games())

pub fn load(puzzle: Puzzle) -> Game {
  key = puzzle.key()
  Game.resume(puzzle, @saved.entries.get(key) else @older.value.games.get(key) else Progress {})
}

pub fn save(game: Game) {
  @saved.set(game.puzzle.key(), game.progress())
  make_latest(game.puzzle)
}

// The key of the puzzle that was last played.
pub fn latest() -> Text? { @last_played.value else @older.value.latest }

pub fn make_latest(puzzle: Puzzle) { @last_played.set(puzzle.key()) }
