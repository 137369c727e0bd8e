// What the browser keeps, which version of it wins, and why a score can't be forged.
//
// What's stored. KEY is a puzzle's key, and CODE is a homemade layout's code.
//
//     games/KEY       its moves, its map, and what a Restart set aside
//     scores/KEY      its best score
//     homemade/CODE   its label in "My puzzles", or null once it's been removed
//     latest          the KEY of the puzzle that was last played
//     draft           the workshop's layout and name, which draft.stet looks after
//
// The first three are entries in ledgers, and the last two are slots. A text that can't be read
// counts as blank, and before it's replaced, it's copied to its key with ".unread" added.
//
// Which version wins. Earlier versions kept all of a kind in one slot, under "games", "scores" or
// "homemade". Those are still read, but never written, since two tabs could be converting them at
// once. A game, a label or `latest` is a state, so the newer one wins, and an entry hides what the
// older slot has, even if it's blank. A score is a record, so there the better one wins.
//
// Why a score can't be forged. The claims in app.stet leave two ways to write anything:
// - `Storage.set`, where every write has to pass `forges_no_score`, below.
// - `Storage.set_if_unchanged`, which is how a slot saves. The prover can't see which key that goes
//   to, so only `make_latest` and `draft.save` may use it, and tests watch what those two write.
import json { Json }
import storage
import widgets/toasts
import ./games
import ./ledgers { Book, ledger }
import ./rules/best { Score, Scores, moves_in }
import ./rules/game { Game, Progress }
import ./rules/layout { Layout }
import ./rules/puzzles { Puzzle }
import ./rules/shelf { Label, Shelf }

// A write that could be read as a score has to be the text of a Score, under its own puzzle's key.
// A Score always holds a game that was won, and its text gives that game's count of moves.
pub spec fn forges_no_score(key: Str, text: Str?) -> Bool {
  not is_read_as_score(key)
    or any Score.text(score) returned spelled {
      key == "scores/{score.game.puzzle.key()}" and text == spelled
    }
}

// Texts are set aside under these two endings, which no puzzle's key has.
spec fn is_read_as_score(key: Str) -> Bool {
  key == "scores"
    or (key.starts_with("scores/")
      and not key.ends_with(".unread")
      and not key.ends_with(".replaced"))
}

// Only this file can call `no_scores`, so no other can open a slot on the scores' keys.
pub spec fn may_be_slot(key: Str) -> Bool { not key.starts_with("scores") or no_scores called }

fn no_scores() -> Scores { Scores {} }

// What a ledger saves for one puzzle.
pub type Entry = game(key: Text, Progress) | score(Score) | label(code: Text, Label?)

pub fn Entry.address(self) -> (Book, Text) {
  match self {
    :game(key, _) => (:games, key)
    :score(score) => (:scores, score.game.puzzle.key())
    :label(code, _) => (:homemade, code)
  }
}

pub fn Entry.text(self) -> Text {
  match self {
    :game(_, progress) => json.encode(progress)
    :score(score) => score.text()
    :label(_, label) => json.encode(label)
  }
}

pub table is_readable(book: Book, text: Str) -> Bool {
  :games    | _ => json.try_decode<Progress>(text) is not none
  :scores   | _ => json.try_decode<Scores>(text) is not none
  :homemade | _ => json.try_decode<Label?>(text) is not none
}

// The older slot for games, which has `latest` too.
data Saves { games: Map<Text, Progress> = Map(), latest: Text? = none }
Saves is Json

live game_ledger = ledger(:games, on.outside_change: games.follow_saves())
live older_games = storage.slot("games", Saves {}, on.outside_change: games.follow_saves())

live label_ledger = ledger(:homemade, on.outside_change: games.follow_list())
live older_shelf = storage.slot("homemade", Shelf(), on.outside_change: games.follow_list())

live score_ledger = ledger(:scores)
live older_scores = storage.slot("scores", no_scores())

// When there's no room to save this, there's none for the entries either, and `warn` says so.
live last_played = storage.slot<Text?>("latest", none, shows_notice: false)

task warn {
  run while @game_ledger.is_behind or @score_ledger.is_behind or @label_ledger.is_behind

  warning = "Your changes couldn't be saved on this device."
  _ = await toasts.show_with_button(warning, "OK", kind: :error, duration: 0s)
}

pub fn load_game(puzzle: Puzzle) -> Game {
  progress = match @game_ledger.text_of(puzzle.key()) {
    some(text) => json.try_decode<Progress>(text)
    none => @older_games.value.games.get(puzzle.key())
  }

  Game.resume(puzzle, progress else Progress {})
}

pub fn save_game(game: Game) {
  @game_ledger.read_again()
  @game_ledger.set(:game(game.puzzle.key(), game.progress()))
  make_latest(game.puzzle)
}

pub fn latest() -> Text? { @last_played.value else @older_games.value.latest }

pub fn make_latest(puzzle: Puzzle) { @last_played.set(puzzle.key()) }

pub fn best_score(key: Str) -> Int? {
  [newer_score(key), @older_scores.value.best.get(key)].filter_map(it => it).min()
}

fn newer_score(key: Str) -> Int? { moves_in(try @score_ledger.text_of(key), key) }

pub fn save_score(game: Game) {
  proved require game.is_won()

  @score_ledger.read_again()
  match Score.beating(newer_score(game.puzzle.key()), game) {
    some(score) => @score_ledger.set(:score(score))
    none => @score_ledger.catch_up()
  }
}

pub live shelf =
  @older_shelf.value.relabeled(Map.of(@label_ledger.keys(), code => (code, label_of(code))))

fn label_of(code: Str) -> Label? {
  json.try_decode<Label?>(try @label_ledger.text_of(code)) else none
}

// Saves what a change to the newest shelf does to this layout's label.
pub fn change_shelf(layout: Layout, make_change: fn(edit Shelf)) {
  @label_ledger.read_again()
  var next = copy @shelf
  make_change(edit next)
  label = next.label_of(layout)
  if label != @shelf.label_of(layout) { @label_ledger.set(:label(layout.code(), label)) }
}
