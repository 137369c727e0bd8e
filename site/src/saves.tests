import random
import test_tabs { BrowserTab, css, open_blank_tab, open_tab, wait }
import ./helpers {
  code_of_one, everything_saved, face_in, link_to, link_to_one, my_puzzles, open_without_motion,
  play_out, saved_under, standing, store_scores, text_of,
}
import ./rules/puzzles { puzzles }
import ./rules/recipe { Name }

with test_tabs

// A key and its text, with the code of "One" in place of CODE.
fn with_code(key: Str, text: Str) -> (Text, Text?) {
  (key.replace("CODE", code_of_one), text.replace("CODE", code_of_one))
}

test "a homemade puzzle's game, label and score are saved under just these keys, as these texts" {
  set_time_limit(120s)
  tab = open_without_motion()
  tab.visit(link_to_one)
  play_out(tab, "AV")
  tab.click("Play again")
  expect everything_saved(tab) == [
    with_code(
      "games/homemade:CODE",
      `{"moves":[],"walked":[["daisy","clover"],["rose","daisy"],["clover","rose"]],`
        + `"set_aside":[{"pinch":"up"},{"pinch":"down"}]}`,
    ),
    with_code("homemade/CODE", `{"name":"One","par":2,"place":1}`),
    with_code("latest", `"homemade:CODE"`),
    with_code("scores/homemade:CODE", `{"best":{"homemade:CODE":2}}`),
  ]
}

const older_list = with_code("homemade", `{"labels":{"CODE":{"name":"Old","par":2}}}`)

test "an earlier version's label and score can be outdone, but their texts are never changed" {
  set_time_limit(120s)
  earlier = [older_list, with_code("scores", `{"best":{"homemade:CODE":4}}`)]
  tab = open_without_motion(earlier)
  expect my_puzzles(tab) == "Old | ★★☆"
  tab.click("Remove Old")
  tab.click("Remove")
  tab.visit(link_to_one)
  expect my_puzzles(tab) == "One | ★★☆" and text_of(tab, "#best") == "4"
  play_out(tab, "AV")
  tab.reload()
  expect my_puzzles(tab) == "One | ★★★"
  for (key, text) in earlier { expect tab.stored(:local, key) == text }
}

test "a text that can't be read hides an earlier version's label, but not its score" {
  set_time_limit(120s)
  damaged = [with_code("scores/First Fold", "[oops"), with_code("homemade/CODE", "[oops")]
  tab = open_without_motion(
    [older_list, with_code("scores", `{"best":{"First Fold":4}}`)][..] + damaged
  )
  expect text_of(tab, "#title") == "The Other Way Round" and my_puzzles(tab) == ""
  tab.click("Puzzle 1")
  expect text_of(tab, "#best") == "4"
  play_out(tab, "TTTTAV")
  expect standing(tab) == "First Fold | 6 | 2 | 4"
  tab.visit(link_to_one)
  tab.reload()
  expect my_puzzles(tab) == "One | ☆☆☆"
  for (key, text) in damaged { expect tab.stored(:local, "{key}.unread") == text }
}

// The second move is one that the layers refuse.
test "a game that was saved before is read back, by the rules" {
  tab = open_blank_tab()
  moves = `[{"pinch":"up"},{"pinch":"up"},"turn_over"]`
  tab.store(:local, "games", "\{\"games\":\{\"The Other Way Round\":\{\"moves\":{moves}}}}")
  tab.visit("/")
  tab.click("Puzzle 2")
  expect text_of(tab, "#moves") == "2" and face_in(tab, "#underside") == :rose
}

test "a game that was saved with moves past a win opens at that win" {
  tab = open_blank_tab()
  moves = `[{"pinch":"up"},{"pinch":"down"},"turn_over"]`
  walked = `[["daisy","clover"],["rose","daisy"],["clover","rose"]]`
  game = "\{\"moves\":{moves},\"walked\":{walked}}"
  tab.store(:local, "games", "\{\"games\":\{\"First Fold\":{game}},\"latest\":\"First Fold\"}")
  store_scores(tab, [("First Fold", 2)], format: :older)
  tab.visit("/")
  tab.click("Puzzle 1")
  expect text_of(tab, "#verdict b") == "Gathered in 2 moves!" and face_in(tab, "#top") == :clover
  expect text_of(tab, "#best") == "2" and text_of(tab, "#found") == "3 of 3 faces found"
}

test "games that can't be read don't stop the next one" {
  tab = open_blank_tab()
  tab.store(:local, "games", "[oops")
  tab.visit("/")
  play_out(tab, "A")
  tab.reload()
  expect text_of(tab, "#moves") == "1"
}

test "with no room to save, the game goes on and says so" {
  tab = open_tab("/")
  tab.set_storage_full(true)
  play_out(tab, "TT")
  expect text_of(tab, "#moves") == "2" and tab.has_text(css("body"), "couldn't be saved")
  tab.set_storage_full(false)
  play_out(tab, "T")
  tab.reload()
  expect text_of(tab, "#moves") == "3"
}

test "what there was no room for is saved later, unless another tab has played that puzzle since" {
  tab = open_tab("/")
  tab.set_storage_full(true)
  for number in [1, 2] {
    tab.click("Puzzle {number}")
    play_out(tab, "TT")
  }

  expect tab.count(css(".toast"), showing: "couldn't be saved") == 1
  tab.set_storage_full(false)
  tab.store(:local, "games/The Other Way Round", `{"moves":["turn_over"]}`, is_heard: false)
  tab.click("Puzzle 3")
  play_out(tab, "T")
  expect tab.count(css(".toast")) == 0
  tab.reload()
  for (number, moves) in [(1, "2"), (2, "1"), (3, "1")] {
    tab.click("Puzzle {number}")
    expect text_of(tab, "#moves") == moves
  }
}

test "a game that can't be read starts over by itself, and its text is set aside" {
  tab = open_blank_tab()
  tab.store(:local, "games", `{"games":{"First Fold":{"moves":["turn_over","turn_over"]}}}`)
  tab.store(:local, "games/First Fold", "[oops")
  tab.store(:local, "games/The Other Way Round", `{"moves":["turn_over"]}`)
  tab.visit("/")
  expect text_of(tab, "#moves") == "0"
  play_out(tab, "A")
  tab.reload()
  expect text_of(tab, "#moves") == "1" and tab.stored(:local, "games/First Fold.unread") == "[oops"
  tab.click("Puzzle 2")
  expect text_of(tab, "#moves") == "1"
}

// These are the texts that the last version to use one slot for each kind of save really wrote.
const older_saves: List<(Text, Text?)> = [
  ("homemade", `{"labels":{"` + code_of_one + `":{"name":"One","par":2}}}`),
  ("draft", `{"code":"AAAAAAAAAAAAAAAAAAAAAAAAAAAAAAA","name":"later"}`),
  ("scores", `{"best":{"First Fold":2}}`),
  (
    "games",
    `{"games":{"First Fold":{"moves":[{"pinch":"up"},{"pinch":"down"}],`
      + `"walked":[["daisy","clover"],["rose","daisy"],["clover","rose"]],"set_aside":[]},`
      + `"Three’s Company":{"moves":[],`
      + `"walked":[["daisy","clover"],["rose","daisy"],["clover","rose"],["marigold","clover"]],`
      + `"set_aside":[{"pinch":"up"},{"pinch":"down"},{"pinch":"down"}]},`
      + `"homemade:`
      + code_of_one
      + `":{"moves":[{"pinch":"up"}],`
      + `"walked":[["daisy","clover"],["rose","daisy"]],"set_aside":[]}},`
      + `"latest":"homemade:`
      + code_of_one
      + `"}`,
  ),
]

test "everything that an earlier version saved still opens, and play goes on from there" {
  tab = open_on(older_saves, "tab")
  expect standing(tab) == "One | 1 | 2 | –" and my_puzzles(tab) == "One | ☆☆☆"
  tab.click("Puzzle 1")
  expect standing(tab) == "First Fold | 2 | 2 | 2"
  tab.click("Puzzle 6")
  tab.click("Undo")
  tab.reload()
  expect text_of(tab, "#title, #moves") == "Three’s Company | 3"
  tab.click("One")
  expect standing(tab) == "One | 1 | 2 | –"
  tab.click("Make your own")
  expect tab.value("Name") == "later"
}

// Each player keeps to one of the twelve, and to a homemade copy of it that has the player's name.
table Player | index: Int | win: Str {
  ann        | 0          | "AV"
  bob        | 1          | "AVAT"
}

type Deed = open_link | open_original | turn_over | win | undo | restart | remove

fn carry_out(tab: BrowserTab, player: Player, deeds: [Deed]) {
  for deed in [Deed.open_original][..] + deeds {
    match deed {
      :open_link => tab.visit(link_to(puzzles[player.index].layout(), Name(player.name)))
      :open_original => tab.click("Puzzle {player.index + 1}")
      :turn_over => play_out(tab, "T", using: :keys)
      :win => {
        tab.press("shift+r")
        play_out(tab, player.win, using: :keys)
      }
      :undo => tab.press("z")
      :restart => tab.press("shift+r")
      :remove => if tab.count("Remove {player.name}") == 1 {
        tab.click("Remove {player.name}")
        tab.click("Remove")
        tab.click("Puzzle {player.index + 1}")
      }
    }
  }
}

fn open_on(saved: [(Text, Text?)], browser: Str) -> BrowserTab {
  tab = open_blank_tab(browser: browser)
  tab.set_frame_rate(1)
  for (key, text) in saved { tab.store(:local, key, text) }
  tab.visit("/")
  tab
}

// What a tab has written or removed, since it held these saves.
fn writes_of(tab: BrowserTab, before: [(Text, Text?)]) -> List<(Text, Text?)> {
  after = before.map(((key, _)) => (key, tab.stored(:local, key))) + everything_saved(tab)
  after.filter(entry => not before.has(entry))
}

// The names that are listed, and each of the four puzzles' moves, best score, map and offer to
// Undo.
fn work_in(tab: BrowserTab) -> List<Text> {
  var work = tab.texts(css("#my-puzzles .name")).sorted()
  for player in Player.all {
    for opening in [Deed.open_original, Deed.open_link] {
      carry_out(tab, player, [opening])
      work.push("{standing(tab)} | {text_of(tab, "#found, #status")}")
    }
  }

  work
}

// A tab hears of another's saves only later, and of two writes to one key, the browser keeps the
// last. Here two browsers stand for tabs that have heard nothing, until they swap their writes.
fn expect_nothing_lost(earlier: [Deed], anns: [Deed], bobs: [Deed]) {
  in_turn = open_on([], "in turn")
  for player in Player.all { carry_out(in_turn, player, earlier) }
  before = everything_saved(in_turn)
  (ann, bob) = (open_on(before, "ann"), open_on(before, "bob"))
  for tab in [ann, in_turn] { carry_out(tab, :ann, anns) }
  for tab in [bob, in_turn] { carry_out(tab, :bob, bobs) }
  for (key, text) in writes_of(ann, before) + writes_of(bob, before) {
    for tab in [ann, bob] { tab.store(:local, key, text) }
  }

  expect my_puzzles(ann) == my_puzzles(bob)
  bob.reload()
  expect my_puzzles(ann) == my_puzzles(bob)
  wanted = work_in(in_turn)
  expect work_in(ann) == wanted and work_in(bob) == wanted
}

// A run takes seconds, so there are a few long ones, and not the hundreds that parameters would
// get.
test "two tabs that save different puzzles at once end up with all that they would in turn" {
  set_time_limit(240s)
  seed = each(0..10)
  var rng = random.new(u64(seed))
  deeds = List.filled_by(24, _ => Deed.all[rng.below(Deed.all.size)])
  expect_nothing_lost(deeds[..8 * (seed % 2)], deeds[8..16], deeds[16..])
}

test "opening a link saves no game, so it can't take back a move even in its own puzzle" {
  tab = open_tab(link_to(puzzles[0].layout(), "One"))
  expect saved_under(tab, "games").is_empty()
  play_out(tab, "T")
  expect saved_under(tab, "games").size == 1
}
