import test_tabs { BrowserTab, css, open_blank_tab, open_tab, wait }
import ./helpers { everything_saved, face_in, link_to, my_puzzles, play_out, standing, text_of }
import ./rules/puzzles { puzzles }
import ./rules/recipe { Name }

with test_tabs

// The second move is one that the layers refuse.
test "a game that was saved before is read back, by the rules" {
  tab = open_blank_tab()
  moves = `[{"pinch":"up"},{"pinch":"up"},"turn_over"]`
  tab.store(:local, "games", "\{\"games\":\{\"The Other Way Round\":\{\"moves\":{moves}}}}")
  tab.visit("/")
  tab.click("Puzzle 2")
  expect text_of(tab, "#moves") == "2" and face_in(tab, "#underside") == :rose
}

test "a game that was saved with moves past a win opens at that win" {
  tab = open_blank_tab()
  moves = `[{"pinch":"up"},{"pinch":"down"},"turn_over"]`
  walked = `[["daisy","clover"],["rose","daisy"],["clover","rose"]]`
  game = "\{\"moves\":{moves},\"walked\":{walked}}"
  tab.store(:local, "games", "\{\"games\":\{\"First Fold\":{game}},\"latest\":\"First Fold\"}")
  tab.store(:local, "scores", `{"best":{"First Fold":2}}`)
  tab.visit("/")
  tab.click("Puzzle 1")
  expect text_of(tab, "#verdict b") == "Gathered in 2 moves!" and face_in(tab, "#top") == :clover
  expect text_of(tab, "#best") == "2" and text_of(tab, "#found") == "3 of 3 faces found"
}

test "games that can't be read don't stop the next one" {
  tab = open_blank_tab()
  tab.store(:local, "games", "[oops")
  tab.visit("/")
  play_out(tab, "A")
  tab.reload()
  expect text_of(tab, "#moves") == "1"
}

test "with no room to save, the game goes on and says so" {
  tab = open_tab("/")
  tab.set_storage_full(true)
  play_out(tab, "TT")
  expect text_of(tab, "#moves") == "2" and tab.has_text(css("body"), "couldn't be saved")
  tab.set_storage_full(false)
  play_out(tab, "T")
  tab.reload()
  expect text_of(tab, "#moves") == "3"
}

test "another tab's move ends a hint and a flex here, but only if it's in this puzzle" {
  (one, another) = (open_tab("/"), open_tab("/"))
  another.click("Puzzle 2")
  one.click("Hint")
  play_out(another, "T")
  expect one.count(css(".hinted")) == 1 and text_of(one, "#title") == "First Fold"
  another.click("Puzzle 1")
  one.click("Pinch up")
  one.click("Hint")
  wait(100ms)
  another.click("Undo")
  wait(100ms)
  expect one.count(css(".hinted, .moving")) == 0 and text_of(one, "#moves") == "0"
}

test "any tab can take back a Restart, until a move is made in any of them" {
  (one, another) = (open_tab("/"), open_tab("/"))
  play_out(one, "TT")
  one.click("Restart")
  expect text_of(another, "#status") == "Back at the start. Undo will bring back 2 moves."
  another.click("Undo")
  expect text_of(one, "#moves") == "2" and text_of(one, "#status") == "Daisy is on top."
  one.click("Restart")
  play_out(another, "T")
  one.click("Undo")
  expect text_of(one, "#moves") == "0" and one.is_disabled("Undo") and another.is_disabled("Undo")
}

// Each player keeps to one of the twelve, and to a homemade copy of it that has the player's name.
table Player | index: Int | win: Str {
  ann        | 0          | "a v"
  bob        | 1          | "a v a t"
}

type Deed = open_link | open_original | turn_over | win | undo | restart | remove
type Deeds = List<Deed> where it.size <= 6

fn carry_out(tab: BrowserTab, player: Player, deeds: [Deed]) {
  for deed in [Deed.open_original][..] + deeds {
    match deed {
      :open_link => tab.visit(link_to(puzzles[player.index].layout(), Name(player.name)))
      :open_original => tab.click("Puzzle {player.index + 1}")
      :turn_over => tab.press("t")
      :win => for key in "shift+r {player.win}".words() { tab.press(key) }
      :undo => tab.press("z")
      :restart => tab.press("shift+r")
      :remove => if tab.count("Remove {player.name}") == 1 {
        tab.click("Remove {player.name}")
        tab.click("Remove")
        tab.click("Puzzle {player.index + 1}")
      }
    }
  }
}

fn open_on(saved: [(Text, Text?)], browser: Str) -> BrowserTab {
  tab = open_blank_tab(browser: browser)
  tab.set_frame_rate(1)
  for (key, text) in saved { tab.store(:local, key, text) }
  tab.visit("/")
  tab
}

// What a tab has written or removed, since it held these saves.
fn writes_of(tab: BrowserTab, before: [(Text, Text?)]) -> List<(Text, Text?)> {
  after = before.map(((key, _)) => (key, tab.stored(:local, key))) + everything_saved(tab)
  after.filter(entry => not before.has(entry))
}

// The names that are listed, and each of the four puzzles' moves, best score, map and offer to
// Undo.
fn work_in(tab: BrowserTab) -> List<Text> {
  var work = tab.texts(css("#my-puzzles .name")).sorted()
  for player in Player.all {
    for opening in [Deed.open_original, Deed.open_link] {
      carry_out(tab, player, [opening])
      work.push("{standing(tab)} | {text_of(tab, "#found, #status")}")
    }
  }

  work
}

// A tab hears of another's saves only later, and of two writes to one key, the browser keeps the
// last. Here two browsers stand for tabs that have heard nothing, until they swap their writes.
fn expect_nothing_lost(earlier: [Deed], anns: [Deed], bobs: [Deed]) {
  in_turn = open_on([], "in turn")
  for player in Player.all { carry_out(in_turn, player, earlier) }
  before = everything_saved(in_turn)
  (ann, bob) = (open_on(before, "ann"), open_on(before, "bob"))
  for tab in [ann, in_turn] { carry_out(tab, :ann, anns) }
  for tab in [bob, in_turn] { carry_out(tab, :bob, bobs) }
  for (key, text) in writes_of(ann, before) + writes_of(bob, before) {
    for tab in [ann, bob] { tab.store(:local, key, text) }
  }

  expect my_puzzles(ann) == my_puzzles(bob)
  bob.reload()
  expect my_puzzles(ann) == my_puzzles(bob)
  wanted = work_in(in_turn)
  expect work_in(ann) == wanted and work_in(bob) == wanted
}

test "two tabs that save different puzzles at once end up with all that they would in turn" (
  earlier: Deeds,
  anns: Deeds,
  bobs: Deeds,
) {
  set_time_limit(240s)
  expect_nothing_lost(earlier, anns, bobs)
}
