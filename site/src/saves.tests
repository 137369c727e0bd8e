import test_tabs { css, open_blank_tab, open_tab, wait }
import ./helpers { face_in, play_out, text_of }

with test_tabs

// The second move is one that the layers refuse.
test "a game that was saved before is read back, by the rules" {
  tab = open_blank_tab()
  moves = `[{"pinch":"up"},{"pinch":"up"},"turn_over"]`
  tab.store(:local, "games", "\{\"games\":\{\"The Other Way Round\":\{\"moves\":{moves}}}}")
  tab.visit("/")
  tab.click("Puzzle 2")
  expect text_of(tab, "#moves") == "2" and face_in(tab, "#underside") == :rose
}

test "a game that was saved with moves past a win opens at that win" {
  tab = open_blank_tab()
  moves = `[{"pinch":"up"},{"pinch":"down"},"turn_over"]`
  walked = `[["daisy","clover"],["rose","daisy"],["clover","rose"]]`
  game = "\{\"moves\":{moves},\"walked\":{walked}}"
  tab.store(:local, "games", "\{\"games\":\{\"First Fold\":{game}},\"latest\":\"First Fold\"}")
  tab.store(:local, "scores", `{"best":{"First Fold":2}}`)
  tab.visit("/")
  tab.click("Puzzle 1")
  expect text_of(tab, "#verdict b") == "Gathered in 2 moves!" and face_in(tab, "#top") == :clover
  expect text_of(tab, "#best") == "2" and text_of(tab, "#found") == "3 of 3 faces found"
}

test "games that can't be read don't stop the next one" {
  tab = open_blank_tab()
  tab.store(:local, "games", "[oops")
  tab.visit("/")
  play_out(tab, "A")
  tab.reload()
  expect text_of(tab, "#moves") == "1"
}

test "with no room to save, the game goes on and says so" {
  tab = open_tab("/")
  tab.set_storage_full(true)
  play_out(tab, "TT")
  expect text_of(tab, "#moves") == "2" and tab.has_text(css("body"), "couldn't be saved")
  tab.set_storage_full(false)
  play_out(tab, "T")
  tab.reload()
  expect text_of(tab, "#moves") == "3"
}

test "another tab's move ends a hint and a flex here, but only if it's in this puzzle" {
  (one, another) = (open_tab("/"), open_tab("/"))
  another.click("Puzzle 2")
  one.click("Hint")
  play_out(another, "T")
  expect one.count(css(".hinted")) == 1 and text_of(one, "#title") == "First Fold"
  another.click("Puzzle 1")
  one.click("Pinch up")
  one.click("Hint")
  wait(100ms)
  another.click("Undo")
  wait(100ms)
  expect one.count(css(".hinted, .moving")) == 0 and text_of(one, "#moves") == "0"
}

test "any tab can take back a Restart, until a move is made in any of them" {
  (one, another) = (open_tab("/"), open_tab("/"))
  play_out(one, "TT")
  one.click("Restart")
  expect text_of(another, "#status") == "Back at the start. Undo will bring back 2 moves."
  another.click("Undo")
  expect text_of(one, "#moves") == "2" and text_of(one, "#status") == "Daisy is on top."
  one.click("Restart")
  play_out(another, "T")
  one.click("Undo")
  expect text_of(one, "#moves") == "0" and one.is_disabled("Undo") and another.is_disabled("Undo")
}
