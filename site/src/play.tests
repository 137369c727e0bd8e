import test_tabs { css, open_tab, wait }
import ./helpers { face_in, play_out, press_all, text_of }

with test_tabs

test "a hint names the next move and lights its button, until a move is made" {
  tab = open_tab("/")
  tab.click("Puzzle 2")
  play_out(tab, "AVA")
  tab.click("Hint")
  expect text_of(tab, "#status") == "Turn it over. You can finish in 1 move."
  expect tab.attribute(css(".hinted"), "aria-label") == "Turn over"
  tab.click("Undo")
  expect tab.count(css(".hinted")) == 0
  tab.click("Hint")
  expect text_of(tab, "#status") == "Pinch a ▲ corner. You can finish in 2 moves."
}

test "following the hints solves a puzzle in par" {
  tab = open_tab("/")
  tab.click("Puzzle 6")
  for _ in 0..10 {
    tab.click("Hint")
    tab.click(css(".hinted"))
  }

  wait(2s)
  expect text_of(tab, "#verdict b") == "Gathered in 10 moves!" and tab.is_disabled("Hint")
}

test "a dead end is pointed out, and Undo gets out of it" {
  tab = open_tab("/")
  tab.click("Puzzle 8")
  play_out(tab, "A")
  expect tab.count(css("#stranded")) == 1 and tab.is_disabled("Hint")
  tab.click("Undo")
  expect tab.count(css("#stranded")) == 0 and tab.is_enabled("Hint")
}

// After AVV it takes 21 moves, which is the most from any position of any puzzle.
test "a long way round isn't called a dead end, but a dead end that's far in is" {
  tab = open_tab("/")
  tab.set_frame_rate(2)
  tab.click("Puzzle 12")
  for (letters, moves_left) in [("T", 20), ("AVV", 21)] {
    play_out(tab, letters)
    tab.click("Hint")
    expect text_of(tab, "#status").ends_with(" You can finish in {moves_left} moves.")
    expect tab.count(css("#stranded")) == 0
    tab.click("Restart")
  }

  play_out(tab, "AAA")
  expect text_of(tab, "#stranded") == "They can’t all meet from here. Undo or restart."
}

test "the hint's key says nothing at a dead end, or after a win" {
  (puzzle, letters) = each(("Puzzle 8", "A"), ("Puzzle 1", "AV"))
  tab = open_tab("/")
  tab.click(puzzle)
  play_out(tab, letters)
  before = text_of(tab, "#status")
  tab.press("h")
  expect text_of(tab, "#status") == before and tab.count(css(".hinted")) == 0
}

test "Undo takes back a Restart, even after another one, another puzzle and a reload" {
  tab = open_tab("/")
  tab.set_frame_rate(2)
  tab.click("Puzzle 12")
  play_out(tab, "AATVTVAVAAVVAVVAVV")
  tab.click("Restart")
  expect text_of(tab, "#moves") == "0" and face_in(tab, "#top") == :daisy
  expect tab.is_enabled("Undo")
  tab.press("shift+r")
  tab.click("Puzzle 1")
  expect tab.is_disabled("Undo")
  tab.click("Puzzle 12")
  tab.reload()
  expect text_of(tab, "#status") == "Back at the start. Undo will bring back 18 moves."
  tab.click("Undo")
  expect text_of(tab, "#moves") == "18" and face_in(tab, "#top") == :clover
  expect text_of(tab, "#found") == "5 of 7 faces found"
  expect text_of(tab, "#status") == "Brought back 18 moves. Clover is on top."
  play_out(tab, "V")
  expect text_of(tab, "#verdict b") == "Gathered in 19 moves!" and text_of(tab, "#award") == "★★★"
}

test "a move after a Restart ends the offer to take it back" {
  tab = open_tab("/")
  tab.click("Puzzle 3")
  play_out(tab, "AVV")
  tab.click("Restart")
  play_out(tab, "A")
  tab.click("Undo")
  expect text_of(tab, "#moves") == "0" and tab.is_disabled("Undo")
  tab.press("z")
  expect text_of(tab, "#moves") == "0"
  expect text_of(tab, "#status") == "Back one move. Daisy is on top."
}

test "once a Restart is taken back, Undo goes one move at a time" {
  tab = open_tab("/")
  tab.click("Puzzle 3")
  play_out(tab, "AVV")
  tab.click("Restart")
  for moves in [3, 2, 1, 0] {
    tab.click("Undo")
    expect text_of(tab, "#moves") == "{moves}"
  }

  expect tab.is_disabled("Undo")
}

test "Undo takes back Play again, and the best score stays" {
  tab = open_tab("/")
  tab.click("Puzzle 2")
  play_out(tab, "AVAT")
  for (button, moves) in [("Play again", 0), ("Undo", 4)] {
    expect text_of(tab, "#best") == "4"
    tab.click(button)
    expect text_of(tab, "#moves") == "{moves}"
  }

  expect text_of(tab, "#verdict b") == "Gathered in 4 moves!" and text_of(tab, "#best") == "4"
}

test "a hint and a pinch that won't open leave the offer standing" {
  tab = open_tab("/")
  play_out(tab, "T")
  press_all(tab, "shift+r v h")
  expect text_of(tab, "#status")
    == "Pinch a ▲ corner. You can finish in 2 moves. Undo will bring back 1 move."
}

test "a Restart at no moves keeps the hint, and the puzzle that the page opens at" {
  tab = open_tab("/")
  play_out(tab, "T")
  tab.click("Puzzle 3")
  tab.click("Hint")
  tab.press("shift+r")
  expect tab.count(css(".hinted")) == 1
  tab.reload()
  expect text_of(tab, "#title") == "First Fold"
}
