import test_tabs { css, open_tab, wait }
import ./helpers { play_out, text_of }

with test_tabs

test "a hint names the next move and lights its button, until a move is made" {
  tab = open_tab("/")
  tab.click("Puzzle 2")
  play_out(tab, "AVA")
  tab.click("Hint")
  expect text_of(tab, "#status") == "Turn it over. You can finish in 1 move."
  expect tab.attribute(css(".hinted"), "aria-label") == "Turn over"
  tab.click("Undo")
  expect tab.count(css(".hinted")) == 0
  tab.click("Hint")
  expect text_of(tab, "#status") == "Pinch a ▲ corner. You can finish in 2 moves."
}

test "following the hints solves a puzzle in par" {
  tab = open_tab("/")
  tab.click("Puzzle 6")
  for _ in 0..10 {
    tab.click("Hint")
    tab.click(css(".hinted"))
  }

  wait(2s)
  expect text_of(tab, "#verdict b") == "Gathered in 10 moves!" and tab.is_disabled("Hint")
}

test "a dead end is pointed out, and Undo gets out of it" {
  tab = open_tab("/")
  tab.click("Puzzle 8")
  play_out(tab, "A")
  expect tab.count(css("#stranded")) == 1 and tab.is_disabled("Hint")
  tab.click("Undo")
  expect tab.count(css("#stranded")) == 0 and tab.is_enabled("Hint")
}
