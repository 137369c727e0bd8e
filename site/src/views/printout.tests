import test_tabs { css, open_tab }
import ../helpers { play_out, text_of }

with test_tabs

test "the printout has every face in the strip's order, and the ladybugs where they start" {
  tab = open_tab("/")
  play_out(tab, "AT")
  tab.click("Fold your own")
  expect text_of(tab, "#sheet .front text") == "glue | 1 | 2 | 2 | 3 | 3 | 1 | 1 | 2 | glue"
  expect text_of(tab, "#sheet .back text") == "2 | 3 | 3 | 1 | 1 | 2 | 2 | 3 | 3 | 1"
  expect tab.count(css("#sheet [data-place='8'] [data-ladybug=sunny]")) == 2
  expect tab.count(css("#sheet .back [data-place='0'] [data-leaf=sunny]")) == 1
  expect tab.count(css("#sheet .front [data-place='6'] [data-leaf=skye]")) == 1
  expect tab.is_visible("Fold each pair of 3s face to face.")
  tab.click("Close")
  expect tab.count(css("#sheet")) == 0 and text_of(tab, "#moves") == "2"
}

test "the printout follows the puzzle, and has the faces that haven't been found" {
  tab = open_tab("/")
  tab.click("Puzzle 7")
  tab.click("Fold your own")
  expect tab.count(css("#sheet [data-face=violet]")) == 6
  expect tab.is_visible("Fold each pair of 6s face to face, then the 5s, then the 4s, then the 3s.")
}

test "only the sheet and its steps go on paper" {
  tab = open_tab("/")
  tab.click("Fold your own")
  expect tab.is_visible(css("#top")) and tab.is_visible("Print")
  tab.set_printing(true)
  expect tab.is_visible(css("#sheet")) and tab.is_visible(css("#steps"))
  expect not tab.is_visible(css("#top")) and not tab.is_visible("Print")
}
