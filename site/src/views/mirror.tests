import test_tabs { css, open_tab, wait }
import ../helpers { play_out, text_of }

with test_tabs

test "the mirror shows who a pinch would carry, and over which crease" {
  tab = open_tab("/")
  expect text_of(tab, "#forecast p") == "▲ carries Sunny across."
  expect tab.attribute(css("#forecast .mark"), "aria-label") == "Pinch up"
  expect tab.attribute(css("[data-ride=sunny]"), "transform") == "rotate(0) scale(1 1)"

  // Now Skye is on pat 5, and her leaf is on pat 4.
  play_out(tab, "A")
  expect text_of(tab, "#forecast p") == "▼ carries Skye across."
  expect tab.attribute(css("[data-ride=skye]"), "transform") == "rotate(300) scale(-1 1)"
}

test "no ride is promised across a crease that won't open" {
  tab = open_tab("/")
  play_out(tab, "AT")
  expect text_of(tab, "#forecast p") == "No pinch would carry anyone just now."
  expect tab.count(css("[data-ride]")) == 0
}

// After A in the second puzzle, the underside is triangles 0, 1, 3, 4, 6 and 7. Ruby is on 0 and
// has a leaf on 1, while Sunny is on 7 and has a leaf on 6.
test "a pinch that carries two ladybugs has an arrow for each, and both are named" {
  tab = open_tab("/")
  tab.click("Puzzle 2")
  play_out(tab, "A")
  expect text_of(tab, "#forecast p") == "▼ carries Ruby and Sunny across."
  expect tab.count(css("[data-ride]")) == 2
  expect tab.attribute(css("[data-ride=ruby]"), "transform") == "rotate(60) scale(1 1)"
  expect tab.attribute(css("[data-ride=sunny]"), "transform") == "rotate(300) scale(-1 1)"
  tab.click("Pinch down")
  expect text_of(tab, "#status") == "Clover is on top. Ruby and Sunny stepped across."
  wait(1100ms)
  expect tab.count(css("[data-triangle='1'] .halo, [data-triangle='6'] .halo")) == 2
}

// After TV in the fourth, Sunny and Skye are both under pat 1. Their leaves are under pats 0 and 2.
test "when both pinches would carry someone, each has its own arrow and its own line" {
  tab = open_tab("/")
  tab.click("Puzzle 4")
  play_out(tab, "TV")
  expect text_of(tab, "#forecast .pinch-up") == "▲ carries Skye across."
  expect text_of(tab, "#forecast .pinch-down") == "▼ carries Sunny across."
  expect tab.attribute(css(".pinch-up[data-ride=skye]"), "transform") == "rotate(120) scale(1 1)"
  expect tab.attribute(css(".pinch-down[data-ride=sunny]"), "transform") == "rotate(60) scale(-1 1)"
}
