import test_tabs { css, open_tab }
import ../helpers { play_out, text_of }

with test_tabs

test "the mirror shows who a pinch would carry, and over which crease" {
  tab = open_tab("/")
  expect text_of(tab, "#forecast p") == "carries Sunny across."
  expect tab.attribute(css("#forecast .mark"), "aria-label") == "Pinch up"
  expect tab.attribute(css("[data-ride=sunny]"), "transform") == "rotate(0) scale(1 1)"

  // Now Skye is on pat 5, and her leaf is on pat 4.
  play_out(tab, "A")
  expect text_of(tab, "#forecast p") == "carries Skye across."
  expect tab.attribute(css("[data-ride=skye]"), "transform") == "rotate(300) scale(-1 1)"
}

test "no ride is promised across a crease that won't open" {
  tab = open_tab("/")
  play_out(tab, "AT")
  expect text_of(tab, "#forecast p") == "No pinch would carry anyone just now."
  expect tab.count(css("[data-ride]")) == 0
}
