import test_tabs { css, open_tab }
import ../helpers { face_in, ladybugs_in, leaves_in, play_out, text_of }

with test_tabs

test "a face is a question mark until it's opened, and stays found after Undo" {
  tab = open_tab("/")
  expect text_of(tab, "#found") == "2 of 3 faces found"
    and text_of(tab, "[data-station=rose]") == "?"
  expect tab.count(css("[data-station=rose] .pinch-up")) == 1
    and tab.count(css("#map .walked")) == 1
  play_out(tab, "A")
  expect tab.attribute(css("#map .current"), "data-link") == "daisy rose"
  expect tab.attribute(css("#map .top"), "data-station") == "rose"
  expect tab.count(css("[data-station=clover] .pinch-down")) == 1
  expect tab.count(css("#map .pinch-mark")) == 1
  tab.click("Undo")
  expect text_of(tab, "#found") == "3 of 3 faces found"
    and face_in(tab, "[data-station=rose]") == :rose
  expect tab.attribute(css("#map .current"), "data-link") == "daisy clover"
}

// Daisy is on triangles 0, 1, 3, 4, 6 and 7, and Clover is on 0, 2, 3, 5, 6 and 8.
test "each small face has its own leaves, and the ladybugs as they are now" {
  tab = open_tab("/")
  expect leaves_in(tab, "[data-station=daisy]") == ["skye 4"]
  expect leaves_in(tab, "[data-station=clover]") == ["sunny 0"]
  expect ladybugs_in(tab, "[data-station=clover]") == ["ruby 2", "sunny 5"]
  play_out(tab, "A")
  expect ladybugs_in(tab, "[data-station=clover]") == ["ruby 2", "sunny 0"]
  expect ladybugs_in(tab, "[data-station=daisy]") == ["ruby 2", "sunny 0", "skye 5"]
}

test "faces that are more than a flex away are off the map" {
  tab = open_tab("/")
  tab.click("Puzzle 11")
  expect text_of(tab, "#map text") == "1 Daisy | ? | 2 Clover"
  play_out(tab, "A")
  expect text_of(tab, "#map text") == "1 Daisy | ? | 3 Rose | 2 Clover"
  expect tab.count(css("#map line")) == 5 and text_of(tab, "#found") == "3 of 7 faces found"
}
