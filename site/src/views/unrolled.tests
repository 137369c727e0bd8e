import test_tabs { BrowserTab, css, open_tab }
import ../helpers { ladybugs_in, play_out, text_of }

with test_tabs

fn outlined(tab: BrowserTab, side: Str) -> List<Int> {
  List
    .filled_by(10, index => index)
    .filter(index => tab.count(css("#strip .{side} [data-outlined='{index}']")) == 1)
}

// The tab, which is the tenth cell, carries the first triangle's front.
test "the strip shows only the faces that have been found, and outlines the one on top" {
  tab = open_tab("/")
  expect tab.has_text(css(".unrolled"), "its 9 triangles")
  expect text_of(tab, "#strip .front text") == "glue | 1 | 2 | 2 | 1 | 1 | 2 | glue"
  expect outlined(tab, "front") == [1, 6, 7] and outlined(tab, "back") == [3, 4, 9]
  play_out(tab, "A")
  expect text_of(tab, "#strip .front text") == "glue | 1 | 2 | 2 | 3 | 3 | 1 | 1 | 2 | glue"
  expect outlined(tab, "front") == [4, 5] and outlined(tab, "back") == [1, 2, 7, 8]
}

test "a ladybug shows on both sides of her triangle, and moves along the strip" {
  tab = open_tab("/")
  expect tab.count(css("#strip [data-place='8'] [data-ladybug=sunny]")) == 2
  play_out(tab, "A")
  expect ladybugs_in(tab, "#strip .back") == ["ruby 3", "sunny 0"]
  expect tab.count(css("#strip [data-place='8'] [data-ladybug=sunny]")) == 0
}
