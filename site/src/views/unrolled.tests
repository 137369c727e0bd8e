import test_tabs { BrowserTab, css, open_tab }
import ../helpers {
  Artwork, artwork_for, artwork_in, find_every_face, ladybugs_in, play_out, text_of,
}
import ../rules/game { Game }
import ../rules/puzzles { puzzles }

with test_tabs

fn outlined(tab: BrowserTab, side: Str) -> List<Int> {
  List
    .filled_by(10, index => index)
    .filter(index => tab.count(css("#strip .{side} [data-outlined='{index}']")) == 1)
}

// The tab, which is the tenth cell, carries the first triangle's front.
test "the strip shows only the faces that have been found, and outlines the one on top" {
  tab = open_tab("/")
  expect tab.has_text(css(".unrolled"), "its 9 triangles")
  expect text_of(tab, "#strip .front text") == "glue | 1 | 2 | 2 | 1 | 1 | 2 | glue"
  expect outlined(tab, "front") == [1, 6, 7] and outlined(tab, "back") == [3, 4, 9]
  play_out(tab, "A")
  expect text_of(tab, "#strip .front text") == "glue | 1 | 2 | 2 | 3 | 3 | 1 | 1 | 2 | glue"
  expect outlined(tab, "front") == [4, 5] and outlined(tab, "back") == [1, 2, 7, 8]
}

test "a ladybug shows on both sides of her triangle, and moves along the strip" {
  tab = open_tab("/")
  expect tab.count(css("#strip [data-place='8'] [data-ladybug=sunny]")) == 2
  play_out(tab, "A")
  expect ladybugs_in(tab, "#strip .back") == ["ruby 3", "sunny 0"]
  expect tab.count(css("#strip [data-place='8'] [data-ladybug=sunny]")) == 0
}

// A panel of a face that hasn't been found is blank, apart from its ladybugs.
fn expect_strip(tab: BrowserTab, game: Game) {
  net = lay_flat(game.puzzle.strip())
  for (side, cells) in [("front", net.front), ("back", net.back)] {
    for place, cell in cells {
      :panel(panel, face) = cell.ink else continue
      whole = artwork_for(panel, game.puzzle, game.position.perches)
      expect artwork_in(tab, "#strip .{side} [data-place='{place}']")
        == if game.chart.has_found(face) { whole } else { Artwork { ladybugs: whole.ladybugs } }
      if game.position.hexagon.pats.any(pat => pat.top() == panel) {
        expect tab.count(css("#strip .{side} [data-outlined='{place}']")) == 1
      }
    }
  }

  expect tab.count(css("#strip .outlined")) == 6
}

// The printout's test has every puzzle. These have an even number of triangles and an odd one.
test "a long strip matches the model cell for cell, before its faces are found and after" {
  set_time_limit(120s)
  index = each(8, 11)
  tab = open_tab("/")
  tab.click("Puzzle {index + 1}")
  expect_strip(tab, Game(puzzles[index]))
  expect_strip(tab, find_every_face(tab, index))
}
