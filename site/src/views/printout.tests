import test_tabs { BrowserTab, css, open_tab }
import ../helpers {
  Artwork, artwork_for, artwork_in, coincide, numbers_in, outline_in, play_out, text_of,
}
import ../rules/net { Cell }
import ../rules/plane { Point }
import ../rules/puzzles { puzzles }
import ../rules/strip { Tip }

with test_tabs

test "the printout has every face in the strip's order, and the ladybugs where they start" {
  tab = open_tab("/")
  play_out(tab, "AT")
  tab.click("Fold your own")
  expect text_of(tab, "#sheet .front text") == "glue | 1 | 2 | 2 | 3 | 3 | 1 | 1 | 2 | glue"
  expect text_of(tab, "#sheet .back text") == "2 | 3 | 3 | 1 | 1 | 2 | 2 | 3 | 3 | 1"
  expect tab.count(css("#sheet [data-place='8'] [data-ladybug=sunny]")) == 2
  expect tab.count(css("#sheet .back [data-place='0'] [data-leaf=sunny]")) == 1
  expect tab.count(css("#sheet .front [data-place='6'] [data-leaf=skye]")) == 1
  expect tab.is_visible("Fold each pair of 3s face to face.")
  tab.click("Close")
  expect tab.count(css("#sheet")) == 0 and text_of(tab, "#moves") == "2"
}

test "the printout follows the puzzle, and has the faces that haven't been found" {
  tab = open_tab("/")
  tab.click("Puzzle 7")
  tab.click("Fold your own")
  expect tab.count(css("#sheet [data-face=violet]")) == 6
  expect tab.is_visible("Fold each pair of 6s face to face, then the 5s, then the 4s, then the 3s.")
}

fn expect_printed(tab: BrowserTab, selector: Str, cell: Cell, puzzle: Puzzle) {
  (artwork, label) = match cell.ink {
    :panel(panel, face) => (artwork_for(panel, puzzle, puzzle.start().perches), "{face.number()}")
    :glue => (Artwork {}, "glue")
  }

  expect artwork_in(tab, selector) == artwork and text_of(tab, "{selector} text") == label
  expect coincide(outline_in(tab, "{selector} > :first-child"), cell.outline)

  // The label is nearer to this cell's middle than to a neighbor's.
  [x, y, _] = numbers_in(tab, "{selector} > :last-child", "transform") else panic("it isn't placed")
  spot = Point { x, y }
  expect Tip.all.all(
    tip => spot.distance(cell.outline.middle()) < spot.distance(cell.outline.unfolded(tip).middle())
  )
}

// rules/net.tests folds these same cells up into the hexagon.
test "every puzzle's printout has each face, leaf and ladybug in its place, cell for cell" {
  set_time_limit(120s)
  index = each(0..puzzles.size)
  (puzzle, net) = (puzzles[index], lay_flat(puzzles[index].strip()))
  tab = open_tab("/")
  tab.click("Puzzle {index + 1}")
  tab.click("Fold your own")
  for (side, cells) in [("front", net.front), ("back", net.back)] {
    expect tab.count(css("#sheet .{side} > *")) == cells.size
    for place, cell in cells {
      expect_printed(tab, "#sheet .{side} [data-place='{place}']", cell, puzzle)
    }
  }

  expect tab.count(css("#sheet .leaf")) == puzzle.leaves.size
  expect tab.count(css("#sheet .ladybug")) == 2 * puzzle.starts.size

  // The whole strip is on the sheet, and the fold line is where it brings the two sides together.
  [left, top, width, height] = numbers_in(tab, "#sheet", "viewBox") else panic("it has no box")
  expect (left, top) == (0.0, 0.0)
    and width.is_near(net.width, 0.001)
    and height.is_near(net.height, 0.001)
  for end in ["y1", "y2"] {
    expect numbers_in(tab, "#sheet .fold-line", end)[0].is_near(net.height / 2.0, 0.001)
  }

  numbered = text_of(tab, "#steps li:nth-child(3)").bytes.filter_map(byte => byte.to_digit(10))
  expect numbered.map(digit => Face.all[digit - 1]) == folding_order(puzzle.strip())
}

test "only the sheet and its steps go on paper" {
  tab = open_tab("/")
  tab.click("Fold your own")
  expect tab.is_visible(css("#top")) and tab.is_visible("Print")
  tab.set_printing(true)
  expect tab.is_visible(css("#sheet")) and tab.is_visible(css("#steps"))
  expect not tab.is_visible(css("#top")) and not tab.is_visible("Print")
}
