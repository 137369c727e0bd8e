import test_tabs { BrowserTab, css, open_tab, wait }
import ../helpers { at_par, on_map, open_screen, play_out, scroll, store_scores, text_of }

with test_tabs

const hexagon = ".tabletop"

// How many pixels of a part are above the screen, and how many are below it.
fn hidden(tab: BrowserTab, part: Str, height: Int) -> (F64, F64) {
  box = tab.bounding_box(css(part))
  (max(-box.y, 0.0), max(box.y + box.height - F64(height), 0.0))
}

fn expect_whole_win(tab: BrowserTab, height: Int) {
  for part in [hexagon, "#award", "#verdict", ".victory .row"] {
    expect hidden(tab, part, height) == (0.0, 0.0)
  }
}

test "on a short phone, a win shows the whole hexagon with its stars, verdict and buttons" {
  set_time_limit(120s)
  (width, height) = each((320, 568), (375, 553))
  tab = open_screen(width, height)
  scroll(tab, css(".moves"), :bottom, F64(height))
  expect hidden(tab, hexagon, height) == (0.0, 0.0) and hidden(tab, ".moves", height) == (0.0, 0.0)
  play_out(tab, "AV")
  expect_whole_win(tab, height)
  expect text_of(tab, ".victory button") == "Play again | Next puzzle"
  tab.press("enter")
  expect text_of(tab, "#title") == "The Other Way Round"
}

test "on a phone that's held sideways, a win leaves as much of the hexagon in view" {
  set_time_limit(120s)
  tab = open_screen(844, 390)
  scroll(tab, css(".moves"), :bottom, 390.0)
  play_out(tab, "A")
  (above, below) = hidden(tab, hexagon, 390)
  play_out(tab, "V")
  (now_above, now_below) = hidden(tab, hexagon, 390)
  expect now_above <= above and now_below <= below and tab.is_focused("Next puzzle")
}

// The upright screens include the smallest of each layout, and the last of the others is shorter
// than the hexagon. With every puzzle solved, the verdict is at its longest.
test "wherever the page is scrolled, a win hides none of the hexagon, and fits an upright screen" {
  set_time_limit(120s)
  tab = open_screen(320, 553)
  tab.set_reduced_motion(true)
  if each(false, true) { store_scores(tab, at_par(puzzles)) }
  play_out(tab, "A")
  upright = [(320, 553), (412, 915), (735, 736), (736, 737), (1152, 1153)]
  for (width, height) in upright[..] + [(1280, 600), (844, 390), (667, 320), (568, 230)] {
    tab.resize(width, height)
    for bottom in [2 * height, height, 150, -100] {
      scroll(tab, css(hexagon), :bottom, F64(bottom))
      (from, to) = stretch_in_view(tab, height)
      play_out(tab, "V", using: :keys)
      (now_from, now_to) = stretch_in_view(tab, height)
      expect from >= to or (now_from <= from and now_to >= to)
      if height > width { expect_whole_win(tab, height) }
      expect tab.is_focused("Next puzzle")
      tab.press("z")
    }
  }
}

// The part of the hexagon that's on the screen, in pixels from its own top.
fn stretch_in_view(tab: BrowserTab, height: Int) -> (F64, F64) {
  box = tab.bounding_box(css(hexagon))
  (max(-box.y, 0.0), min(F64(height) - box.y, box.height))
}

// A touch is followed by a click, on whatever is under the finger by then.
test "the tap that wins presses nothing else, and leaves the focus on Next puzzle" {
  set_time_limit(120s)
  tab = open_screen(320, 553)
  tab.set_reduced_motion(true)
  play_out(tab, "A")
  for corner in [1, 3, 5] {
    for bottom in [553, 500] {
      scroll(tab, css(hexagon), :bottom, F64(bottom))
      tab.tap(css("[data-corner='{corner}']"))
      wait(2s)
      expect text_of(tab, "#verdict b") == "Gathered in 2 moves!"
      expect tab.is_focused("Next puzzle")
      tab.press("z")
    }
  }
}

// No winning trip in the twelve is longer, and so the status line is long too.
test "a win by a long trip shows whole on an upright screen, though the map is far below" {
  set_time_limit(120s)
  tab = open_screen(320, 553)
  tab.set_reduced_motion(true)
  store_scores(tab, at_par(puzzles))
  tab.click("Puzzle 12")
  play_out(tab, "AATVTVVAAVAVVAVVAATV", using: :keys)
  for (width, height) in [(320, 553), (412, 915), (735, 736), (736, 737)] {
    tab.resize(width, height)
    tab.tap(on_map(:lotus))
    expect text_of(tab, "#verdict b") == "Gathered in 26 moves!"
    expect_whole_win(tab, height)
    for _ in 0..6 { tab.press("z") }
  }
}

test "the last puzzle leads back to one that's unsolved" {
  tab = open_tab("/")
  tab.set_frame_rate(2)
  tab.click("Puzzle 12")
  play_out(tab, "AATVTVAVAAVVAVVAVVV")
  expect tab.count(css("#award .earned")) == 3
  tab.click("Next puzzle")
  expect text_of(tab, "#title") == "First Fold"
}
