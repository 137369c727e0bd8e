import test_tabs { BrowserTab, css, open_blank_tab, wait }
import ./helpers { link_to, my_puzzles, standing, text_of }
import ./rules/plane { Point }
import ./rules/puzzles { puzzles }

with test_tabs

type Hand = mouse | finger

// Opens a screen that's showing "One".
fn open_screen(hand: Hand, width: Int, height: Int) -> BrowserTab {
  tab = open_blank_tab()
  if hand == :finger { tab.add_touch_screen() }
  tab.set_frame_rate(2)
  tab.resize(width, height)
  tab.visit(link_to(puzzles[0].layout(), "One"))
  tab
}

fn middle_of(tab: BrowserTab, target: Str) -> Point {
  box = tab.bounding_box(target)
  Point { x: box.x + box.width / 2.0, y: box.y + box.height / 2.0 }
}

// Presses a point of the window. The test fails unless the target is there.
fn press(tab: BrowserTab, hand: Hand, target: Str, at: Point) {
  box = tab.bounding_box(target)
  if hand == :finger {
    tab.finger_down(target, at.x - box.x, at.y - box.y)
    tab.finger_up()
  } else {
    tab.point_at(target, at.x - box.x, at.y - box.y)
    tab.pointer_down()
    tab.pointer_up()
  }
}

// Scrolls until the target's middle is this far from the top.
fn scroll(tab: BrowserTab, target: Str, y: F64) {
  tab.scroll_by(css("html"), 0.0, (middle_of(tab, target).y - y).round())
}

const paper = css(".tabletop")

test "a double click on the Remove that confirms doesn't pinch the corner behind it, as a later click does" {
  set_time_limit(120s)
  (width, height) = each((1280, 900), (1920, 950))
  (pause, moves, undone) = each((120ms, "0", "18"), (1s, "1", "0"))
  tab = open_screen(:mouse, width, height)
  tab.click("Puzzle 12")
  for key in "a a t v t v a v a a v v a v v a v v".words() { tab.press(key) }
  tab.click("Restart")
  tab.click("Remove One")
  wait(1s)
  spot = middle_of(tab, "Remove")
  press(tab, :mouse, "Remove", spot)
  wait(pause)
  press(tab, :mouse, paper, spot)
  expect my_puzzles(tab) == "" and text_of(tab, "#moves") == moves
  tab.click("Undo")
  expect text_of(tab, "#moves") == undone
}

test "a double tap on a puzzle's name opens it, and doesn't pinch the corner that scrolls there" {
  set_time_limit(120s)
  tab = open_screen(:finger, 375, 667)
  tab.click("Puzzle 2")
  scroll(tab, "One", 291.0)
  wait(1s)
  spot = Point { x: 89.0, y: 291.0 }
  press(tab, :finger, "One", spot)
  wait(120ms)
  press(tab, :finger, css(".handle[data-corner='4']"), spot)
  expect standing(tab) == "One | 0 | 2 | –"
}

test "both halves of a double click count on a button or a corner that stays put" {
  set_time_limit(120s)
  hand = each(Hand.all)
  tab = open_screen(hand, 1280, 900)
  for (puzzle, target, moves) in [
    (6, Text("Turn over"), "2"),
    (6, Text("Undo"), "0"),
    (12, css("[data-corner='0']"), "2"),
  ] {
    tab.click("Puzzle {puzzle}")
    spot = middle_of(tab, target)
    for _ in 0..2 {
      press(tab, hand, target, spot)
      wait(120ms)
    }

    expect text_of(tab, "#moves") == moves
  }
}
