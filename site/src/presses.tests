import test_tabs { BoundingBox, BrowserTab, css, wait }
import ./helpers {
  Hand, everything_saved, judgment, link_to_one, my_puzzles, open_screen, panels_with, play_out,
  put_ladybug, scroll, standing, tap_leaves, text_of,
}
import ./rules/plane { Point }

with test_tabs

fn middle_of(tab: BrowserTab, target: Str) -> Point {
  box = tab.bounding_box(target)
  Point { x: box.x + box.width / 2.0, y: box.y + box.height / 2.0 }
}

// Presses a point of the window. The test fails unless the target is there.
fn press(tab: BrowserTab, hand: Hand, target: Str, at: Point) {
  box = tab.bounding_box(target)
  if hand == :finger {
    tab.finger_down(target, at.x - box.x, at.y - box.y)
    tab.finger_up()
  } else {
    tab.point_at(target, at.x - box.x, at.y - box.y)
    tab.pointer_down()
    tab.pointer_up()
  }
}

const paper = css(".tabletop")

test "a double click on the Remove that confirms doesn't pinch the corner behind it, as a later click does" {
  set_time_limit(120s)
  (width, height) = each((1280, 900), (1920, 950))
  (pause, moves, undone) = each((120ms, "0", "18"), (1s, "1", "0"))
  tab = open_screen(width, height, hand: :mouse, at: link_to_one)
  tab.click("Puzzle 12")
  play_out(tab, "AATVTVAVAAVVAVVAVV", using: :keys)
  tab.click("Restart")
  tab.click("Remove One")
  wait(1s)
  spot = middle_of(tab, "Remove")
  press(tab, :mouse, "Remove", spot)
  wait(pause)
  press(tab, :mouse, paper, spot)
  expect my_puzzles(tab) == "" and text_of(tab, "#moves") == moves
  tab.click("Undo")
  expect text_of(tab, "#moves") == undone
}

test "a double tap on a puzzle's name opens it, and doesn't pinch the corner that scrolls there" {
  set_time_limit(120s)
  tab = open_screen(375, 667, at: link_to_one)
  tab.click("Puzzle 2")
  scroll(tab, "One", :middle, 291.0)
  wait(1s)
  spot = Point { x: 89.0, y: 291.0 }
  press(tab, :finger, "One", spot)
  wait(120ms)
  press(tab, :finger, css(".handle[data-corner='4']"), spot)
  expect standing(tab) == "One | 0 | 2 | –"
}

test "both halves of a double click count on a button or a corner that stays put" {
  set_time_limit(120s)
  hand = each(Hand.all)
  tab = open_screen(1280, 900, hand: hand, at: link_to_one)
  for (puzzle, target, moves) in [
    (6, Text("Turn over"), "2"),
    (6, Text("Undo"), "0"),
    (12, css("[data-corner='0']"), "2"),
  ] {
    tab.click("Puzzle {puzzle}")
    spot = middle_of(tab, target)
    for _ in 0..2 {
      press(tab, hand, target, spot)
      wait(120ms)
    }

    expect text_of(tab, "#moves") == moves
  }
}

test "a quick click on a corner counts if it's far from the click that closed a dialog" {
  set_time_limit(120s)
  tab = open_screen(1280, 900, hand: :mouse, at: link_to_one)
  tab.set_reduced_motion(true)
  tab.click("Puzzle 1")
  tab.click("How to play")
  wait(1s)
  press(tab, :mouse, "Close", middle_of(tab, "Close"))
  wait(120ms)
  corner = css("[data-corner='4']")
  press(tab, :mouse, corner, middle_of(tab, corner))
  expect text_of(tab, "#moves") == "1"
}

// All that can be pressed now to change the game, or leave it.
fn controls_in(tab: BrowserTab) -> List<Text> {
  controls = [0, 1, 2, 3, 4, 5].map(corner => css("[data-corner='{corner}']"))
    + ["Pinch up", "Pinch down", "Turn over", "Undo", "Restart", "Play again", "Next puzzle"]
    + ["daisy", "clover"].map(face => css("[data-destination={face}]"))
  controls.filter(it => tab.count(it) == 1 and tab.is_enabled(it))
}

// A point of the window that's well inside both boxes, if there is one.
fn shared_point(one: BoundingBox, another: BoundingBox) -> Point? {
  (left, right) = (max(one.x, another.x), min(one.x + one.width, another.x + another.width))
  (top, bottom) = (max(one.y, another.y), min(one.y + one.height, another.y + another.height))
  if right - left < 20.0 or bottom - top < 20.0 { return none }
  Point { x: (left + right) / 2.0, y: (top + bottom) / 2.0 }
}

fn expect_just_first_tap(tab: BrowserTab, first: Str, second: Str, spot: Point) {
  wait(1s)
  press(tab, :finger, first, spot)
  wait(120ms)
  before = (second, standing(tab), everything_saved(tab))
  press(tab, :finger, second, spot)
  expect (second, standing(tab), everything_saved(tab)) == before
}

fn start_over(tab: BrowserTab, letters: Str) {
  tab.press("shift+r")
  play_out(tab, letters, using: :keys)
  wait(1s)
}

// A puzzle's name scrolls up to the game. A win scrolls down to its buttons, and with reduced
// motion it does so at once.
test "the second half of a double tap does nothing to any control that the first scrolled there" {
  set_time_limit(240s)
  (first, letters) = each((css("[data-corner='3']"), "A"), (Text("One"), "TT"))
  tab = open_screen(375, 500, at: link_to_one)
  tab.set_reduced_motion(true)
  start_over(tab, letters)
  scroll(tab, first, :middle, 450.0)
  press(tab, :finger, first, middle_of(tab, first))
  landings = controls_in(tab).map(it => (it, tab.bounding_box(it)))
  var tried = 0
  for (second, landing) in landings {
    start_over(tab, letters)
    scroll(tab, first, :middle, (landing.y + landing.height / 2.0).clamp(30.0, 470.0))
    spot = shared_point(tab.bounding_box(first), landing) else continue
    expect_just_first_tap(tab, first, second, spot)
    tried += 1
  }

  expect tried > 0
}

test "the second half of a double tap does nothing to any control that was behind a dialog" {
  set_time_limit(240s)
  (opener, first) =
    each(("Remove One", "Cancel"), ("How to play", "Close"), ("Make your own", "Close"))
  tab = open_screen(375, 667, at: link_to_one)
  start_over(tab, "TT")
  tab.click(opener)
  wait(1s)
  (button, level) = (tab.bounding_box(first), middle_of(tab, first).y)
  tab.press("escape")
  var tried = 0
  for second in controls_in(tab) {
    scroll(tab, second, :middle, level)
    spot = shared_point(button, tab.bounding_box(second)) else continue

    // A click would scroll to the opener.
    tab.fire_event(opener, "click")
    expect_just_first_tap(tab, first, second, spot)
    tried += 1
  }

  expect tried > 0
}

test "a double tap or click in the workshop puts nothing on the panel that its first half moved there" {
  set_time_limit(120s)
  tab = open_screen(320, 568, at: link_to_one)
  tab.click("Make your own")
  put_ladybug(tab, :plum, 9)
  tap_leaves(tab, :plum, "F7")

  // This leaves the strip still, which mustn't excuse a later press.
  tab.tap("Put a leaf")
  tab.scroll_by(css(".workshop"), 0.0, 2000.0)
  wait(1s)

  // Taking off her idle leaf takes some lines from the foot of the workshop, so the strip moves
  // down.
  spot = middle_of(tab, "F7").minus(Point { x: 0.0, y: 10.0 })
  if each(Hand.all) == :finger {
    press(tab, :finger, "F7", spot)
    wait(120ms)
    press(tab, :finger, "F6", spot)
  } else {
    // Stet goes by the browser's count of clicks, and each `press` by a mouse counts as a first.
    panel = tab.bounding_box("F7")
    tab.point_at("F7", spot.x - panel.x, spot.y - panel.y)
    tab.double_click("F7")
  }

  expect panels_with(tab, ":has(.leaf)") == ""
}

test "both halves of a double click or tap count on a panel of the workshop that stays put" {
  set_time_limit(120s)
  (hand, width, height) = each((Hand.mouse, 1280, 900), (Hand.finger, 375, 667))
  tab = open_screen(width, height, hand: hand, at: link_to_one)
  tab.set_reduced_motion(true)
  tab.click("Make your own")
  put_ladybug(tab, :plum, 9)
  tab.click("Put a leaf")
  tab.focus("F2")
  wait(2s)
  spot = middle_of(tab, "F2")
  for leaves in ["F2", ""] {
    press(tab, hand, "F2", spot)
    wait(120ms)
    expect panels_with(tab, ":has(.leaf)") == leaves
  }

  tab.click("Undo")
  expect panels_with(tab, ":has(.leaf.kind-plum)") == "F2" and panels_with(tab, ".idle") == "F2"
  expect judgment(tab) == "Par 1"
}
