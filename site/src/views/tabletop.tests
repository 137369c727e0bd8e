import test_tabs { BrowserTab, css, open_tab, wait }
import ../helpers { face_in, open_screen, open_without_motion, play_out, text_of }
import ../rules/plane { polar }

with test_tabs

const table = ".tabletop"

// Moves the mouse to a point that's measured from the hexagon's center, in radii.
fn point(tab: BrowserTab, x: F64, y: F64) {
  size = tab.bounding_box(css(table)).width
  tab.point_at(css(table), size * (0.5 + x / 2.4), size * (0.5 + y / 2.4))
}

fn drag_along(tab: BrowserTab, path: [(F64, F64)]) {
  point(tab, path[0].0, path[0].1)
  tab.pointer_down()
  for (x, y) in path[1..] { point(tab, x, y) }
}

fn release(tab: BrowserTab) {
  tab.pointer_up()
  wait(2s)
}

fn corners_with_handles(tab: BrowserTab) -> List<Int> {
  [0, 1, 2, 3, 4, 5].filter(corner => tab.count(css("[data-corner='{corner}']")) == 1)
}

test "only the corners that would open have handles" {
  tab = open_tab("/")
  expect corners_with_handles(tab) == [0, 2, 4]
  play_out(tab, "A")
  expect corners_with_handles(tab) == [1, 3, 5]
}

test "pushing a handle to the center flexes the paper, and so does tapping one" {
  tab = open_tab("/")
  drag_along(tab, [(0.0, -1.0), (0.0, -0.3)])
  release(tab)
  expect face_in(tab, "#top") == :rose
  drag_along(tab, [(0.0, 1.0)])
  release(tab)
  expect face_in(tab, "#top") == :clover and text_of(tab, "#moves") == "2"
}

test "a peek inside that's taken back isn't a move" {
  tab = open_tab("/")
  drag_along(tab, [(0.0, -1.0), (0.0, 0.65)])
  expect face_in(tab, "#top") == :rose
  point(tab, 0.0, -1.0)
  release(tab)
  expect face_in(tab, "#top") == :daisy and text_of(tab, "#moves") == "0"
}

test "a swipe either way turns the paper over, but a tap on a corner that won't open does nothing" {
  tab = open_tab("/")
  drag_along(tab, [(0.0, 0.95)])
  release(tab)
  expect text_of(tab, "#moves") == "0"
  drag_along(tab, [(-0.4, 0.0), (0.4, 0.0)])
  release(tab)
  expect face_in(tab, "#top") == :clover
  drag_along(tab, [(0.4, 0.0), (-0.4, 0.0)])
  release(tab)
  expect face_in(tab, "#top") == :daisy and text_of(tab, "#moves") == "2"
}

test "a move by keyboard in the middle of a drag ends the drag" {
  tab = open_tab("/")
  drag_along(tab, [(-0.4, 0.0), (0.4, 0.0)])
  tab.press_in("Pinch up", "enter")
  point(tab, 0.6, 0.0)
  release(tab)
  expect face_in(tab, "#top") == :rose and text_of(tab, "#moves") == "1"
}

test "an Undo or a Restart in the middle of a drag ends the drag" {
  set_time_limit(120s)
  (key, moves, status) = each(
    ("z", "1", "Back one move. Rose is on top."),
    ("shift+r", "0", "Back at the start. Undo will bring back 2 moves."),
  )
  tab = open_without_motion()
  tab.click("Puzzle 6")
  play_out(tab, "AV")
  drag_along(tab, [(-0.4, 0.0), (0.4, 0.0)])
  expect tab.count(css(".tabletop.moving")) == 1
  tab.press(key)
  point(tab, 0.8, 0.0)
  release(tab)
  expect text_of(tab, "#moves") == moves and text_of(tab, "#status") == status
}

test "a second finger is ignored, and a canceled touch springs back" {
  tab = open_screen(1280, 800)
  size = tab.bounding_box(css(table)).width
  tab.finger_down(css(table), size * 0.5, size * 0.085)
  tab.finger_move(css(table), size * 0.5, size * 0.4)
  tab.finger_down(css(table), size * 0.86, size * 0.71, finger: 2)
  tab.finger_up(finger: 2)
  expect tab.count(css(".tabletop.moving")) == 1
  tab.cancel_touch()
  wait(2s)
  expect tab.count(css(".tabletop.moving")) == 0 and text_of(tab, "#moves") == "0"
}

test "a nudge springs back, and the right button does nothing" {
  tab = open_tab("/")
  drag_along(tab, [(0.0, -1.0), (0.0, -0.8)])
  release(tab)
  tab.right_click(css("[data-corner='0']"))
  expect text_of(tab, "#moves") == "0" and tab.count(css(".tabletop.moving")) == 0
}

test "after a win, no key, tap or swipe makes a move or shifts the paper, but Undo still works" {
  set_time_limit(120s)
  tab = open_tab("/")
  tab.set_frame_rate(2)
  play_out(tab, "AV")
  play_out(tab, "AT", using: :keys)
  expect text_of(tab, "#moves") == "2"
  for corner in 0..6 {
    tip = polar(1.0, 60.0 * F64(corner))
    drag_along(tab, [(tip.x, tip.y)])
    release(tab)
  }

  for path in [[(0.0, -1.0), (0.0, -0.3)], [(-0.4, 0.0), (0.4, 0.0)]] {
    drag_along(tab, path)
    expect tab.count(css(".tabletop.moving")) == 0
    release(tab)
  }

  expect text_of(tab, "#verdict b") == "Gathered in 2 moves!" and text_of(tab, "#award") == "★★★"
  expect face_in(tab, "#top") == :clover
  tab.click("Undo")
  expect text_of(tab, "#moves") == "1"
  play_out(tab, "T")
  expect text_of(tab, "#verdict b") == "Gathered in 2 moves!" and face_in(tab, "#top") == :daisy
}

test "a swipe doesn't cut the winning flex short" {
  set_time_limit(120s)
  tab = open_tab("/")
  tab.set_frame_rate(4)
  play_out(tab, "A")
  tab.click("Pinch down")
  drag_along(tab, [(-0.4, 0.0), (0.4, 0.0)])
  expect tab.count(css(".tabletop.moving")) == 1
  release(tab)
  expect text_of(tab, "#verdict b") == "Gathered in 2 moves!"
}

// Ruby's triangle is at the lower right, and its middle is 0.577 radii from the center.
test "a ladybug is drawn in the middle of her triangle" {
  tab = open_tab("/")
  (whole, ruby) =
    (tab.bounding_box(css(table)), tab.bounding_box(css("#top [data-ladybug=ruby] .edge")))
  expect ((ruby.x + ruby.width / 2.0 - whole.x) / whole.width).is_near(0.5 + 0.289 / 2.4, 0.005)
  expect ((ruby.y + ruby.height / 2.0 - whole.y) / whole.height).is_near(0.5 + 0.5 / 2.4, 0.005)
}

test "a swipe that starts off the paper does nothing" {
  tab = open_tab("/")
  drag_along(tab, [(-1.1, 0.0), (0.4, 0.0)])
  release(tab)
  expect text_of(tab, "#moves") == "0"
}

test "each handle is drawn where a tap takes hold of it" {
  set_time_limit(120s)
  tab = open_tab("/")
  tab.set_frame_rate(2)

  // These pinches would win the first two puzzles, and a win ends the game.
  tab.click("Puzzle 3")
  for corner in 0..6 {
    tab.click(css("[data-corner='{corner}']"))
    wait(2s)
    expect text_of(tab, "#moves") == "{corner + 1}"
  }
}

// Presses the middle of a handle with a finger, which slips by this many pixels before it lifts.
fn tap_handle(tab: BrowserTab, corner: Int, slip: Point) {
  (whole, handle) =
    (tab.bounding_box(css(table)), tab.bounding_box(css("[data-corner='{corner}']")))
  (x, y) = (handle.x - whole.x + handle.width / 2.0, handle.y - whole.y + handle.height / 2.0)
  tab.finger_down(css(table), x, y)
  tab.finger_move(css(table), x + slip.x, y + slip.y)
  tab.finger_up()
  wait(2s)
}

test "on a phone, a finger that slips a little still taps a handle" {
  tab = open_screen(390, 760)
  tap_handle(tab, 0, Point { x: 8.0, y: 0.0 })
  expect text_of(tab, "#moves") == "1"
}

// Chromium lets a finger slip by 15 pixels on a button.
test "on any screen, a handle takes each tap that a button would, and a nudge isn't one" {
  set_time_limit(120s)
  (width, height) = each((320, 568), (800, 1100), (1600, 1200))
  tab = open_screen(width, height)

  // These pinches would win the first two puzzles, and a win ends the game.
  tab.click("Puzzle 3")
  for corner in 0..6 {
    tap_handle(tab, corner, polar(25.0, 120.0 * F64(corner)))
    expect text_of(tab, "#moves") == "{corner}"
    tap_handle(tab, corner, polar(15.0, 120.0 * F64(corner)))
    expect text_of(tab, "#moves") == "{corner + 1}"
  }
}
