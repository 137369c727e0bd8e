import test_tabs { BrowserTab, css, open_tab, wait }
import ../helpers {
  artwork_for, artwork_in, choose, copy_puzzle, everything_saved, face_in, find_every_face,
  ladybugs_in, leaves_in, numbers_in, on_map, open_screen, outline_in, play_out, standing, tab_to,
  text_of,
}
import ../rules/puzzles { puzzles }

with test_tabs

test "a face is a question mark until it's opened, and stays found after Undo" {
  tab = open_tab("/")
  expect text_of(tab, "#found") == "2 of 3 faces found"
    and text_of(tab, "[data-station=rose]") == "?"
  expect tab.count(css("[data-station=rose] .pinch-up")) == 1
    and tab.count(css("#map .walked")) == 1
  play_out(tab, "A")
  expect tab.attribute(css("#map .current"), "data-link") == "daisy rose"
  expect tab.attribute(css("#map .top"), "data-station") == "rose"
  expect tab.count(css("[data-station=clover] .pinch-down")) == 1
  expect tab.count(css("#map .pinch-mark")) == 1
  tab.click("Undo")
  expect text_of(tab, "#found") == "3 of 3 faces found"
    and face_in(tab, "[data-station=rose]") == :rose
  expect tab.attribute(css("#map .current"), "data-link") == "daisy clover"
}

// Daisy is on triangles 0, 1, 3, 4, 6 and 7, and Clover is on 0, 2, 3, 5, 6 and 8.
test "each small face has its own leaves, and the ladybugs as they are now" {
  tab = open_tab("/")
  expect leaves_in(tab, "[data-station=daisy]") == ["skye 4"]
  expect leaves_in(tab, "[data-station=clover]") == ["sunny 0"]
  expect ladybugs_in(tab, "[data-station=clover]") == ["ruby 2", "sunny 5"]
  play_out(tab, "A")
  expect ladybugs_in(tab, "[data-station=clover]") == ["ruby 2", "sunny 0"]
  expect ladybugs_in(tab, "[data-station=daisy]") == ["ruby 2", "sunny 0", "skye 5"]
}

test "faces that are more than a flex away are off the map" {
  tab = open_tab("/")
  tab.click("Puzzle 11")
  expect text_of(tab, "#map text") == "1 Daisy | ? | 2 Clover"
  play_out(tab, "A")
  expect text_of(tab, "#map text") == "1 Daisy | ? | 3 Rose | 2 Clover"
  expect tab.count(css("#map line")) == 5 and text_of(tab, "#found") == "3 of 7 faces found"
}

test "every small face of every puzzle has its six panels in order, with their leaves and ladybugs" {
  set_time_limit(120s)
  tab = open_tab("/")
  game = find_every_face(tab, each(0..puzzles.size))
  count = game.strip.triangles.size / 3
  expect text_of(tab, "#found") == "{count} of {count} faces found"
  for face in Face.all[..count] {
    station = "[data-station={face.name}]"
    expect text_of(tab, "{station} .name") == "{face.number()} {face.title}"
    expect tab.count(css("{station} [data-place]")) == 6
    for place, panel in game.strip.panels_of(face) {
      cell = "{station} [data-place='{place}']"
      expect artwork_in(tab, cell) == artwork_for(panel, game.puzzle, game.position.perches)
      expect outline_in(tab, cell).middle().distance(polar(0.577, 60.0 * F64(place) + 30.0)) < 0.01
    }
  }

  expect tab.count(css("#map .leaf")) == game.puzzle.leaves.size
  expect tab.count(css("#map .ladybug")) == 2 * game.puzzle.starts.size
}

fn station_at(tab: BrowserTab, face: Face) -> Point {
  [x, y] = numbers_in(tab, "[data-station={face.name}]", "transform") else panic("it isn't placed")
  Point { x, y }
}

test "on a map of seven faces, each link joins its two faces, and the marks show where the player is" {
  set_time_limit(120s)
  tab = open_tab("/")
  game = find_every_face(tab, each(10, 11))
  expect tab.count(css("#map line")) == 11
  for link in game.chart.links() {
    line = "[data-link='{link.one.name} {link.another.name}']"
    expect tab.count(css("{line}.walked")) == if link.is_walked { 1 } else { 0 }
    for (face, end) in [(link.one, 1), (link.another, 2)] {
      drawn = Point { x: numbers_in(tab, line, "x{end}")[0], y: numbers_in(tab, line, "y{end}")[0] }
      expect drawn.distance(station_at(tab, face)) < 0.001
    }
  }

  hexagon = game.position.hexagon
  expect tab.attribute(css("#map .top"), "data-station") == game.top_face(hexagon).name
  expect tab.attribute(css("#map .bottom"), "data-station") == game.bottom_face(hexagon).name
}

// Around each ladybug that's on a leaf, enough of the leaf shows to tell whose it is.
fn expect_leaves_to_show(tab: BrowserTab, drawing: Str) {
  leaves = tab.bounding_boxes(css("{drawing} .leaf:has(~ g .ladybug)"))
  bodies = tab.bounding_boxes(css("{drawing} .leaf + .hole + g .edge"))
  expect bodies.size == leaves.size
  for i, leaf in leaves {
    expect bodies[i].width.hypot(bodies[i].height) < 0.7 * leaf.width.hypot(leaf.height)
  }
}

test "on the map, Sunny doesn't hide the leaf that she has stepped onto" {
  tab = open_tab("/")
  tab.set_reduced_motion(true)
  play_out(tab, "A")
  expect_leaves_to_show(tab, "[data-station=clover]")
}

// By the end of this solution, every kind of leaf has a ladybug on it.
test "no drawing lets a ladybug hide a leaf of any kind" {
  set_time_limit(120s)
  tab = open_tab("/")
  tab.set_reduced_motion(true)
  tab.click("Puzzle 12")
  play_out(tab, "AATVTVAVAAVVAVVAVV", using: :keys)
  expect_leaves_to_show(tab, "#underside")
  play_out(tab, "V", using: :keys)
  for kind in ["ruby", "sunny", "skye", "plum"] {
    expect tab.count(css("#map .leaf.kind-{kind}:has(~ g .ladybug)")) > 0
  }

  for drawing in ["#top", "#strip", "#map"] { expect_leaves_to_show(tab, drawing) }
  tab.click("Puzzle 11")
  tab.click("Fold your own")
  expect_leaves_to_show(tab, "#sheet")
}

fn open_puzzle(number: Int, letters: Str) -> BrowserTab {
  tab = open_tab("/")
  tab.set_frame_rate(2)
  tab.click("Puzzle {number}")
  play_out(tab, letters)
  tab
}

// What a screen reader calls each face that can be chosen.
fn offers(tab: BrowserTab) -> List<Text> {
  Face.all
    .filter(face => tab.count(on_map(face)) > 0 and tab.is_enabled(on_map(face)))
    .map(face => tab.name_of(on_map(face)))
}

// The count of moves, the face on top and the one underneath.
fn state(tab: BrowserTab) -> (Text, Face?, Face?) {
  (text_of(tab, "#moves"), face_in(tab, "#top"), face_in(tab, "#underside"))
}

fn undo(tab: BrowserTab) {
  tab.click("Undo")
  wait(2s)
}

test "trip case 1: a found face can be chosen, but not the top one or a question mark" {
  tab = open_tab("/")
  before = (tab.screen(), everything_saved(tab))
  for face in ["daisy", "rose"] {
    at = station_at(tab, Face.from_name(face) else panic("no such face"))
    (map, scale) = (tab.bounding_box(css("#map")), tab.bounding_box(css("#map")).width / 2.5)
    tab.point_at(css(".sheet"), map.width / 2.0 + at.x * scale, map.width / 2.0 + at.y * scale)
    tab.pointer_down()
    tab.pointer_up()
    wait(2s)
    expect (tab.screen(), everything_saved(tab)) == before
  }

  expect offers(tab) == ["Go to Clover: 1 move"]
    and tab.name_of(on_map(:daisy)) == "Daisy is on top"
  choose(tab, :clover)
  expect text_of(tab, "#status, #moves") == "1 | Turn over. Clover is on top."
  choose(tab, :daisy)
  expect state(tab) == ("2", :daisy, :clover)
}

fn expect_case_2(tab: BrowserTab) {
  play_out(tab, "AA")
  expect offers(tab) == ["Go to Daisy: 1 move", "Go to Clover: 3 moves", "Go to Rose: 1 move"]
  choose(tab, :clover)
  expect text_of(tab, "#status") == "▼, ▲, ▲. Clover is on top. Ruby and Skye stepped across."
  expect state(tab) == ("5", :clover, :rose)
  tab.click("Hint")
  expect text_of(tab, "#status").ends_with("You can finish in 8 moves.")
  undo(tab)
  expect text_of(tab, "#moves") == "4" and face_in(tab, "#top") == :rose
  expect tab.texts(css(".where"))[0] == "Underneath" and tab.texts(css(".where"))[2] == "Underneath"
}

test "trip case 2: a tie goes to ▼, and Undo takes back one move" {
  expect_case_2(open_puzzle(6, ""))
}

test "trip case 3: a trip's moves outlast a reload" {
  tab = open_puzzle(4, "AVV")
  choose(tab, :daisy)
  expect text_of(tab, "#status") == "▲, ▼, ▼. Daisy is on top. Sunny and Skye stepped across."
  tab.reload()
  expect text_of(tab, "#moves") == "6" and text_of(tab, ".where") == "Inside | Underneath | On top"
  undo(tab)
  expect text_of(tab, "#moves") == "5" and face_in(tab, "#top") == :clover
}

test "trip case 4: Sunny steps across and back, and is named once" {
  tab = open_puzzle(7, "AAVV")
  choose(tab, :clover)
  expect text_of(tab, "#status, #moves")
    == "8 | ▲, ▼, ▼, ▼. Clover is on top. Sunny stepped across."
}

test "trip case 6: a trip may strand the ladybugs, and works in a dead end" {
  tab = open_puzzle(12, "AV")
  expect tab.count(css("#stranded")) == 0
  choose(tab, :daisy)
  expect text_of(tab, "#status") == "▲. Daisy is on top. Ruby and Skye stepped across."
  expect text_of(tab, "#stranded") == "They can’t all meet from here. Undo or restart."
  choose(tab, :clover)
  expect text_of(tab, "#moves") == "4" and face_in(tab, "#top") == :clover
}

test "trip case 7: a face can be chosen after a Restart, which ends the offer to take that back" {
  tab = open_puzzle(5, "AA")
  tab.click("Restart")
  expect text_of(tab, "#status") == "Back at the start. Undo will bring back 2 moves."
  expect tab.name_of(on_map(:bluebell)) == "Go to Bluebell: 2 moves"
  choose(tab, :bluebell)
  expect text_of(tab, "#status") == "▲, ▲. Bluebell is on top. Ruby stepped across."
  undo(tab)
  expect text_of(tab, "#moves") == "1" and face_in(tab, "#top") == :rose
}

test "trip case 8: a trip in a homemade copy leaves the original alone" {
  set_time_limit(120s)
  tab = open_puzzle(6, "")
  copy_puzzle(tab, 6)
  tab.click("Play it")
  expect_case_2(tab)
  tab.click("Puzzle 6")
  expect text_of(tab, "#moves") == "0" and offers(tab) == ["Go to Clover: 1 move"]
}

test "choosing the top face leaves a hint, and the offer to take back a Restart" {
  tab = open_puzzle(5, "AA")
  for label in ["Restart", "Hint"] { tab.click(label) }
  before = (tab.screen(), everything_saved(tab))
  tab.press_in(on_map(:daisy), "enter")
  expect (tab.screen(), everything_saved(tab)) == before and tab.count(css(".hinted")) == 1
  choose(tab, :rose)
  expect tab.count(css(".hinted")) == 0
}

test "a trip is counted at once, and one that's chosen before the paper settles counts too" {
  tab = open_puzzle(6, "AA")
  tab.click(on_map(:clover))
  expect state(tab) == ("5", :rose, :daisy)
  tab.click(on_map(:rose))
  wait(2s)
  expect state(tab) == ("6", :rose, :clover)
}

test "another tab takes up a trip, and offers trips from where it ended" {
  tab = open_puzzle(6, "AA")
  other = open_tab("/")
  choose(tab, :clover)
  expect state(other) == ("5", :clover, :rose) and offers(other) == offers(tab)
  choose(other, :rose)
  expect state(tab) == ("6", :rose, :clover)
}

test "a trip that gathers the ladybugs stops there, is scored, and leaves no face to choose" {
  tab = open_puzzle(3, "AVV")
  expect tab.name_of(on_map(:daisy)) == "Go to Daisy: 3 moves"
  choose(tab, :daisy)
  expect text_of(tab, "#status") == "▲, ▼. Clover is on top. Ruby stepped across."
  expect standing(tab) == "A Fork in the Paper | 5 | 5 | 5" and tab.is_focused("Next puzzle")
  expect offers(tab).is_empty() and tab.count(css(".cost")) == 0
  before = (tab.screen(), everything_saved(tab))
  tab.press_in(on_map(:daisy), "enter")
  expect (tab.screen(), everything_saved(tab)) == before
  undo(tab)
  expect text_of(tab, "#moves") == "4" and tab.name_of(on_map(:daisy)) == "Go to Daisy: 2 moves"
}

const case_5_offers: List<Text> = [
  "Go to Daisy: 1 move",
  "Go to Clover: 6 moves",
  "Go to Rose: 4 moves",
  "Go to Bluebell: 3 moves",
  "Go to Marigold: 1 move",
]

fn expect_end_of_case_5(tab: BrowserTab) {
  expect text_of(tab, "#status").starts_with("▲, ▼, ▼, ▲, ▲, ▲. Clover is on top.")
  expect state(tab) == ("11", :clover, :rose)
    and text_of(tab, ".where") == "Inside | Inside | Inside"
}

test "trip case 5, by taps at 320 × 568" {
  set_time_limit(120s)
  tab = open_screen(320, 568)
  tab.tap("Puzzle 11")
  play_out(tab, "AAVVV", using: :taps)
  wait(2s)
  expect offers(tab) == case_5_offers
  tab.tap(on_map(:clover))
  wait(2s)
  expect_end_of_case_5(tab)
}

test "trip case 5, by keyboard alone, which keeps the focus and the place on the page" {
  set_time_limit(120s)
  tab = open_tab("/")
  tab.set_frame_rate(2)
  (width, height, key) = each((320, 568, "space"), (1280, 600, "enter"))
  tab.resize(width, height)
  tab_to(tab, "Puzzle 11")
  tab.press("enter")
  play_out(tab, "AAVVV", using: :keys)
  wait(2s)
  expect offers(tab) == case_5_offers
  tab_to(tab, on_map(:clover))
  expect text_of(tab, ".cost") == "Go to Clover: 6 moves"
  before = tab.bounding_box(on_map(:clover))

  // The second press is on the top face, and neither moves nor scrolls.
  for _ in 0..2 {
    tab.press(key)
    wait(2s)
    expect_end_of_case_5(tab)
    expect tab.is_focused(on_map(:clover)) and text_of(tab, ".cost") == ""
    expect (tab.bounding_box(on_map(:clover)).y - before.y).abs() < 1.0
  }

  tab.press("z")
  expect text_of(tab, ".cost") == "Go to Clover: 1 move"
  tab.press("shift+tab")
  expect tab.is_focused(on_map(:rose))
}

test "each button lies over its own face, and its cost shows whole under the pointer" {
  set_time_limit(120s)
  tab = open_tab("/")
  tab.set_reduced_motion(true)
  game = find_every_face(tab, each(1, 3, 5, 6, 10))
  for width in [320, 736, 1280] {
    tab.resize(width, 720)
    for face in game.chart.faces() {
      tab.hover(css("#title"))
      expect text_of(tab, ".cost") == ""
      tab.hover(on_map(face))
      (button, map) = (tab.bounding_box(on_map(face)), tab.bounding_box(css("#map")))
      center = station_at(tab, face).plus(Point { x: 1.25, y: 1.25 }).times(map.width / 2.5)
      name = tab.bounding_box(css("[data-station={face.name}] .name"))
      expect (button.x + button.width / 2.0 - map.x - center.x).abs() < 1.0
      expect button.y + 25.0 < map.y + center.y
        and name.y + name.height / 2.0 < button.y + button.height - 4.0
      expect button.width >= 44.0
      expect tab.bounding_boxes(css(".destination")).count(other => other.overlaps(button)) == 1
      if face == game.top_face(game.position.hexagon) {
        expect text_of(tab, ".cost") == ""
      } else {
        expect text_of(tab, ".cost") == tab.name_of(on_map(face))
        cost = tab.bounding_box(css(".cost"))
        expect cost.overlaps(button)
          and map.x <= cost.x
          and cost.x + cost.width <= map.x + map.width
      }
    }
  }
}

test "a face's button stays under the pointer while it's pressed" {
  tab = open_tab("/")
  tab.hover(on_map(:clover))
  before = tab.bounding_box(on_map(:clover))
  tab.pointer_down()
  wait(1s)
  expect tab.bounding_box(on_map(:clover)) == before
}
