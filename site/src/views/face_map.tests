import test_tabs { BrowserTab, css, open_tab, wait }
import ../helpers {
  artwork_for, artwork_in, face_in, find_every_face, ladybugs_in, leaves_in, numbers_in, on_map,
  outline_in, play_out, station_at, text_of,
}
import ../rules/puzzles { puzzles }

with test_tabs

test "a face is a question mark until it's opened, and stays found after Undo" {
  tab = open_tab("/")
  expect text_of(tab, "#found") == "2 of 3 faces found"
    and text_of(tab, "[data-station=rose]") == "?"
  expect tab.count(css("[data-station=rose] .pinch-up")) == 1
    and tab.count(css("#map .walked")) == 1
  play_out(tab, "A")
  expect tab.attribute(css("#map .current"), "data-link") == "daisy rose"
  expect tab.attribute(css("#map .top"), "data-station") == "rose"
  expect tab.count(css("[data-station=clover] .pinch-down")) == 1
  expect tab.count(css("#map .pinch-mark")) == 1
  tab.click("Undo")
  expect text_of(tab, "#found") == "3 of 3 faces found"
    and face_in(tab, "[data-station=rose]") == :rose
  expect tab.attribute(css("#map .current"), "data-link") == "daisy clover"
}

// Daisy is on triangles 0, 1, 3, 4, 6 and 7, and Clover is on 0, 2, 3, 5, 6 and 8.
test "each small face has its own leaves, and the ladybugs as they are now" {
  tab = open_tab("/")
  expect leaves_in(tab, "[data-station=daisy]") == ["skye 4"]
  expect leaves_in(tab, "[data-station=clover]") == ["sunny 0"]
  expect ladybugs_in(tab, "[data-station=clover]") == ["ruby 2", "sunny 5"]
  play_out(tab, "A")
  expect ladybugs_in(tab, "[data-station=clover]") == ["ruby 2", "sunny 0"]
  expect ladybugs_in(tab, "[data-station=daisy]") == ["ruby 2", "sunny 0", "skye 5"]
}

test "faces that are more than a flex away are off the map" {
  tab = open_tab("/")
  tab.click("Puzzle 11")
  expect text_of(tab, "#map text") == "1 Daisy | ? | 2 Clover"
  play_out(tab, "A")
  expect text_of(tab, "#map text") == "1 Daisy | ? | 3 Rose | 2 Clover"
  expect tab.count(css("#map line")) == 5 and text_of(tab, "#found") == "3 of 7 faces found"
}

test "every small face of every puzzle has its six panels in order, with their leaves and ladybugs" {
  set_time_limit(120s)
  tab = open_tab("/")
  game = find_every_face(tab, each(0..puzzles.size))
  count = game.strip.triangles.size / 3
  expect text_of(tab, "#found") == "{count} of {count} faces found"
  for face in Face.all[..count] {
    station = "[data-station={face.name}]"
    expect text_of(tab, "{station} .name") == "{face.number()} {face.title}"
    expect tab.count(css("{station} [data-place]")) == 6
    for place, panel in game.strip.panels_of(face) {
      cell = "{station} [data-place='{place}']"
      expect artwork_in(tab, cell) == artwork_for(panel, game.puzzle, game.position.perches)
      expect outline_in(tab, cell).middle().distance(polar(0.577, 60.0 * F64(place) + 30.0)) < 0.01
    }
  }

  expect tab.count(css("#map .leaf")) == game.puzzle.leaves.size
  expect tab.count(css("#map .ladybug")) == 2 * game.puzzle.starts.size
}

test "on a map of seven faces, each link joins its two faces, and the marks show where the player is" {
  set_time_limit(120s)
  tab = open_tab("/")
  game = find_every_face(tab, each(10, 11))
  expect tab.count(css("#map line")) == 11
  for link in game.chart.links() {
    line = "[data-link='{link.one.name} {link.another.name}']"
    expect tab.count(css("{line}.walked")) == if link.is_walked { 1 } else { 0 }
    for (face, end) in [(link.one, 1), (link.another, 2)] {
      drawn = Point { x: numbers_in(tab, line, "x{end}")[0], y: numbers_in(tab, line, "y{end}")[0] }
      expect drawn.distance(station_at(tab, face)) < 0.001
    }
  }

  expect tab.attribute(css("#map .top"), "data-station") == game.top_face().name
  expect tab.attribute(css("#map .bottom"), "data-station") == game.bottom_face().name
}

// Around each ladybug that's on a leaf, enough of the leaf shows to tell whose it is.
fn expect_leaves_to_show(tab: BrowserTab, drawing: Str) {
  leaves = tab.bounding_boxes(css("{drawing} .leaf:has(~ g .ladybug)"))
  bodies = tab.bounding_boxes(css("{drawing} .leaf + .hole + g .edge"))
  expect bodies.size == leaves.size
  for i, leaf in leaves {
    expect bodies[i].width.hypot(bodies[i].height) < 0.7 * leaf.width.hypot(leaf.height)
  }
}

test "on the map, Sunny doesn't hide the leaf that she has stepped onto" {
  tab = open_tab("/")
  tab.set_reduced_motion(true)
  play_out(tab, "A")
  expect_leaves_to_show(tab, "[data-station=clover]")
}

// By the end of this solution, every kind of leaf has a ladybug on it.
test "no drawing lets a ladybug hide a leaf of any kind" {
  set_time_limit(120s)
  tab = open_tab("/")
  tab.set_reduced_motion(true)
  tab.click("Puzzle 12")
  play_out(tab, "AATVTVAVAAVVAVVAVV", using: :keys)
  expect_leaves_to_show(tab, "#underside")
  play_out(tab, "V", using: :keys)
  for kind in ["ruby", "sunny", "skye", "plum"] {
    expect tab.count(css("#map .leaf.kind-{kind}:has(~ g .ladybug)")) > 0
  }

  for drawing in ["#top", "#strip", "#map"] { expect_leaves_to_show(tab, drawing) }
  tab.click("Puzzle 11")
  tab.click("Fold your own")
  expect_leaves_to_show(tab, "#sheet")
}

test "each button lies over its own face, and its cost shows whole under the pointer" {
  set_time_limit(120s)
  tab = open_tab("/")
  tab.set_reduced_motion(true)
  game = find_every_face(tab, each(1, 3, 5, 6, 10))
  for width in [320, 736, 1280] {
    tab.resize(width, 720)
    for face in game.chart.faces() {
      tab.hover(css("#title"))
      expect text_of(tab, ".cost") == ""
      tab.hover(on_map(face))
      (button, map) = (tab.bounding_box(on_map(face)), tab.bounding_box(css("#map")))
      center = station_at(tab, face).plus(Point { x: 1.25, y: 1.25 }).times(map.width / 2.5)
      name = tab.bounding_box(css("[data-station={face.name}] .name"))
      expect (button.x + button.width / 2.0 - map.x - center.x).abs() < 1.0
      expect button.y + 25.0 < map.y + center.y
        and name.y + name.height / 2.0 < button.y + button.height - 4.0
      expect button.width >= 44.0
      expect tab.bounding_boxes(css(".destination")).count(other => other.overlaps(button)) == 1
      if face == game.top_face() {
        expect text_of(tab, ".cost") == ""
      } else {
        expect text_of(tab, ".cost") == tab.name_of(on_map(face))
        cost = tab.bounding_box(css(".cost"))
        expect cost.overlaps(button)
          and map.x <= cost.x
          and cost.x + cost.width <= map.x + map.width
      }
    }
  }
}

test "a face's button stays under the pointer while it's pressed" {
  tab = open_tab("/")
  tab.hover(on_map(:clover))
  before = tab.bounding_box(on_map(:clover))
  tab.pointer_down()
  wait(1s)
  expect tab.bounding_box(on_map(:clover)) == before
}
