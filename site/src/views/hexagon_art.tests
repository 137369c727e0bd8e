import test_tabs { BrowserTab, css, open_tab, wait }
import ../helpers {
  Artwork, artwork_for, artwork_in, coincide, make_move, numbers_in, outline_in, play_out, text_of,
}
import ../rules/game { Game }
import ../rules/hexagon { Hexagon, Pinch }
import ../rules/plane { Outline, Point, origin, polar }
import ../rules/puzzles { puzzles }
import ../rules/solver { solve }

with test_tabs

fn outline_at(hexagon: Hexagon, place: Int) -> Outline {
  var tips = [origin; 3]
  for corner in place..=place + 1 {
    tips[Int(hexagon.tip_at(corner))] = polar(1.0, 60.0 * F64(corner))
  }

  Outline { tips }
}

fn expect_both_sides(tab: BrowserTab, game: Game) {
  for place, pat in game.position.hexagon.pats {
    for (drawing, panel) in [("#top", pat.top()), ("#underside", pat.bottom())] {
      cell = "{drawing} [data-place='{place}']"
      expect artwork_in(tab, cell) == artwork_for(panel, game.puzzle, game.position.perches)
      expect coincide(outline_in(tab, cell), outline_at(game.position.hexagon, place))
    }
  }
}

// The faces are named in the headings, the buttons and the map. Each pat shows its thickness too.
fn expect_labels(tab: BrowserTab, game: Game) {
  hexagon = game.position.hexagon
  bottom = game.bottom_face()
  expect text_of(tab, ".mirror h2") == "Underneath: {bottom.title}"
  expect tab.name_of(css("#top")) == "{game.top_face().title} is on top"
  expect tab.count(css("#top .layer")) == game.strip.triangles.size - 6
  for pinch in Pinch.all {
    face = (hexagon.flexed(pinch) else continue).top_face(game.strip)
    name = if game.chart.has_found(face) { face.title } else { "a new face" }
    expect text_of(tab, "#opens-{pinch.name}") == "Opens {name}"
    expect tab.count(css("[data-station={face.name}] .pinch-{pinch.name}")) == 1
  }
}

fn expect_pinches(tab: BrowserTab, game: Game) {
  for (pinch, first_corner) in [(Pinch.up, 0), (Pinch.down, 1)] {
    opens = game.position.hexagon.flexed(pinch) is not none
    expect tab.is_enabled("Pinch {pinch.name}") == opens
    corners = [0, 2, 4].map(step => ".pinch-{pinch.name}[data-corner='{first_corner + step}']")
    expect tab.count(css(corners.join(", "))) == if opens { 3 } else { 0 }
    expect tab.count(css("#underside .pinch-mark.pinch-{pinch.name}")) == if opens { 3 } else { 0 }
  }
}

// The triangle of the underside that's drawn at this point.
fn triangle_under(point: Point, hexagon: Hexagon) -> Int {
  degrees = point.x.atan2(-point.y).to_degrees() + 360.0
  hexagon.pats[(degrees / 60.0).to_int_clamped(0, 11) % 6].bottom().triangle
}

// Each arrow leads from a ladybug to the triangle that its pinch would really leave her on.
fn expect_arrows(tab: BrowserTab, game: Game) {
  var count = 0
  for pinch in Pinch.all {
    after = game.preview(:pinch(pinch)) else continue
    for i, perch in game.position.perches {
      if after.perches[i] == perch { continue }
      arrow = ".pinch-{pinch.name}[data-ride={perch.ladybug.name}]"
      [degrees, flip, _] = numbers_in(tab, arrow, "transform") else panic("it isn't placed")
      ends = [-0.17, 0.17].map(x => Point { x: x * flip, y: -0.68 }.rotated(degrees))
      expect ends.map(end => triangle_under(end, game.position.hexagon))
        == [perch.triangle, after.perches[i].triangle]
      expect tab.has_text(css("#forecast .pinch-{pinch.name}"), perch.ladybug.title)
      count += 1
    }
  }

  expect tab.count(css("[data-ride]")) == count
}

fn expect_roster(tab: BrowserTab, game: Game) {
  (pats, perches) = (game.position.hexagon.pats, game.position.perches)
  places = perches.map(perch => {
    if pats.any(pat => pat.top().triangle == perch.triangle) { return "On top" }
    if pats.any(pat => pat.bottom().triangle == perch.triangle) { "Underneath" } else { "Inside" }
  })

  expect text_of(tab, ".roster b") == perches.map(perch => perch.ladybug.title).join(" | ")
  expect text_of(tab, ".where") == places.join(" | ")
}

// Whatever the layers would allow, nothing offers a move and no key makes one.
fn expect_game_over(tab: BrowserTab, game: Game) {
  for key in ["a", "v", "t"] {
    tab.press(key)
    expect text_of(tab, "#moves") == "{game.move_count()}"
  }

  expect tab.count(css(".handle, .pinch-mark, [data-ride], #forecast .mark")) == 0
  expect tab.count(css(".moves button:not([disabled])")) == 0
}

test "all along a solution of each puzzle, the page shows and offers just what the model has" {
  set_time_limit(120s)
  index = each(0..puzzles.size)
  var game = Game(puzzles[index])
  tab = open_tab("/")
  tab.set_frame_rate(2)
  tab.click("Puzzle {index + 1}")
  for move in solve(game.position, game.puzzle.leaves) else panic("it has no solution") {
    expect_both_sides(tab, game)
    expect_labels(tab, game)
    expect_pinches(tab, game)
    expect_arrows(tab, game)
    expect_roster(tab, game)
    game.play(move)
    make_move(tab, move, using: if game.is_won() { :keys } else { :clicks })
  }

  // The game is over while the winning move is still under way, as well as after it.
  expect tab.count(css(".tabletop.moving")) == 1
  expect_game_over(tab, game)
  wait(2s)
  expect_game_over(tab, game)
  expect_both_sides(tab, game)
  kinds = game.position.perches.map(perch => perch.ladybug)
  expect artwork_in(tab, ".roster") == Artwork { leaves: kinds, ladybugs: kinds }
  expect tab.count(css("#top .ladybug")) == game.puzzle.starts.size
  expect text_of(tab, "#verdict b") == "Gathered in {game.puzzle.par} moves!"
}

// After TVT in the fourth puzzle, Sunny and Skye are both on triangle 8.
test "ladybugs that share a triangle are all drawn, and neither hides the other" {
  set_time_limit(120s)
  tab = open_tab("/")
  tab.click("Puzzle 4")
  play_out(tab, "TVT")
  for cell in [
    "#top [data-triangle='8']",
    "#strip .front [data-place='8']",
    "#strip .back [data-place='8']",
  ] {
    expect artwork_in(tab, cell).ladybugs == [:sunny, :skye]
    [one, another] = tab.bounding_boxes(css("{cell} .shell")) else panic("there should be two")
    expect (one.x - another.x).hypot(one.y - another.y) > one.width / 2.0
  }

  expect tab.count(css("#map .top .kind-sunny.ladybug, #map .top .kind-skye.ladybug")) == 2
}
