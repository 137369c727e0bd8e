import test_tabs { BrowserTab, css, open_blank_tab, wait }
import ./rules/game { Game }
import ./rules/helpers { Placing, moves_spelled }
import ./rules/hexagon { Pinch }
import ./rules/ladybugs { Ladybug, Leaf, Move, Perch }
import ./rules/layout { Layout, Paper }
import ./rules/plane { Outline, Point, polar }
import ./rules/puzzles { Puzzle, puzzles }
import ./rules/recipe { Name, Recipe }
import ./rules/strip { Face, Panel, Tip }

// Opens the page with reduced motion, in a browser that holds these keys and texts.
pub fn open_without_motion(saved: [(Text, Text?)] = []) -> BrowserTab {
  tab = open_blank_tab()
  tab.set_reduced_motion(true)
  tab.set_frame_rate(2)
  for (key, text) in saved { tab.store(:local, key, text) }
  tab.visit("/")
  tab
}

pub type Hand = mouse | finger

// Opens the page on a screen of this size, which is a touch screen unless it's for a mouse.
pub fn open_screen(width: Int, height: Int, hand: Hand = :finger, at: Str = "/") -> BrowserTab {
  tab = open_blank_tab()
  if hand == :finger { tab.add_touch_screen() }
  tab.set_frame_rate(2)
  tab.resize(width, height)
  tab.visit(at)
  tab
}

pub type Level = middle | bottom

// Scrolls until the target's middle or bottom is this far down the screen, if the page goes so far.
pub fn scroll(tab: BrowserTab, target: Str, level: Level, y: F64) {
  box = tab.bounding_box(target)
  now = box.y + if level == :middle { box.height / 2.0 } else { box.height }
  tab.scroll_by(css("html"), 0.0, (now - y).ceil())
}

// Presses Tab, or Shift and Tab, until this control has the focus.
pub fn tab_to(tab: BrowserTab, target: Str, key: Str = "tab") {
  for _ in 0..30 {
    if tab.is_focused(target) { return }
    tab.press(key)
  }

  panic("the keyboard doesn't reach {target}")
}

pub fn press_all(tab: BrowserTab, keys: Str) {
  for key in keys.words() { tab.press(key) }
}

pub table key_for_move(move: Move) -> Str {
  :pinch(:up)   => "a"
  :pinch(:down) => "v"
  :turn_over    => "t"
}

table button_for(move: Move) -> Str {
  :pinch(:up)   => "Pinch up"
  :pinch(:down) => "Pinch down"
  :turn_over    => "Turn over"
}

pub type Input = clicks | taps | keys

// A click lets the paper come to rest, while a tap or a key doesn't wait.
pub fn make_move(tab: BrowserTab, move: Move, using: Input = :clicks) {
  match using {
    :clicks => {
      tab.click(button_for(move))
      wait(2s)
    }
    :taps => tab.tap(button_for(move))
    :keys => tab.press(key_for_move(move))
  }
}

// Makes a move for each letter: A is the ▲ pinch, V is the ▼ pinch, and T turns the paper over.
pub fn play_out(tab: BrowserTab, letters: Str, using: Input = :clicks) {
  for move in moves_spelled(letters) { make_move(tab, move, using: using) }
}

// Opens a puzzle and finds all of its faces, by making the same pinch for as long as it opens.
// Returns the game that the page should then be showing.
pub fn find_every_face(tab: BrowserTab, index: Int) -> Game {
  var game = Game(puzzles[index]), pinch = Pinch.up
  tab.set_frame_rate(2)
  tab.click("Puzzle {index + 1}")
  while not game.chart.faces().all(face => game.chart.has_found(face)) {
    if game.opens(pinch) is none {
      pinch = if pinch == :up { :down } else { :up }
    }

    make_move(tab, :pinch(pinch))
    game.play(:pinch(pinch))
  }

  game
}

// The face that a drawing shows, so long as all six of its panels agree.
pub fn face_in(tab: BrowserTab, drawing: Str) -> Face? {
  Face.all.first_where(face => tab.count(css("{drawing} [data-face={face.name}]")) == 6)
}

// The ladybugs in a drawing, each with the pat that she's on, as in "ruby 2".
pub fn ladybugs_in(tab: BrowserTab, drawing: Str) -> List<Text> {
  marked_in(tab, drawing, "ladybug")
}

pub fn leaves_in(tab: BrowserTab, drawing: Str) -> List<Text> { marked_in(tab, drawing, "leaf") }

fn marked_in(tab: BrowserTab, drawing: Str, mark: Str) -> List<Text> {
  var found = List<Text>()
  for ladybug in Ladybug.all {
    for place in 0..6 {
      selector = "{drawing} [data-place='{place}'] [data-{mark}={ladybug.name}]"
      if tab.count(css(selector)) > 0 { found.push("{ladybug.name} {place}") }
    }
  }

  found
}

pub fn text_of(tab: BrowserTab, selector: Str) -> Text { tab.texts(css(selector)).join(" | ") }

// What's on one triangle of a drawing.
pub data Artwork { face: Face? = none, leaves: List<Ladybug> = [], ladybugs: List<Ladybug> = [] }

pub fn artwork_in(tab: BrowserTab, cell: Str) -> Artwork {
  Artwork {
    face: face_of(tab, cell),
    leaves: kinds_in(tab, "{cell} .leaf"),
    ladybugs: kinds_in(tab, "{cell} .ladybug"),
  }
}

// These two go by class, since that's what gives each its colors.
fn face_of(tab: BrowserTab, cell: Str) -> Face? {
  if tab.count(css("{cell} [data-face]")) == 0 { return none }
  classes = tab.attribute(css("{cell} [data-face]"), "class") else panic("{cell} has no class")
  Face.all.first_where(face => classes.words().list().has("face-{face.name}"))
}

fn kinds_in(tab: BrowserTab, marks: Str) -> List<Ladybug> {
  if tab.count(css(marks)) == 0 { return [] }
  Ladybug.all.flat_map(kind => List.filled(tab.count(css("{marks}.kind-{kind.name}")), kind))
}

// What the model has on a panel. This shares no code with the views that it checks.
pub fn artwork_for(panel: Panel, puzzle: Puzzle, perches: [Perch]) -> Artwork {
  triangle = puzzle.strip().triangles[panel.triangle]
  Artwork {
    face: if panel.side == :front { triangle.front } else { triangle.back },
    leaves: Ladybug.all.filter(ladybug => puzzle.leaves.has(Leaf { ladybug, panel })),
    ladybugs: Ladybug.all.filter(ladybug => perches.has(Perch {
      ladybug,
      triangle: panel.triangle,
    })),
  }
}

// The numbers in an attribute, such as a transform.
pub fn numbers_in(tab: BrowserTab, selector: Str, attribute: Str) -> List<F64> {
  text = tab.attribute(css(selector), attribute) else panic("{selector} has no {attribute}")
  text.replace("(", " ").replace(")", " ").words().list().filter_map(word => word.to_float())
}

// Where an element's transform puts the three tips of a panel.
pub fn outline_in(tab: BrowserTab, selector: Str) -> Outline {
  [a, b, c, d, e, f] = numbers_in(tab, selector, "transform") else panic("it isn't a matrix")
  Outline { tips: [polar(57.735, 0.0), polar(57.735, 120.0), polar(57.735, 240.0)] }.moved(
    tip => Point { x: a * tip.x + c * tip.y + e, y: b * tip.x + d * tip.y + f }
  )
}

pub fn coincide(one: Outline, another: Outline) -> Bool {
  Tip.all.all(tip => one.at(tip).distance(another.at(tip)) < 0.01)
}

pub fn link_to(layout: Layout, name: Name) -> Text { "/#{Recipe { layout, name }.fragment()}" }

// "One" and "Two" are homemade copies of the first two puzzles. These links have to go on opening.
pub const code_of_one = "AAQJCAAAAgAAAAAAAAAAAAADAAAAAAA"
pub const link_to_one = "/#puzzle=AAQJCAAAAgAAAAAAAAAAAAADAAAAAAA.T25l.15fa911c"
pub const link_to_two = "/#puzzle=AAEICQAAAAEAAAEAAAAAAAACAAAAAAA.VHdv.b17748eb"

// Puzzle 12 without Skye's leaf on F17, which has a par of 9.
pub fn thinned_garden() -> Layout {
  var layout = puzzles[11].layout()
  layout.remove_leaf(Panel { triangle: 16, side: :front })
  layout
}

// The title, the moves, the par and the best score.
pub fn standing(tab: BrowserTab) -> Text { text_of(tab, "#title, #moves, #par, #best") }

// Each name in "My puzzles", with its stars.
pub fn my_puzzles(tab: BrowserTab) -> Text { text_of(tab, "#my-puzzles :is(.name, .stars)") }

// All that the browser has saved.
pub fn everything_saved(tab: BrowserTab) -> List<(Text, Text?)> {
  tab.stored_keys(:local).sorted().map(key => (key, tab.stored(:local, key)))
}

// What's saved under each key that starts with this.
pub fn saved_under(tab: BrowserTab, prefix: Str) -> List<(Text, Text?)> {
  everything_saved(tab).filter(((key, _)) => key.starts_with(prefix))
}

// Today each score has a key of its own, and earlier versions kept them all under one.
pub type Format = today | older

// Stores a best score for each of these titles.
pub fn store_scores(tab: BrowserTab, scores: [(Text, Int)], format: Format = :today) {
  if format == :older { return tab.store(:local, "scores", scores_text(scores)) }
  for (title, moves) in scores {
    tab.store(:local, "scores/{title}", scores_text([(title, moves)]))
  }
}

// This shares no code with the page, so that it notices if the format changes.
pub fn scores_text(scores: [(Text, Int)]) -> Text {
  "\{\"best\":\{{scores.map(((title, moves)) => "\"{title}\":{moves}").join(",")}}}"
}

pub fn at_par(solved: [Puzzle]) -> List<(Text, Int)> {
  solved.map(puzzle => (puzzle.title, puzzle.par))
}

// The link that's on the clipboard, without the site's name.
pub fn copied_link(tab: BrowserTab) -> Text {
  link = tab.copied() else panic("nothing was copied")
  (_, some(rest)) = link.cut_text("://") else panic("{link} isn't a whole link")
  (_, some(path)) = rest.cut('/') else panic("{link} has no path")
  "/{path}"
}

// Opens the workshop, with a copy of one of the twelve.
pub fn copy_puzzle(tab: BrowserTab, number: Int) {
  tab.click("Puzzle {number}")
  tab.click("Make your own")
  tab.click(css(".copy"))
}

pub fn put_ladybug(tab: BrowserTab, ladybug: Ladybug, triangle: Int) {
  for label in [ladybug.title, "Put {ladybug.title}", "F{triangle}"] { tab.click(label) }
}

// Taps each of these panels with the ladybug's leaf.
pub fn tap_leaves(tab: BrowserTab, ladybug: Ladybug, panels: Str) {
  tab.click(ladybug.title)
  tab.click("Put a leaf")
  for panel in panels.words() { tab.click(panel) }
}

pub fn choose_paper(tab: BrowserTab, paper: Paper) { tab.type("Paper", paper.name) }

pub fn build(tab: BrowserTab, placings: [Placing]) {
  for placing in placings {
    put_ladybug(tab, placing.ladybug, placing.on)
    tap_leaves(tab, placing.ladybug, placing.leaves)
  }
}

pub fn judgment(tab: BrowserTab) -> Text { text_of(tab, "#judgment") }

// The names of the workshop's panels that match a selector, with the fronts first.
pub fn panels_with(tab: BrowserTab, selector: Str) -> Text {
  tab.texts(css("[data-panel]{selector} .name")).join(" ")
}

// The button that lies over a face on the map.
pub fn on_map(face: Face) -> Text { css("[data-destination={face.name}]") }

// Chooses a face on the map, and lets the paper come to rest.
pub fn choose(tab: BrowserTab, face: Face) {
  tab.click(on_map(face))
  wait(2s)
}

// The middle of a face on the map, in the drawing's own units.
pub fn station_at(tab: BrowserTab, face: Face) -> Point {
  [x, y] = numbers_in(tab, "[data-station={face.name}]", "transform") else panic("it isn't placed")
  Point { x, y }
}
