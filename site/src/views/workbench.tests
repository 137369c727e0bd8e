import test_tabs { BrowserTab, css, open_tab, wait }
import ../helpers {
  artwork_for, artwork_in, choose_paper, copy_puzzle, judgment, open_screen, outline_in,
  panels_with, play_out, press_all, standing, tab_to, text_of,
}
import ../rules/helpers as layouts { every_panel }
import ../rules/layout { Paper }
import ../rules/puzzles { puzzles }

with test_tabs

test "on each paper, every panel is drawn with its face, its leaf and its ladybugs" {
  set_time_limit(120s)
  index = each(0, 3, 5, 8, 10, 11)
  tab = open_tab("/")
  copy_puzzle(tab, index + 1)
  (puzzle, panels) = (puzzles[index], every_panel(puzzles[index].layout().paper))
  expect tab.count(css("[data-panel]")) == 2 * puzzle.strip().triangles.size
  for panel in panels {
    cell = "[data-panel={panel.name()}]"
    expect artwork_in(tab, cell) == artwork_for(panel, puzzle, puzzle.starts)

    // Its button lies on it, and it's joined to the one before.
    outline = outline_in(tab, "{cell} > :first-child")
    expect outline_in(tab, "{cell} .target") == outline
    if panel.triangle > 0 {
      before = outline_in(tab, "#panel-{Panel { ..panel, triangle: panel.triangle - 1 }.name()}")
      expect outline.middle().distance(before.middle()).is_near(0.577, 0.01)
    }
  }
}

fn is_in_sight(tab: BrowserTab, target: Str) -> Bool {
  box = tab.bounding_box(target)
  box.x >= 0.0 and box.x + box.width <= 320.0 and box.y >= 0.0 and box.y + box.height <= 568.0
}

test "a puzzle is made and won by taps on a small phone" {
  set_time_limit(120s)
  tab = open_screen(320, 568)
  for label in ["Puzzle 8", "Make your own", "Copy “No Way Back”"] { tab.tap(label) }
  expect judgment(tab) == "Par 13"
  for label in ["Put a leaf", "B2"] { tab.tap(label) }
  expect text_of(tab, "#refusal") == "Ruby can have at most 5 leaves. Take one off first."
  expect is_in_sight(tab, css("#refusal"))
    and panels_with(tab, ":has(.leaf.kind-ruby)") == "F1 F4 F8 B5 B18"

  // Scrolling brings B18 to where B2 was, and the tap there isn't to be taken for a double one.
  tab.tap("B18")
  expect judgment(tab) == "Par 11" and text_of(tab, "#refusal") == ""
  for part in [css("#judgment"), "Ruby", "Put a leaf", css(".workshop footer")] {
    expect is_in_sight(tab, part)
  }

  choose_paper(tab, :three)
  expect judgment(tab) == "Add a ladybug"
  tab.tap("Undo")
  tab.reload()
  tab.tap("Make your own")
  expect judgment(tab) == "Par 11"
  tab.tap("Play it")
  play_out(tab, "ATVVAVVVAVA", using: :taps)
  wait(2s)
  expect standing(tab) == "No Way Back | 11 | 11 | 11"
}

test "on a small phone, every panel of every paper is big enough, and takes its own tap" {
  set_time_limit(120s)
  paper = each(Paper.all)
  tab = open_screen(320, 568)
  tab.tap("Make your own")
  choose_paper(tab, paper)
  expect tab.bounding_boxes(css(".target")).all(box => box.width >= 44.0 and box.height >= 44.0)
  for panel in every_panel(paper) {
    tab.tap(panel.name())
    expect tab.is_focused(panel.name())
    expect panels_with(tab, ":has(.ladybug)") == "F{panel.triangle + 1} B{panel.triangle + 1}"
  }
}

test "on a phone that's held sideways, a refusal and the verdict show as the strip is tapped" {
  set_time_limit(120s)
  tab = open_screen(320, 568)
  tab.resize(844, 390)
  for label in ["Make your own", "Put a leaf", "F1"] { tab.tap(label) }
  for box in tab.bounding_boxes(css("#refusal, #judgment")) {
    expect box.height > 0.0 and box.y + box.height <= 390.0
  }
}

test "a puzzle is made and won by the keyboard alone, whichever way the strip runs" {
  set_time_limit(120s)
  (width, along, across) = each((1280, "right", "down"), (320, "down", "right"))
  tab = open_tab("/")
  tab.set_frame_rate(2)
  tab.resize(width, 568)
  for label in ["Puzzle 8", "Make your own", "Copy “No Way Back”", "Put a leaf"] {
    tab_to(tab, label)
    tab.press("enter")
  }

  expect judgment(tab) == "Par 13"
  tab_to(tab, "F1")
  press_all(tab, "{along} {across} enter")
  expect tab.is_focused("B2") and tab.has_text(css("#refusal"), "at most 5 leaves")
  press_all(tab, "end space")
  expect tab.is_focused("B18") and judgment(tab) == "Par 11"
  for bar in tab.bounding_boxes(css(".toolbox, .workshop footer")) {
    expect not bar.overlaps(tab.bounding_box("B18"))
  }

  tab_to(tab, "Paper", key: "shift+tab")
  tab.press("home")
  expect judgment(tab) == "Add a ladybug" and tab.value("Paper") == "three"
  tab_to(tab, css(".workshop button", text: "Undo"))
  tab.press("enter")
  tab.reload()
  tab_to(tab, "Make your own")
  tab.press("enter")
  expect judgment(tab) == "Par 11"
  tab_to(tab, "Play it")
  tab.press("enter")
  play_out(tab, "ATVVAVVVAVA", using: :keys)
  wait(2s)
  expect standing(tab) == "No Way Back | 11 | 11 | 11"
}
