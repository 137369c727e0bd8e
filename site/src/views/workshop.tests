import random
import test_tabs { BrowserTab, css, open_tab }
import ../helpers {
  Artwork, artwork_in, build, choose_paper, copied_link, copy_puzzle, face_in, judgment, my_puzzles,
  panels_with, play_out, put_ladybug, standing, tap_leaves, text_of,
}
import ../rules/helpers as layouts { Placing, full_with_par, full_without_par }

with test_tabs

test "a puzzle for Plum alone is made from a blank strip" {
  tab = open_tab("/")
  tab.click("Make your own")
  expect judgment(tab) == "Add a ladybug" and tab.is_disabled("Play it")
  put_ladybug(tab, :plum, 1)
  expect judgment(tab) == "Already gathered" and tab.is_disabled("Play it")
  tab.click("B9")
  expect judgment(tab) == "Par 1" and panels_with(tab, ".highlighted") == "B1 B8"
  tap_leaves(tab, :plum, "F2")
  expect panels_with(tab, ".idle") == "F2" and panels_with(tab, ":has(.tag)") == "F2"
  tab.click("B1")
  expect panels_with(tab, ".idle") == "" and panels_with(tab, ".highlighted") == "F1 F2 F9 B1 B3 B8"
  expect text_of(tab, ".findings p")
    == "Plum can be pressed against the panels in gold: F1, F2, F9, B1, B3, B8."
  tab.click("Ruby")
  expect panels_with(tab, ".highlighted") == ""
  tab.click("Play it")
  expect standing(tab) == "My puzzle | 0 | 1 | –" and text_of(tab, ".roster b") == "Plum"
  play_out(tab, "T")
  expect text_of(tab, "#award") == "★★★" and my_puzzles(tab) == "My puzzle | ★★★"
}

test "a new leaf replaces another ladybug's, and Undo gives hers back" {
  tab = open_tab("/")
  copy_puzzle(tab, 3)
  expect judgment(tab) == "Par 5" and panels_with(tab, ".idle") == "F2 F9"
  expect text_of(tab, "#idle")
    == "Idle leaves, which never carry anyone: Ruby’s on F2, Sunny’s on F9."
  tap_leaves(tab, :sunny, "B3")
  expect artwork_in(tab, "[data-panel=B3]").leaves == [:sunny]
  expect tab.attribute("B3", "aria-description") == "Sunny’s idle leaf"
  expect judgment(tab) == "Can’t be gathered" and tab.is_disabled("Play it")
  tab.click("Undo")
  expect artwork_in(tab, "[data-panel=B3]").leaves == [:ruby] and judgment(tab) == "Par 5"
}

test "ladybugs can share a triangle, and one that's removed takes her leaves with her" {
  tab = open_tab("/")
  copy_puzzle(tab, 3)
  put_ladybug(tab, :ruby, 5)
  expect artwork_in(tab, "[data-panel=B5]").ladybugs == [:ruby, :sunny]
  tab.click("Remove Ruby")
  expect panels_with(tab, ":has(.kind-ruby)") == "" and tab.is_disabled("Remove Ruby")
  expect panels_with(tab, ":has(.kind-sunny)") == "F5 F9 B5"
  tap_leaves(tab, :ruby, "F1")
  expect text_of(tab, "#refusal") == "Put Ruby on a triangle before giving her a leaf."
  tab.click("Undo")
  expect panels_with(tab, ":has(.leaf.kind-ruby)") == "F2 B3" and text_of(tab, "#refusal") == ""
}

// Each cell of the printout, and then its steps.
fn printed(tab: BrowserTab) -> (List<Artwork>, Text) {
  tab.click("Fold your own")
  cells = List.filled_by(
    44,
    i => artwork_in(tab, "#sheet .{["front", "back"][i / 22]} [data-place='{i % 22}']"),
  )
  words = text_of(tab, "#sheet text, #steps li")
  tab.click("Close")
  (cells, words)
}

// Makes and wins puzzle 12 without Skye's leaf on F17, under the name of puzzle 1.
fn win_thinned_garden(tab: BrowserTab) {
  tab.set_frame_rate(2)
  copy_puzzle(tab, 12)
  expect judgment(tab) == "Par 19"
  tap_leaves(tab, :skye, "F17")
  expect judgment(tab) == "Par 9"
  tab.type("Name", "First Fold")
  tab.click("Play it")
  play_out(tab, "AAVAAVAVV")
}

test "a changed copy is won and printed by itself, and leaves the twelve alone" {
  set_time_limit(120s)
  tab = open_tab("/")
  win_thinned_garden(tab)
  expect text_of(tab, "#award") == "★★★" and face_in(tab, "#top") == :lotus
  made = printed(tab)
  tab.click("Next puzzle")
  expect standing(tab) == "First Fold | 0 | 2 | –"
  tab.click("Puzzle 12")
  expect standing(tab) == "The Whole Garden | 0 | 19 | –"
  var original = printed(tab)
  expect original.0[16].leaves.pop() == :skye
  expect made == original
}

test "a layout is one puzzle however it's built or named, and any other is another" {
  set_time_limit(120s)
  tab = open_tab("/")
  win_thinned_garden(tab)
  tab.click("Copy link")
  link = copied_link(tab)
  tab.click("Make your own")
  tab.click("Start blank")
  build(tab, [
    Placing { ladybug: :plum, on: 21, leaves: "B12 F11 F7" },
    Placing { ladybug: :skye, on: 10, leaves: "F14 F9 F10" },
    Placing { ladybug: :ruby, on: 14, leaves: "B10 F16 B7" },
    Placing { ladybug: :sunny, on: 15, leaves: "B11 B1 B8 B6" },
  ])
  tab.type("Name", "Other")
  tab.click("Play it")
  expect standing(tab) == "First Fold | 9 | 9 | 9" and my_puzzles(tab) == "First Fold | ★★★"

  name = "<b>Zoë</b> & 🐞 #1?"
  tab.click("Make your own")
  tab.click("Copy “First Fold”")
  tap_leaves(tab, :plum, "F7")
  tab.type("Name", name)
  tab.click("Play it")
  expect standing(tab) == "{name} | 0 | 9 | –"
  expect my_puzzles(tab) == "{name} | ☆☆☆ | First Fold | ★★★"
  tab.click("Copy link")
  expect standing(open_tab(copied_link(tab), browser: "fresh")) == "{name} | 0 | 9 | –"

  tab.click("Remove First Fold")
  tab.click("Remove")
  expect my_puzzles(tab) == "{name} | ☆☆☆"
  tab.visit(link)
  expect standing(tab) == "First Fold | 9 | 9 | 9"
}

test "layouts with all twenty leaves can be built, and get their verdicts" {
  set_time_limit(120s)
  (placings, verdict, idle) =
    each((full_with_par, "Par 25", "F5"), (full_without_par, "Can’t be gathered", "B16"))
  tab = open_tab("/")
  tab.set_frame_rate(1)
  tab.click("Make your own")
  choose_paper(tab, :fan)
  build(tab, placings)
  expect judgment(tab) == verdict and panels_with(tab, ".idle") == idle
  if verdict == "Par 25" {
    tab.click("Play it")
    play_out(tab, "AAVAAVAAVAAVAAVVVAAVAAVAA")
    expect standing(tab) == "My puzzle | 25 | 25 | 25"
  }
}

test "a name is trimmed, and one that's too long has to be shortened" {
  tab = open_tab("/")
  copy_puzzle(tab, 1)
  tab.type("Name", "🐞".repeat(41))
  expect text_of(tab, "#refusal") == "A name can have at most 40 characters."
  expect judgment(tab) == "Par 2" and tab.is_disabled("Play it")
  tab.type("Name", "  {"🐞".repeat(40)} ")
  tab.click("Play it")
  expect tab.count("Remove {"🐞".repeat(40)}") == 1 and text_of(tab, "#title") == "🐞".repeat(40)
}

const too_long = "A name can have at most 40 characters."

test "a name that's too long is pointed out after a refused leaf" {
  (ladybug, panels) = each((Ladybug.plum, "F1"), (Ladybug.ruby, "F1 F2 F3 F4 F5 F6"))
  tab = open_tab("/")
  copy_puzzle(tab, 1)
  tap_leaves(tab, ladybug, panels)
  expect text_of(tab, "#refusal") != ""
  tab.type("Name", "First Fold with a name that is much too long")
  expect tab.is_disabled("Play it") and tab.has_text(css("#refusal"), too_long)
  tab.type("Name", "First Fold")
  expect not tab.has_text(css("#refusal"), too_long)
  tab.click("Play it")
  expect my_puzzles(tab) == "First Fold | ☆☆☆"
}

test "after any steps, the workshop shows every reason that holds, and only those disable Play it" {
  set_time_limit(120s)
  var rng = random.new(u64(each(0..4)))
  tab = open_tab("/")
  copy_puzzle(tab, 1)
  for _ in 0..40 {
    ladybug = Ladybug.all[rng.below(4)]
    match rng.below(7) {
      0 | 1 => tab.type("Name", "x".repeat(39 + rng.below(4)))
      2 => put_ladybug(tab, ladybug, 1 + rng.below(9))
      3 => tab.click("Copy “First Fold”")
      4 => if tab.is_enabled("Undo") { tab.click("Undo") }
      else => {
        before = panels_with(tab, ":has(.leaf.kind-{ladybug.name})")
        tap_leaves(tab, ladybug, "F{1 + rng.below(9)}")
        is_refused = panels_with(tab, ":has(.leaf.kind-{ladybug.name})") == before
        expect text_of(tab, "#refusal").contains(ladybug.title) == is_refused
      }
    }

    is_too_long = tab.value("Name").size > 40
    expect text_of(tab, "#refusal").contains(too_long) == is_too_long
    expect tab.is_disabled("Play it") == (is_too_long or not judgment(tab).starts_with("Par"))
  }
}
