import test_tabs { BrowserTab, css, open_blank_tab, open_tab, wait }
import ./helpers {
  Hand, copied_link, face_in, judgment, ladybugs_in, leaves_in, link_to, open_screen, play_out,
  standing, store_scores, text_of, thinned_garden,
}

with test_tabs

test "the README's steps win the first puzzle, print it, and make and share another" {
  tab = open_tab("/")
  expect text_of(tab, "#title") == "First Fold" and face_in(tab, "#top") == :daisy
  play_out(tab, "A", using: :keys)
  expect text_of(tab, "#status")
    == "You found Rose! Sunny stepped across. They’re all underneath, so turn it over."
  play_out(tab, "T")
  expect text_of(tab, "#award, #verdict b") == "★★★ | Gathered in 2 moves!"
  tab.click("Fold your own")
  expect tab.is_enabled("Print")
  for label in ["Close", "Make your own", "Plum", "F9"] { tab.click(label) }
  expect judgment(tab) == "Par 1"
  tab.type("Name", "Mine")
  tab.click("Play it")
  play_out(tab, "T", using: :keys)
  expect standing(tab) == "Mine | 1 | 1 | 1"
  tab.click("Copy link")
  expect standing(open_tab(copied_link(tab), browser: "friend")) == "Mine | 0 | 1 | –"
}

// In the first puzzle the pats hold triangles 0, 1 and 2, 3, 4 and 5, 6, and 7 and 8. Ruby is on 3,
// Sunny on 8 and Skye on 7.
test "the first puzzle shows each ladybug and leaf where it lies" {
  tab = open_tab("/")
  expect face_in(tab, "#top") == :daisy and face_in(tab, "#underside") == :clover
  expect ladybugs_in(tab, "#top") == ["ruby 2", "skye 5"]
  expect ladybugs_in(tab, "#underside") == ["ruby 2", "sunny 5"]
  expect leaves_in(tab, "#top") == ["skye 4"] and leaves_in(tab, "#underside") == ["sunny 0"]
  expect text_of(tab, ".where") == "On top | Underneath | On top"
}

test "a ladybug that shows on neither side is said to be inside" {
  tab = open_tab("/")
  tab.click("Puzzle 6")
  expect text_of(tab, ".where") == "On top | Inside | On top"
  expect ladybugs_in(tab, "#top").size == 2
    and ladybugs_in(tab, "#underside").all(it => not it.starts_with("sunny"))
}

test "only the pinch that would open is offered" {
  tab = open_tab("/")
  expect text_of(tab, ".moves small") == "Opens a new face | No pocket here | Shows Clover"
  expect tab.is_enabled("Pinch up") and tab.is_disabled("Pinch down")
  play_out(tab, "A")
  expect text_of(tab, ".moves small") == "No pocket here | Opens Clover | Shows Daisy"
  expect tab.is_disabled("Pinch up") and tab.is_enabled("Pinch down")
}

test "a pinch opens the hidden face, and carries Sunny to her leaf" {
  tab = open_tab("/")
  play_out(tab, "A")
  expect face_in(tab, "#top") == :rose and face_in(tab, "#underside") == :daisy
  expect ladybugs_in(tab, "#top") == ["skye 5"]
  expect ladybugs_in(tab, "#underside") == ["ruby 2", "sunny 0", "skye 5"]
  expect text_of(tab, ".where") == "Underneath | Underneath | On top"
}

test "turning over shows the underside, with left and right swapped" {
  tab = open_tab("/")
  play_out(tab, "T")
  expect face_in(tab, "#top") == :clover and ladybugs_in(tab, "#top") == ["ruby 3", "sunny 0"]
  expect text_of(tab, "#moves") == "1" and text_of(tab, "#par") == "2"
}

test "Undo takes back one move, and Restart takes back all" {
  tab = open_tab("/")
  expect tab.is_disabled("Undo") and tab.is_disabled("Restart")
  play_out(tab, "TTA")
  tab.click("Undo")
  wait(2s)
  expect text_of(tab, "#moves") == "2" and ladybugs_in(tab, "#underside") == ["ruby 2", "sunny 5"]
  play_out(tab, "T")
  tab.click("Restart")
  expect text_of(tab, "#moves") == "0" and face_in(tab, "#top") == :daisy
}

test "each pat shows an edge for every sheet below its top one" {
  tab = open_tab("/")
  edges = [0, 1, 2, 3, 4, 5].map(place => tab.count(css("#top [data-under='{place}']")))
  expect edges == [0, 1, 0, 1, 0, 1]
  play_out(tab, "A")
  expect tab.count(css("#top [data-under='0']")) == 1
    and tab.count(css("#top [data-under='1']")) == 0
}

test "Sunny stays where she is until the blades have closed" {
  tab = open_tab("/")
  tab.click("Pinch up")
  wait(250ms)
  expect ladybugs_in(tab, "#underside") == ["ruby 2", "sunny 5"]
  expect tab.count(css(".halo")) == 0
  wait(850ms)
  expect tab.count(css(".halo")) == 1 and tab.count(css("#underside [data-place='0'] .halo")) == 1
  expect ladybugs_in(tab, "#underside") == ["ruby 2", "sunny 0", "skye 5"]
}

test "presses that come before the paper has settled all count" {
  tab = open_tab("/")
  for label in ["Pinch up", "Turn over", "Undo", "Turn over"] { tab.click(label) }
  wait(2s)
  expect text_of(tab, "#moves") == "2" and face_in(tab, "#top") == :daisy
  expect face_in(tab, "#underside") == :rose
}

test "restarting in the middle of a flex lays the first position flat" {
  tab = open_tab("/")
  tab.click("Pinch up")
  wait(900ms)
  tab.click("Restart")
  wait(100ms)
  expect face_in(tab, "#top") == :daisy and tab.count(css("#top .layer")) == 3
}

test "with reduced motion, a move shows at once" {
  tab = open_tab("/")
  tab.set_reduced_motion(true)
  tab.click("Pinch up")
  expect face_in(tab, "#top") == :rose
}

test "the status line tells what each move did, and announces a face only once" {
  tab = open_tab("/")
  play_out(tab, "A")
  expect text_of(tab, "#status")
    == "You found Rose! Sunny stepped across. They’re all underneath, so turn it over."
  tab.click("Undo")
  expect text_of(tab, "#status") == "Back one move. Daisy is on top."
  play_out(tab, "TV")
  expect text_of(tab, "#status")
    == "Rose is on top. Skye stepped across. They’re all underneath, so turn it over."
}

test "the page fits a small phone, a tablet and a laptop" {
  width = each(340, 800, 1200)
  tab = open_tab("/")
  tab.resize(width, 720)
  tab.click("Puzzle 12")
  expect not tab.overflows_horizontally(css("html"))
  buttons = tab.bounding_box(css(".moves"))
  expect buttons.y + buttons.height <= 720.0
}

test "the Hint button is whole on the narrowest phone" {
  tab = open_tab("/")
  tab.resize(320, 568)
  hint = tab.bounding_box("Hint")
  expect hint.x + hint.width <= 320.0
}

// The page clips whatever sticks out, so each part has to be measured.
fn expect_nothing_cut_off(tab: BrowserTab) {
  page = tab.bounding_box(css(".page"))
  for box in tab.bounding_boxes(css("button, h1, h2, p, li, dt, dd, .handle, #underside, #map")) {
    expect page.x <= box.x and box.x + box.width <= page.x + page.width
  }

  expect not tab.overflows_horizontally(css(".masthead, .moves, .scoreboard, button, dialog"))
}

// These are the narrowest widths of the three layouts, and some common phones.
test "nothing is cut off at any width, in play, after a win or in a dialog" {
  set_time_limit(480s)
  tab = open_screen(320, 720, hand: each(Hand.all))
  tab.set_reduced_motion(true)
  for width in [320, 340, 360, 390, 736, 1152] {
    tab.resize(width, 720)
    tab.click("Puzzle 12")
    expect_nothing_cut_off(tab)
    for sheet in ["How to play", "Fold your own", "Make your own"] {
      tab.click(sheet)
      expect_nothing_cut_off(tab)
      tab.click("Close")
    }

    tab.click("Puzzle 1")
    play_out(tab, "AV")
    expect_nothing_cut_off(tab)
    tab.click("Play again")
  }
}

test "the widest name is never cut off, and the masthead's parts keep apart" {
  set_time_limit(120s)
  name = "W".repeat(40)
  tab = open_tab(link_to(thinned_garden(), name))
  for width in [320, 390, 736, 1152, 1248] {
    tab.resize(width, 720)
    expect_nothing_cut_off(tab)
    expect not tab.overflows_horizontally(css("#title, #my-puzzles li"))
    tiles = tab.bounding_boxes(css(".picker button"))
    for part in tab.bounding_boxes(css("h1, .extras button")) {
      expect tiles.all(tile => tile.y == tiles[0].y and not tile.overlaps(part))
    }

    for button in ["Fold your own", "Make your own", "Remove {name}"] {
      tab.click(button)
      expect_nothing_cut_off(tab)
      tab.press("escape")
    }
  }
}

// A high-contrast theme drops backgrounds and the text's colors, and leaves only the text itself.
test "every score and every pinch can be told from its text alone" {
  tab = open_blank_tab()
  store_scores(tab, [("First Fold", 2), ("The Other Way Round", 8), ("Leaf by Leaf", 15)])
  tab.visit("/")
  expect tab.texts(css(".picker .stars"))[..4] == ["★★★", "★★☆", "☆☆☆", "★☆☆"]

  // Between them, these two positions have a handle, a button and a ride for each pinch.
  tab.click("Puzzle 1")
  for (pinch, mark) in [("up", "▲"), ("down", "▼")] {
    for place in [".tabletop", ".moves", "#forecast"] {
      texts = tab.texts(css("{place} .pinch-{pinch}"))
      expect not texts.is_empty() and texts.all(text => text.starts_with(mark))
    }

    tab.click("Pinch {pinch}")
    wait(2s)
  }

  expect text_of(tab, "#award") == "★★★"
}

test "nothing that's pressed at random breaks the page" {
  set_time_limit(120s)
  tab = open_tab("/")
  tab.set_frame_rate(4)
  tab.run_random_steps(80)
}
