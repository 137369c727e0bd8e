import test_tabs { BrowserTab, css, open_blank_tab, open_tab, wait }
import ./helpers {
  Format, at_par, key_for_move, make_move, play_out, saved_under, scores_text, store_scores,
  text_of,
}
import ./rules/solver { solve }

with test_tabs

fn stars_at(tab: BrowserTab, selector: Str) -> Int { tab.count(css("{selector} .earned")) }

test "solving in par earns three stars, and leads on to the next puzzle" {
  tab = open_tab("/")
  play_out(tab, "A")
  expect tab.count(css(".victory")) == 0 and text_of(tab, "#best") == "–"
  play_out(tab, "V")
  expect text_of(tab, "#verdict > *") == "Gathered in 2 moves! | It can’t be done in fewer."
  expect stars_at(tab, "#award") == 3 and stars_at(tab, "#stars-1") == 3
  expect stars_at(tab, "#stars-2") == 0 and tab.is_focused("Next puzzle")
  tab.click("Next puzzle")
  expect text_of(tab, "#title") == "The Other Way Round" and text_of(tab, "#moves") == "0"
}

test "the best score is kept through a worse try and a reload" {
  tab = open_tab("/")
  play_out(tab, "TTAV")
  expect text_of(tab, "#verdict > *") == "Gathered in 4 moves! | It can be done in 2."
  expect stars_at(tab, "#award") == 2
  tab.click("Play again")
  play_out(tab, "TTTTAV")
  expect stars_at(tab, "#award") == 1 and stars_at(tab, "#stars-1") == 2
  tab.reload()
  expect text_of(tab, "#title") == "The Other Way Round"
  tab.click("Puzzle 1")
  expect text_of(tab, "#best") == "4"
}

test "two tabs keep each other's scores" {
  (one, another) = (open_tab("/"), open_tab("/"))
  another.click("Puzzle 2")
  play_out(one, "AV")
  play_out(another, "AVAT")
  one.reload()
  expect stars_at(one, "#stars-1") == 3 and stars_at(one, "#stars-2") == 3
}

test "scores that can't be read don't stop the game" {
  tab = open_blank_tab()
  tab.store(:local, "scores", "[oops")
  tab.visit("/")
  play_out(tab, "AV")
  expect text_of(tab, "#best") == "2"
}

test "a score that was saved before is read back, and the last puzzle to be solved says so" {
  tab = open_blank_tab()
  tab.set_frame_rate(2)
  store_scores(tab, puzzles[..11].map(it => (it.title, 2 * it.par)), format: each(Format.all))
  tab.visit("/")
  expect text_of(tab, "#title") == "The Whole Garden" and stars_at(tab, "#stars-11") == 2
  play_out(tab, "AATVTVAVAAVVAVVAVVV")
  expect text_of(tab, "#verdict small") == "It can’t be done in fewer. That’s every puzzle solved."
  expect not tab.is_visible("Next puzzle")
  tab.reload()
  expect text_of(tab, "#title") == "First Fold" and text_of(tab, "#best") == "4"
}

test "a better try replaces the best score, and moves that were undone don't count" {
  tab = open_tab("/")
  play_out(tab, "TTAV")
  tab.click("Play again")
  play_out(tab, "T")
  tab.click("Undo")
  play_out(tab, "AV")
  expect text_of(tab, "#best") == "2" and stars_at(tab, "#stars-1") == 3
}

// A high-contrast theme paints all text in one color.
test "a puzzle that's unsolved doesn't show three filled stars" {
  tab = open_tab("/")
  expect text_of(tab, "#stars-1") == "☆☆☆"
}

// Opens the page with every puzzle solved but these.
fn open_with_unsolved(indexes: [Int], format: Format) -> BrowserTab {
  unsolved = indexes.map(index => puzzles[index])
  tab = open_blank_tab()
  tab.set_frame_rate(2)
  store_scores(tab, at_par(puzzles.filter(puzzle => not unsolved.has(puzzle))), format: format)
  tab.visit("/")
  tab
}

test "a player who leaves the first puzzle until last is told that they've solved them all" {
  tab = open_with_unsolved([0], each(Format.all))
  play_out(tab, "AV")
  expect text_of(tab, "#verdict small") == "It can’t be done in fewer. That’s every puzzle solved."
}

test "each puzzle's win says that every puzzle is solved just when none is left" {
  set_time_limit(120s)
  (index, is_last) = (each(0..puzzles.size), each(true, false))
  unsolved: List<Int> = if is_last { [index] } else { [index, (index + 5) % puzzles.size] }
  tab = open_with_unsolved(unsolved, Format.all[index % 2])
  tab.click("Puzzle {index + 1}")
  moves = solve(puzzles[index].start(), puzzles[index].leaves) else panic("it has no solution")
  for move in moves { make_move(tab, move, using: :keys) }
  wait(2s)
  expect tab.count(css("#verdict")) == 1
  expect tab.has_text(css("#verdict"), "every puzzle solved") == is_last
}

test "a long game that was never won leaves no score" {
  tab = open_tab("/")
  tab.set_frame_rate(2)
  tab.click("Puzzle 12")
  play_out(tab, "T".repeat(39), using: :keys)
  tab.reload()
  expect text_of(tab, "#moves") == "39" and text_of(tab, "#best") == "–"
  expect stars_at(tab, "#stars-12") == 0
}

// Turning over twice changes nothing but the count, so this game runs past every limit for stars.
test "in each puzzle, nothing is saved under the scores' keys until a win, and then just its count" {
  set_time_limit(120s)
  index = each(0..puzzles.size)
  puzzle = puzzles[index]
  tab = open_tab("/")
  tab.set_frame_rate(1)
  tab.click("Puzzle {index + 1}")
  moves = solve(puzzle.start(), puzzle.leaves) else panic("it has no solution")
  keys = List.filled(2 * puzzle.par + 2, Text("t"))
    + ["h", "shift+r", "z", "z", "t"]
    + moves.map(move => Text(key_for_move(move)))
  for key in keys {
    expect saved_under(tab, "scores").is_empty()
    tab.press(key)
  }

  score = scores_text([(puzzle.title, 3 * puzzle.par + 2)])
  earned: List<(Text, Text?)> = [("scores/{puzzle.title}", score)]
  for key in ["t", "shift+r", "z", "z", "z", "shift+r"] {
    expect saved_under(tab, "scores") == earned
    tab.press(key)
  }

  expect saved_under(tab, "scores") == earned
}

test "a worse win never replaces a score that an earlier version or an unheard tab saved" {
  tab = open_tab("/")
  (key, is_heard) = each(("scores", true), ("scores/First Fold", false))
  tab.store(:local, key, scores_text([("First Fold", 4)]), is_heard: is_heard)
  for (letters, best) in [("TTTTAV", "4"), ("AV", "2")] {
    play_out(tab, letters)
    tab.click("Play again")
    expect text_of(tab, "#best") == best
    tab.reload()
    expect text_of(tab, "#best") == best
  }
}
