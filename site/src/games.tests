import random
import test_tabs { BrowserTab, css, open_tab, wait }
import ./helpers {
  artwork_for, artwork_in, everything_saved, face_in, link_to_one, link_to_two, make_move,
  my_puzzles, open_without_motion, play_out, text_of,
}
import ./rules/ladybugs { Move, every_move }

with test_tabs

test "looking at another puzzle, even in the middle of a flex, loses nothing" {
  tab = open_tab("/")
  tab.click("Puzzle 12")
  tab.click("Pinch up")
  tab.click("Puzzle 1")
  expect face_in(tab, "#top") == :daisy and text_of(tab, "#found") == "2 of 3 faces found"
  tab.click("Puzzle 12")
  expect face_in(tab, "#top") == :rose and text_of(tab, "#moves") == "1"
}

test "Undo and Restart leave the other puzzles' games alone" {
  tab = open_tab("/")
  play_out(tab, "A")
  tab.click("Puzzle 2")
  play_out(tab, "AV")
  tab.click("Undo")
  expect text_of(tab, "#moves") == "1"
  tab.click("Restart")
  expect text_of(tab, "#moves") == "0" and text_of(tab, "#title") == "The Other Way Round"
  tab.click("Puzzle 1")
  expect text_of(tab, "#moves") == "1"
}

test "a reload carries on with the same puzzle, its moves and its map" {
  tab = open_tab("/")
  tab.click("Puzzle 12")
  play_out(tab, "AAT")
  tab.click("Undo")
  tab.click("Undo")
  tab.reload()
  expect text_of(tab, "#title") == "The Whole Garden" and text_of(tab, "#moves") == "1"
  expect text_of(tab, "#found") == "4 of 7 faces found"
  expect text_of(tab, "#status") == "Rose is on top."
  tab.click("Undo")
  expect text_of(tab, "#status") == "Back one move. Daisy is on top."
}

test "choosing a homemade puzzle ends a hint, but only playing it makes it the one last played" {
  set_time_limit(120s)
  tab = open_without_motion()
  tab.visit(link_to_one)
  play_out(tab, "TT")
  tab.click("Restart")
  tab.visit(link_to_two)
  play_out(tab, "A")
  tab.click("Hint")
  expect tab.count(css(".hinted")) == 1
  tab.click("One")
  expect tab.count(css(".hinted")) == 0
  expect text_of(tab, "#status") == "Back at the start. Undo will bring back 2 moves."
  tab.reload()
  expect text_of(tab, "#title, #moves") == "Two | 1"
  tab.click("One")
  tab.click("Undo")
  tab.reload()
  expect text_of(tab, "#title, #moves") == "One | 2"
  expect text_of(tab, "#my-puzzles .name") == "Two | One"
}

test "another tab's move ends a hint and a flex here, but only if it's in this puzzle" {
  (one, another) = (open_tab("/"), open_tab("/"))
  another.click("Puzzle 2")
  one.click("Hint")
  play_out(another, "T")
  expect one.count(css(".hinted")) == 1 and text_of(one, "#title") == "First Fold"
  another.click("Puzzle 1")
  one.click("Pinch up")
  one.click("Hint")
  wait(100ms)
  another.click("Undo")
  wait(100ms)
  expect one.count(css(".hinted, .moving")) == 0 and text_of(one, "#moves") == "0"
}

test "any tab can take back a Restart, until a move is made in any of them" {
  (one, another) = (open_tab("/"), open_tab("/"))
  play_out(one, "TT")
  one.click("Restart")
  expect text_of(another, "#status") == "Back at the start. Undo will bring back 2 moves."
  another.click("Undo")
  expect text_of(one, "#moves") == "2" and text_of(one, "#status") == "Daisy is on top."
  one.click("Restart")
  play_out(another, "T")
  one.click("Undo")
  expect text_of(one, "#moves") == "0" and one.is_disabled("Undo") and another.is_disabled("Undo")
}

test "when another tab clears the storage, this one leaves its homemade puzzle and saves nothing" {
  set_time_limit(120s)
  tab = open_without_motion()
  play_out(tab, "AV")
  tab.visit(link_to_one)
  play_out(tab, "A")
  for key in tab.stored_keys(:local) { tab.store(:local, key, none) }
  expect my_puzzles(tab) == "" and puzzles.any(puzzle => puzzle.title == text_of(tab, "#title"))
  expect text_of(tab, "#moves, #best") == "0 | –" and everything_saved(tab).is_empty()
}

type Step = make(Move) | undo | restart | next_puzzle | reload | switch_tabs

// Moves are listed twice, so that games get somewhere between restarts.
const steps: List<Step> = (every_move + every_move).map(move => Step.make(move))
  + [:undo, :restart, :next_puzzle, :reload, :switch_tabs]

// The model is one set of games that's never saved or loaded.
test "no move or found face is lost, whenever the player reloads or changes tabs" {
  set_time_limit(120s)
  var dice = random.new(each(0..4))
  tabs = [open_tab("/"), open_tab("/")]
  for tab in tabs { tab.set_frame_rate(1) }
  var model = puzzles[..3].map(puzzle => Game(puzzle)), index = 2, front = 0
  for _ in 0..40 {
    tab = tabs[front]
    tab.click("Puzzle {index + 1}")
    match steps[dice.below(steps.size)] {
      :make(move) => {
        make_move(tab, move, using: :keys)
        model[index].play(move)
      }
      :undo => {
        tab.press("z")
        model[index].undo()
      }
      :restart => {
        tab.press("shift+r")
        model[index].restart()
      }
      :next_puzzle => index = (index + 1) % model.size
      :reload => tab.reload()
      :switch_tabs => front = 1 - front
    }

    expect_showing(tabs[front], index, model[index])
  }

  tabs[front].reload()
  for i, game in model { expect_showing(tabs[front], i, game) }
}

fn expect_showing(tab: BrowserTab, index: Int, game: Game) {
  tab.click("Puzzle {index + 1}")
  expect text_of(tab, "#moves") == "{game.move_count()}"

  // Undo is offered just when it would do something, and says so if that's to bring moves back.
  var undone = copy game
  undone.undo()
  expect tab.is_enabled("Undo") == (undone != game)
  expect tab.has_text(css("#status"), "Undo will bring back")
    == (undone.move_count() > game.move_count())
  expect tab.count(css("#map .walked")) == game.chart.links().count(link => link.is_walked)
  for place, pat in game.position.hexagon.pats {
    expect artwork_in(tab, "#top [data-place='{place}']")
      == artwork_for(pat.top(), game.puzzle, game.position.perches)
  }
}
