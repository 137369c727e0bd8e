import test_tabs { css, open_tab, wait }
import ./helpers { face_in, open_screen, play_out, press_all, saved_under, text_of }

with test_tabs

test "the game can be played from the keyboard" {
  tab = open_tab("/")
  press_all(tab, "t shift+r a t z h")
  expect text_of(tab, "#moves") == "1" and tab.count(css(".hinted")) == 1
  tab.press("v")
  wait(2s)
  expect text_of(tab, "#verdict b") == "Gathered in 2 moves!"
}

test "a key can't force a pinch that won't open, or undo past the start" {
  tab = open_tab("/")
  press_all(tab, "v z")
  wait(2s)
  expect text_of(tab, "#moves") == "0" and face_in(tab, "#top") == :daisy
}

test "a held key makes just one move" {
  tab = open_tab("/")
  tab.key_down("t")
  tab.key_repeat("t")
  tab.key_up("t")
  expect text_of(tab, "#moves") == "1"
}

test "the keys rest while the help is open" {
  tab = open_tab("/")
  tab.click("How to play")
  expect tab.is_visible("Pinch the ▲ corners")
  tab.press("t")
  tab.press("escape")
  expect text_of(tab, "#moves") == "0"
  tab.press("t")
  expect text_of(tab, "#moves") == "1"
}

test "no key in the workshop reaches the game, even once Undo has disabled itself" {
  set_time_limit(120s)
  tab = open_tab("/")
  tab.resize(1280, 800)
  play_out(tab, "TT", using: :keys)
  games = saved_under(tab, "games")
  expect games.size == 1
  tab.click("Make your own")
  for target in ["F1", "Undo", "Plum", "Name"] {
    tab.click(target)
    wait(100ms)
    for key in ["t", "a", "v", "z", "h", "shift+r"] {
      tab.press(key)
      expect saved_under(tab, "games") == games and tab.count(css(".hinted")) == 0
    }
  }

  expect tab.value("Name") == "tavzhR"
  press_all(tab, "escape t")
  expect text_of(tab, "#moves") == "3"
}

// A toast can be reached while a dialog is open, though it's outside it.
test "no key reaches the game from a toast that's over the workshop" {
  set_time_limit(120s)
  tab = open_screen(320, 568)
  tab.visit("/#damaged")
  tab.click("Make your own")
  tab.press_in(css(".toast button"), "t")
  expect tab.is_focused(css(".toast button")) and text_of(tab, "#moves") == "0"
}
