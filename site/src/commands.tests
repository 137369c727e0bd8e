import test_tabs { css, open_tab, wait }
import ./helpers { face_in, press_all, text_of }

with test_tabs

test "the game can be played from the keyboard" {
  tab = open_tab("/")
  press_all(tab, "t shift+r a t z h")
  expect text_of(tab, "#moves") == "1" and tab.count(css(".hinted")) == 1
  tab.press("v")
  wait(2s)
  expect text_of(tab, "#verdict b") == "Gathered in 2 moves!"
}

test "a key can't force a pinch that won't open, or undo past the start" {
  tab = open_tab("/")
  press_all(tab, "v z")
  wait(2s)
  expect text_of(tab, "#moves") == "0" and face_in(tab, "#top") == :daisy
}

test "a held key makes just one move" {
  tab = open_tab("/")
  tab.key_down("t")
  tab.key_repeat("t")
  tab.key_up("t")
  expect text_of(tab, "#moves") == "1"
}

test "the keys rest while the help is open" {
  tab = open_tab("/")
  tab.click("How to play")
  expect tab.is_visible("Pinch the ▲ corners")
  tab.press("t")
  tab.press("escape")
  expect text_of(tab, "#moves") == "0"
  tab.press("t")
  expect text_of(tab, "#moves") == "1"
}

test "the help tells how to make, play, share and remove a puzzle" {
  tab = open_tab("/")
  tab.click("How to play")
  for words in ["Make your own", "idle", "“Play it”", "“My puzzles”", "“Copy link”", "remove"] {
    expect tab.has_text(css(".help"), words)
  }
}

test "the help tells how to make a trip, and what it costs" {
  tab = open_tab("/")
  tab.click("How to play")
  for words in ["tap it on the map", "press Enter", "fewest moves", "one at a time", "stranded"] {
    expect tab.has_text(css(".help"), words)
  }
}
