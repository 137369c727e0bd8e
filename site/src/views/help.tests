import test_tabs { css, open_tab }

with test_tabs

test "the help tells how to make, play, share and remove a puzzle" {
  tab = open_tab("/")
  tab.click("How to play")
  for words in ["Make your own", "idle", "“Play it”", "“My puzzles”", "“Copy link”", "remove"] {
    expect tab.has_text(css(".help"), words)
  }
}

test "the help tells how to make a trip, and what it costs" {
  tab = open_tab("/")
  tab.click("How to play")
  for words in ["tap it on the map", "press Enter", "fewest moves", "one at a time", "stranded"] {
    expect tab.has_text(css(".help"), words)
  }
}
