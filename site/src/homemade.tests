import test_tabs { css, open_blank_tab, open_tab }
import ./helpers {
  Format, at_par, link_to, my_puzzles, play_out, standing, store_scores, text_of, thinned_garden,
}
import ./rules/puzzles { puzzles }

with test_tabs

test "an exact copy of one of the twelve shares no game or score with it, even under its name" {
  tab = open_tab("/")
  play_out(tab, "T")
  tab.visit(link_to(puzzles[0].layout(), "First Fold"))
  expect standing(tab) == "First Fold | 0 | 2 | –"
  play_out(tab, "TTAV")
  expect my_puzzles(tab) == "First Fold | ★★☆" and text_of(tab, "#stars-1") == "☆☆☆"
  tab.click("Next puzzle")
  expect standing(tab) == "First Fold | 1 | 2 | –"
}

test "two homemade puzzles of one name each keep their own game, in every tab" {
  one = open_tab(link_to(puzzles[0].layout(), "Twin"))
  play_out(one, "T")
  another = open_tab(link_to(puzzles[1].layout(), "Twin"))
  play_out(another, "TT")
  expect standing(one) == "Twin | 1 | 2 | –" and my_puzzles(one) == "Twin | ☆☆☆ | Twin | ☆☆☆"
  one.click(css("#my-puzzles li:first-child .name"))
  expect standing(one) == "Twin | 2 | 4 | –"
  one.click("Restart")
  expect text_of(another, "#status") == "Back at the start. Undo will bring back 2 moves."
  another.click(css("#my-puzzles li:last-child .name"))
  expect standing(another) == "Twin | 1 | 2 | –"
  expect another.count(css("#my-puzzles li:last-child [aria-current=true]")) == 1
  expect another.count(css("[aria-current=true]")) == 1
}

test "a homemade win leads to the first unsolved of the twelve, and counts only those as solved" {
  solved = each(2, 12)
  tab = open_blank_tab()
  store_scores(tab, at_par(puzzles[..solved]), format: each(Format.all))
  tab.visit(link_to(thinned_garden(), "Unsolved"))
  tab.visit(link_to(puzzles[0].layout(), "Quick"))
  play_out(tab, "AV")
  expect tab.has_text(css("#verdict"), "every puzzle solved") == (solved == 12)
  expect tab.is_visible("Next puzzle") == (solved < 12)
  if solved < 12 { tab.click("Next puzzle") } else { tab.reload() }
  expect text_of(tab, "#title") == puzzles[solved % 12].title
}

test "a dead end in a homemade puzzle is pointed out" {
  tab = open_tab(link_to(puzzles[7].layout(), "Trap"))
  play_out(tab, "A")
  expect tab.count(css("#stranded")) == 1 and tab.is_disabled("Hint")
  tab.click("Undo")
  expect tab.count(css("#stranded")) == 0
}

test "a list that was changed by hand can't give a puzzle a wrong par, or open one that has none" {
  tab = open_blank_tab()
  (real, blank) = (thinned_garden().code(), Layout(:three).code())
  labels = [real, blank, "oops"].map(code => "\"{code}\":\{\"name\":\"{code.size}\",\"par\":3}")
  tab.store(:local, "homemade", "\{\"labels\":\{{labels.join(",")}}}")
  tab.store(:local, "games", "\{\"latest\":\"homemade:{blank}\"}")
  tab.visit("/")
  expect my_puzzles(tab) == "31 | ☆☆☆ | 63 | ☆☆☆"
  tab.click("31")
  expect standing(tab) == "First Fold | 0 | 2 | –" and tab.has_text(css(".toast"), "has no par")
  tab.click("63")
  expect standing(tab) == "63 | 0 | 9 | –"
}

test "with no room to save, homemade puzzles can still be played, and keep their games" {
  tab = open_tab("/")
  tab.set_storage_full(true)
  tab.visit(link_to(puzzles[0].layout(), "One"))
  play_out(tab, "T")
  tab.visit(link_to(puzzles[1].layout(), "Two"))
  expect standing(tab) == "Two | 0 | 4 | –" and tab.has_text(css("body"), "couldn't be saved")
  tab.click("One")
  expect standing(tab) == "One | 1 | 2 | –"
}

test "Remove asks first, and a puzzle that's added again has its game and best score" {
  link = link_to(puzzles[0].layout(), "Quick")
  tab = open_tab(link)
  play_out(tab, "AV")
  tab.click("Play again")
  play_out(tab, "T")
  tab.click("Remove Quick")
  tab.press("t")
  tab.click("Cancel")
  expect my_puzzles(tab) == "Quick | ★★★" and standing(tab) == "Quick | 1 | 2 | 2"
  tab.click("Remove Quick")
  tab.click("Remove")
  expect my_puzzles(tab) == "" and standing(tab) == "First Fold | 0 | 2 | –"
  tab.reload()
  expect my_puzzles(tab) == "" and standing(tab) == "First Fold | 0 | 2 | –"
  tab.visit(link)
  expect my_puzzles(tab) == "Quick | ★★★" and standing(tab) == "Quick | 1 | 2 | 2"
}

test "only a tab that's showing a removed puzzle leaves it, for the first unsolved or puzzle 1" {
  solved = each(2, 12)
  one = open_tab(link_to(puzzles[0].layout(), "Doomed"))
  store_scores(one, at_par(puzzles[..solved]), format: each(Format.all))
  another = open_tab(link_to(puzzles[1].layout(), "Kept"))
  one.click("Pinch up")
  one.click("Hint")
  another.click("Remove Doomed")
  another.click("Remove")
  expect text_of(one, "#title") == puzzles[solved % 12].title and text_of(one, "#moves") == "0"
  expect one.count(css(".hinted, .moving")) == 0 and my_puzzles(one) == "Kept | ☆☆☆"
  expect text_of(another, "#title") == "Kept"
}

test "a tab that hears late of a puzzle's removal and return shows its new name" {
  tab = open_tab(link_to(puzzles[0].layout(), "Old"))
  play_out(tab, "T")
  key = "homemade/{puzzles[0].layout().code()}"
  tab.store(:local, key, (tab.stored(:local, key) else "").replace("Old", "New"))
  expect standing(tab) == "New | 1 | 2 | –"
}

test "a list that an earlier version saved keeps its order, and can be added to and removed from" {
  tab = open_blank_tab()
  labels = [1, 2, 0].map(i => "\"{puzzles[i].layout().code()}\":\{\"name\":\"Old {i}\",\"par\":9}")
  tab.store(:local, "homemade", "\{\"labels\":\{{labels.join(",")}}}")
  tab.visit(link_to(puzzles[3].layout(), "New"))
  tab.visit(link_to(puzzles[2].layout(), "Renamed"))
  expect text_of(tab, "#my-puzzles .name") == "New | Old 0 | Old 2 | Old 1"
  tab.click("Remove Old 2")
  tab.click("Remove")
  tab.reload()
  expect text_of(tab, "#my-puzzles .name") == "New | Old 0 | Old 1"
  tab.visit(link_to(puzzles[2].layout(), "Back"))
  tab.reload()
  expect text_of(tab, "#my-puzzles .name") == "Back | New | Old 0 | Old 1"
}
