import test_tabs { css, open_tab, wait }
import ./helpers {
  copied_link, everything_saved, face_in, link_to, my_puzzles, play_out, standing, text_of,
  thinned_garden,
}
import ./rules/helpers as layouts { Placing, layout_of, full_with_par, full_without_par }
import ./rules/layout { Layout }
import ./rules/puzzles { puzzles }

with test_tabs

test "a link opens its puzzle as the one last played, and a reload doesn't open it again" {
  link = link_to(thinned_garden(), "First Fold")
  tab = open_tab(link)
  tab.set_frame_rate(2)
  expect standing(tab) == "First Fold | 0 | 9 | –" and tab.address() == "/"
  tab.reload()
  expect standing(tab) == "First Fold | 0 | 9 | –"
  play_out(tab, "AAV")
  tab.click("Puzzle 2")
  play_out(tab, "A")
  tab.reload()
  expect standing(tab) == "The Other Way Round | 1 | 4 | –"
  tab.visit(link)
  expect standing(tab) == "First Fold | 3 | 9 | –" and face_in(tab, "#top") == :daisy
  expect my_puzzles(tab) == "First Fold | ☆☆☆"
  tab.reload()
  expect standing(tab) == "First Fold | 3 | 9 | –"
}

test "a link that's cut short is refused, and saves nothing" {
  link = link_to(thinned_garden(), "First Fold")
  tab = open_tab(link[..link.size - each(1, 5, link.size - 4)])
  expect tab.has_text(css(".toast"), "That link is damaged")
  expect standing(tab) == "First Fold | 0 | 2 | –" and my_puzzles(tab) == ""
  expect everything_saved(tab).is_empty()
}

test "a link with no par is refused, and leaves the game and the saves as they were" {
  layout = each(
    Layout(:three),
    layout_of(:three, [Placing { ladybug: :plum, on: 1 }]),
    layout_of(:fan, full_without_par),
  )
  tab = open_tab(link_to(thinned_garden(), "Mine"))
  play_out(tab, "A")
  before = everything_saved(tab)
  tab.visit(link_to(layout, "No par"))
  expect tab.has_text(css(".toast"), "has no par")
  expect standing(tab) == "Mine | 1 | 9 | –" and everything_saved(tab) == before
}

test "a link that's opened over a dialog closes it" {
  tab = open_tab("/")
  tab.click("Fold your own")
  tab.visit(link_to(thinned_garden(), "Mine"))
  expect tab.count(css("dialog")) == 0 and standing(tab) == "Mine | 0 | 9 | –"
}

test "a name is shown as plain text, and a layout keeps the name that it first came with" {
  name = "<b>Zoë</b> & 🐞 #1?"
  tab = open_tab(link_to(thinned_garden(), name))
  tab.visit(link_to(thinned_garden(), "Other"))
  expect text_of(tab, "#title") == name and my_puzzles(tab) == "{name} | ☆☆☆"
  tab.click("Fold your own")
  expect text_of(tab, ".printout h2") == "Fold your own: {name}"
}

test "following the hints wins a puzzle of 25 moves in its par" {
  set_time_limit(120s)
  tab = open_tab(link_to(layout_of(:fan, full_with_par), "Long"))
  tab.set_frame_rate(1)
  for left in reverse 1..=25 {
    tab.click("Hint")
    expect tab.has_text(css("#status"), "You can finish in {left} move")
    tab.click(css(".hinted"))
  }

  wait(3s)
  expect standing(tab) == "Long | 25 | 25 | 25" and text_of(tab, "#award") == "★★★"
}

test "a copied link has the layout and the name, and no moves or score" {
  name = "<b>Zoë</b> & 🐞 #1?"
  tab = open_tab(link_to(puzzles[0].layout(), name))
  play_out(tab, "AV")
  tab.click("Copy link")
  expect tab.has_text(css(".toast"), "Link copied")
  friend = open_tab(copied_link(tab), browser: "friend")
  expect standing(friend) == "{name} | 0 | 2 | –"

  // A row copies its own puzzle's link, and none of the twelve has one.
  tab.visit(link_to(thinned_garden(), "Garden"))
  expect text_of(tab, ".intro button") == "Copy link"
  tab.click("Puzzle 2")
  expect text_of(tab, ".intro button") == ""
  tab.click("Copy link to {name}")
  expect copied_link(tab) == link_to(puzzles[0].layout(), name)
}
