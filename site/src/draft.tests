import test_tabs { BrowserTab, css, open_blank_tab, open_tab }
import ./helpers {
  choose_paper, copy_puzzle, judgment, link_to, panels_with, press_all, put_ladybug, tap_leaves,
}
import ./rules/puzzles { puzzles }

with test_tabs

fn showing(tab: BrowserTab) -> List<Text> {
  [tab.value("Paper"), tab.value("Name"), judgment(tab)][..]
    + Ladybug.all.map(ladybug => panels_with(tab, ":has(.ladybug.kind-{ladybug.name})"))
    + Ladybug.all.map(ladybug => panels_with(tab, ":has(.leaf.kind-{ladybug.name})"))
}

test "Undo takes back each kind of change, one at a time, even after the workshop was closed" {
  set_time_limit(120s)
  tab = open_tab("/")
  tab.click("Make your own")
  var earlier = List<List<Text>>()
  for step in 0..10 {
    earlier.push(showing(tab))
    match step {
      0 => put_ladybug(tab, :skye, 2)
      1 => tab.type("Name", "Mine")
      2 | 3 => tap_leaves(tab, :skye, "B4")
      4 => choose_paper(tab, :five)
      5 | 9 => tab.click("Copy “First Fold”")
      6 => tab.click("Remove Skye")
      7 => tab.type("Name", "Yours")
      else => tab.click("Start blank")
    }

    expect showing(tab) != earlier[step]
  }

  // These change nothing, so they aren't steps.
  tab.click("Copy “First Fold”")
  put_ladybug(tab, :ruby, 4)
  tap_leaves(tab, :plum, "F1")
  tab.click("Close")
  tab.click("Make your own")
  for wanted in earlier.reversed() {
    tab.click("Undo")
    expect showing(tab) == wanted
  }

  expect tab.is_disabled("Undo")
}

test "the draft outlasts a reload, and another tab's change ends this one's Undo" {
  (one, another) = (open_tab("/"), open_tab("/"))
  copy_puzzle(one, 3)
  one.type("Name", " Half done")
  before = showing(one)
  one.reload()
  for tab in [one, another] {
    tab.click("Make your own")
    expect showing(tab) == before
  }

  put_ladybug(one, :plum, 12)
  expect one.is_enabled("Undo")
  choose_paper(another, :three)
  expect showing(one) == showing(another) and judgment(one) == "Add a ladybug"
  expect one.is_disabled("Undo")
  another.click("Undo")
  expect panels_with(one, ":has(.kind-plum)") == "F12 B12"
}

// The prover can't see which key a slot saves under.
test "changing the draft saves nothing but the draft" {
  tab = open_tab("/")
  copy_puzzle(tab, 1)
  put_ladybug(tab, :plum, 9)
  tap_leaves(tab, :plum, "F2")
  tab.type("Name", "x".repeat(41))
  tab.click("Undo")
  expect tab.stored_keys(:local) == ["draft"]
}

test "a draft that can't be read opens blank, and can be changed even with no room to save it" {
  tab = open_blank_tab()
  tab.store(:local, "draft", each("[oops", `{"code":"oops"}`))
  tab.visit("/")
  tab.set_storage_full(true)
  tab.click("Make your own")
  expect judgment(tab) == "Add a ladybug"
  put_ladybug(tab, :plum, 1)
  put_ladybug(tab, :plum, 9)
  expect judgment(tab) == "Par 1" and tab.has_text(css("body"), "couldn't be saved")
  tab.click("Undo")
  expect judgment(tab) == "Already gathered"
}

test "a name that's typed after Escape is a change of its own" {
  tab = open_tab("/")
  tab.click("Make your own")
  tab.type("Name", "first")
  press_all(tab, "escape a")
  tab.click("Make your own")
  tab.type("Name", "second")
  for earlier in ["first", ""] {
    tab.click("Undo")
    expect tab.value("Name") == earlier
  }
}

type Change = name | ladybug | leaf

// What can come between two changes.
type Pause = tab_key | other_control | close | escape | play_it | link

fn make(tab: BrowserTab, change: Change, number: Int) {
  match change {
    :name => tab.type("Name", "Name {number}")
    :ladybug => put_ladybug(tab, :plum, 7 + number)
    :leaf => tap_leaves(tab, :ruby, "F{number}")
  }
}

fn take_pause(tab: BrowserTab, pause: Pause) {
  match pause {
    :tab_key => tab.press("tab")
    :other_control => tab.click("Sunny")
    :close => tab.click("Close")
    :escape => tab.press("escape")
    :play_it => tab.click("Play it")
    :link => tab.visit(link_to(puzzles[1].layout(), "Two"))
  }

  if tab.count(css(".workshop")) == 0 { tab.click("Make your own") }
}

test "Undo takes back any two changes one at a time, whatever came between them" {
  set_time_limit(120s)
  pause = each(Pause.all)
  tab = open_tab("/")
  copy_puzzle(tab, 1)
  for first in Change.all {
    for second in Change.all {
      before = showing(tab)
      make(tab, first, 1)
      between = showing(tab)
      take_pause(tab, pause)
      make(tab, second, 2)
      expect before != between and between != showing(tab)
      for wanted in [between, before] {
        tab.click("Undo")
        expect showing(tab) == wanted
      }
    }
  }
}
