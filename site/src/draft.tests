import test_tabs { BrowserTab, css, open_blank_tab, open_tab }
import ./helpers { choose_paper, copy_puzzle, judgment, panels_with, put_ladybug, tap_leaves }

with test_tabs

fn showing(tab: BrowserTab) -> List<Text> {
  [tab.value("Paper"), tab.value("Name"), judgment(tab)][..]
    + Ladybug.all.map(ladybug => panels_with(tab, ":has(.ladybug.kind-{ladybug.name})"))
    + Ladybug.all.map(ladybug => panels_with(tab, ":has(.leaf.kind-{ladybug.name})"))
}

test "Undo takes back each kind of change, one at a time, even after the workshop was closed" {
  set_time_limit(120s)
  tab = open_tab("/")
  tab.click("Make your own")
  var earlier = List<List<Text>>()
  for step in 0..10 {
    earlier.push(showing(tab))
    match step {
      0 => put_ladybug(tab, :skye, 2)
      1 => tab.type("Name", "Mine")
      2 | 3 => tap_leaves(tab, :skye, "B4")
      4 => choose_paper(tab, :five)
      5 | 9 => tab.click("Copy “First Fold”")
      6 => tab.click("Remove Skye")
      7 => tab.type("Name", "Yours")
      else => tab.click("Start blank")
    }

    expect showing(tab) != earlier[step]
  }

  // These change nothing, so they aren't steps.
  tab.click("Copy “First Fold”")
  put_ladybug(tab, :ruby, 4)
  tap_leaves(tab, :plum, "F1")
  tab.click("Close")
  tab.click("Make your own")
  for wanted in earlier.reversed() {
    tab.click("Undo")
    expect showing(tab) == wanted
  }

  expect tab.is_disabled("Undo")
}

test "the draft outlasts a reload, and another tab's change ends this one's Undo" {
  (one, another) = (open_tab("/"), open_tab("/"))
  copy_puzzle(one, 3)
  one.type("Name", " Half done")
  before = showing(one)
  one.reload()
  for tab in [one, another] {
    tab.click("Make your own")
    expect showing(tab) == before
  }

  put_ladybug(one, :plum, 12)
  expect one.is_enabled("Undo")
  choose_paper(another, :three)
  expect showing(one) == showing(another) and judgment(one) == "Add a ladybug"
  expect one.is_disabled("Undo")
  another.click("Undo")
  expect panels_with(one, ":has(.kind-plum)") == "F12 B12"
}

test "a draft that can't be read opens blank, and can be changed even with no room to save it" {
  tab = open_blank_tab()
  tab.store(:local, "draft", each("[oops", `{"code":"oops"}`))
  tab.visit("/")
  tab.set_storage_full(true)
  tab.click("Make your own")
  expect judgment(tab) == "Add a ladybug"
  put_ladybug(tab, :plum, 1)
  put_ladybug(tab, :plum, 9)
  expect judgment(tab) == "Par 1" and tab.has_text(css("body"), "couldn't be saved")
  tab.click("Undo")
  expect judgment(tab) == "Already gathered"
}

test "a name that's typed after Escape is a change of its own" {
  tab = open_tab("/")
  tab.click("Make your own")
  tab.type("Name", "first")
  for key in ["escape", "a"] { tab.press(key) }
  tab.click("Make your own")
  tab.type("Name", "second")
  for earlier in ["first", ""] {
    tab.click("Undo")
    expect tab.value("Name") == earlier
  }
}
