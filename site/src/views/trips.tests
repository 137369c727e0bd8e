// Trips, as the player makes them on the map. rules/trip.tests checks the ways that they take.
import test_tabs { BrowserTab, css, open_tab, wait }
import ../helpers {
  choose, copy_puzzle, everything_saved, face_in, on_map, open_screen, play_out, standing,
  station_at, tab_to, text_of,
}
import ../rules/strip { Face }

with test_tabs

fn open_puzzle(number: Int, letters: Str) -> BrowserTab {
  tab = open_tab("/")
  tab.set_frame_rate(2)
  tab.click("Puzzle {number}")
  play_out(tab, letters)
  tab
}

// What a screen reader calls each face that can be chosen.
fn offers(tab: BrowserTab) -> List<Text> {
  Face.all
    .filter(face => tab.count(on_map(face)) > 0 and tab.is_enabled(on_map(face)))
    .map(face => tab.name_of(on_map(face)))
}

// The count of moves, the face on top and the one underneath.
fn state(tab: BrowserTab) -> (Text, Face?, Face?) {
  (text_of(tab, "#moves"), face_in(tab, "#top"), face_in(tab, "#underside"))
}

fn undo(tab: BrowserTab) {
  tab.click("Undo")
  wait(2s)
}

test "a found face can be chosen, but not the top one or a question mark" {
  tab = open_tab("/")
  before = (tab.screen(), everything_saved(tab))
  for face in ["daisy", "rose"] {
    at = station_at(tab, Face.from_name(face) else panic("no such face"))
    (map, scale) = (tab.bounding_box(css("#map")), tab.bounding_box(css("#map")).width / 2.5)
    tab.point_at(css(".sheet"), map.width / 2.0 + at.x * scale, map.width / 2.0 + at.y * scale)
    tab.pointer_down()
    tab.pointer_up()
    wait(2s)
    expect (tab.screen(), everything_saved(tab)) == before
  }

  expect offers(tab) == ["Go to Clover: 1 move"]
    and tab.name_of(on_map(:daisy)) == "Daisy is on top"
  choose(tab, :clover)
  expect text_of(tab, "#status, #moves") == "1 | Turn over. Clover is on top."
  choose(tab, :daisy)
  expect state(tab) == ("2", :daisy, :clover)
}

// From the start of puzzle 6, or a copy of it, this makes a trip whose two shortest ways tie.
fn expect_tied_trip(tab: BrowserTab) {
  play_out(tab, "AA")
  expect offers(tab) == ["Go to Daisy: 1 move", "Go to Clover: 3 moves", "Go to Rose: 1 move"]
  choose(tab, :clover)
  expect text_of(tab, "#status") == "▼, ▲, ▲. Clover is on top. Ruby and Skye stepped across."
  expect state(tab) == ("5", :clover, :rose)
  tab.click("Hint")
  expect text_of(tab, "#status").ends_with("You can finish in 8 moves.")
  undo(tab)
  expect text_of(tab, "#moves") == "4" and face_in(tab, "#top") == :rose
  expect tab.texts(css(".where"))[0] == "Underneath" and tab.texts(css(".where"))[2] == "Underneath"
}

test "a tie between two ways goes to ▼, and Undo takes back one move of a trip" {
  expect_tied_trip(open_puzzle(6, ""))
}

test "a trip's moves outlast a reload" {
  tab = open_puzzle(4, "AVV")
  choose(tab, :daisy)
  expect text_of(tab, "#status") == "▲, ▼, ▼. Daisy is on top. Sunny and Skye stepped across."
  tab.reload()
  expect text_of(tab, "#moves") == "6" and text_of(tab, ".where") == "Inside | Underneath | On top"
  undo(tab)
  expect text_of(tab, "#moves") == "5" and face_in(tab, "#top") == :clover
}

test "a ladybug who steps across and back in a trip is named once" {
  tab = open_puzzle(7, "AAVV")
  choose(tab, :clover)
  expect text_of(tab, "#status, #moves")
    == "8 | ▲, ▼, ▼, ▼. Clover is on top. Sunny stepped across."
}

test "a trip may strand the ladybugs, and works in a dead end" {
  tab = open_puzzle(12, "AV")
  expect tab.count(css("#stranded")) == 0
  choose(tab, :daisy)
  expect text_of(tab, "#status") == "▲. Daisy is on top. Ruby and Skye stepped across."
  expect text_of(tab, "#stranded") == "They can’t all meet from here. Undo or restart."
  choose(tab, :clover)
  expect text_of(tab, "#moves") == "4" and face_in(tab, "#top") == :clover
}

test "a face can be chosen after a Restart, which ends the offer to take that back" {
  tab = open_puzzle(5, "AA")
  tab.click("Restart")
  expect text_of(tab, "#status") == "Back at the start. Undo will bring back 2 moves."
  expect tab.name_of(on_map(:bluebell)) == "Go to Bluebell: 2 moves"
  choose(tab, :bluebell)
  expect text_of(tab, "#status") == "▲, ▲. Bluebell is on top. Ruby stepped across."
  undo(tab)
  expect text_of(tab, "#moves") == "1" and face_in(tab, "#top") == :rose
}

test "a trip in a homemade copy leaves the original alone" {
  set_time_limit(120s)
  tab = open_puzzle(6, "")
  copy_puzzle(tab, 6)
  tab.click("Play it")
  expect_tied_trip(tab)
  tab.click("Puzzle 6")
  expect text_of(tab, "#moves") == "0" and offers(tab) == ["Go to Clover: 1 move"]
}

test "choosing the top face leaves a hint, and the offer to take back a Restart" {
  tab = open_puzzle(5, "AA")
  for label in ["Restart", "Hint"] { tab.click(label) }
  before = (tab.screen(), everything_saved(tab))
  tab.press_in(on_map(:daisy), "enter")
  expect (tab.screen(), everything_saved(tab)) == before and tab.count(css(".hinted")) == 1
  choose(tab, :rose)
  expect tab.count(css(".hinted")) == 0
}

test "a trip is counted at once, and one that's chosen before the paper settles counts too" {
  tab = open_puzzle(6, "AA")
  tab.click(on_map(:clover))
  expect state(tab) == ("5", :rose, :daisy)
  tab.click(on_map(:rose))
  wait(2s)
  expect state(tab) == ("6", :rose, :clover)
}

test "another tab takes up a trip, and offers trips from where it ended" {
  tab = open_puzzle(6, "AA")
  other = open_tab("/")
  choose(tab, :clover)
  expect state(other) == ("5", :clover, :rose) and offers(other) == offers(tab)
  choose(other, :rose)
  expect state(tab) == ("6", :rose, :clover)
}

test "a trip that gathers the ladybugs stops there, is scored, and leaves no face to choose" {
  tab = open_puzzle(3, "AVV")
  expect tab.name_of(on_map(:daisy)) == "Go to Daisy: 3 moves"
  choose(tab, :daisy)
  expect text_of(tab, "#status") == "▲, ▼. Clover is on top. Ruby stepped across."
  expect standing(tab) == "A Fork in the Paper | 5 | 5 | 5" and tab.is_focused("Next puzzle")
  expect offers(tab).is_empty() and tab.count(css(".cost")) == 0
  before = (tab.screen(), everything_saved(tab))
  tab.press_in(on_map(:daisy), "enter")
  expect (tab.screen(), everything_saved(tab)) == before
  undo(tab)
  expect text_of(tab, "#moves") == "4" and tab.name_of(on_map(:daisy)) == "Go to Daisy: 2 moves"
}

// In puzzle 11, AAVVV leads to a face that's six moves from Clover.
const offers_far_from_clover: List<Text> = [
  "Go to Daisy: 1 move",
  "Go to Clover: 6 moves",
  "Go to Rose: 4 moves",
  "Go to Bluebell: 3 moves",
  "Go to Marigold: 1 move",
]

fn expect_back_at_clover(tab: BrowserTab) {
  expect text_of(tab, "#status").starts_with("▲, ▼, ▼, ▲, ▲, ▲. Clover is on top.")
  expect state(tab) == ("11", :clover, :rose)
    and text_of(tab, ".where") == "Inside | Inside | Inside"
}

test "a trip of six moves is made by taps on a small phone" {
  set_time_limit(120s)
  tab = open_screen(320, 568)
  tab.tap("Puzzle 11")
  play_out(tab, "AAVVV", using: :taps)
  wait(2s)
  expect offers(tab) == offers_far_from_clover
  tab.tap(on_map(:clover))
  wait(2s)
  expect_back_at_clover(tab)
}

test "a trip is made by keyboard alone, and keeps the focus and the place on the page" {
  set_time_limit(120s)
  tab = open_tab("/")
  tab.set_frame_rate(2)
  (width, height, key) = each((320, 568, "space"), (1280, 600, "enter"))
  tab.resize(width, height)
  tab_to(tab, "Puzzle 11")
  tab.press("enter")
  play_out(tab, "AAVVV", using: :keys)
  wait(2s)
  expect offers(tab) == offers_far_from_clover
  tab_to(tab, on_map(:clover))
  expect text_of(tab, ".cost") == "Go to Clover: 6 moves"
  before = tab.bounding_box(on_map(:clover))

  // The second press is on the top face, and neither moves nor scrolls.
  for _ in 0..2 {
    tab.press(key)
    wait(2s)
    expect_back_at_clover(tab)
    expect tab.is_focused(on_map(:clover)) and text_of(tab, ".cost") == ""
    expect (tab.bounding_box(on_map(:clover)).y - before.y).abs() < 1.0
  }

  tab.press("z")
  expect text_of(tab, ".cost") == "Go to Clover: 1 move"
  tab.press("shift+tab")
  expect tab.is_focused(on_map(:rose))
}
